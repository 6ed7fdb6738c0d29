// Drops the digits of a printed result that are too fine to matter beside its case's tolerance.
import ../share/number { Number, Units }
import ../share/target { Target, is_within_tolerance }
import ./printed { Precise }

// The number to save in place of a long one. It's the nearest with the decimals that are kept,
// unless that would change whether it passes. It's none if it's too large.
pub fn shortened(precise: Precise, target: Target) -> Number? {
  // The harms: a verdict turns on the shortening, or a drift is lost in it.
  claim if result is some(saved) {
    is_within_tolerance(saved, target) == precise.is_within(target)
  }

  claim if result is some(saved) { is_barely_moved(saved, precise, target) }

  // Only a number that's within 1 of 1e15 is refused.
  claim if result is none {
    precise.nearest.units.abs() >= 999_999_999_999_999 * number.one
  }

  step = step_for(target) else return precise.rounded_for(target)

  // The number as written is between `below` and `above`, and so between `low` and `high`.
  Precise { nearest, side } = precise
  (below, above) = (nearest.units + min(side, 0), nearest.units + max(side, 0))
  low = below - below.floor_mod(step)
  high = if above == low { low } else { low + step }

  // `side` tells a true half from one that reading to 15 decimals has made.
  past_half = (below + above) - (low + high)
  is_high_nearer = past_half > 0 or (past_half == 0 and low >= 0)
  (nearer, further) = if is_high_nearer { (high, low) } else { (low, high) }

  passes = target.accepts_units(below) and target.accepts_units(above)
  chosen = if target.accepts_units(nearer) == passes { nearer } else { further }
  Number { units: try Units.of(chosen) }
}

// The saved number is at most a thousandth of the tolerance from the one that was written. If even
// the 15th decimal is worth more than that, it's just what an unshortened load would save.
pub spec fn is_barely_moved(saved: Number, precise: Precise, target: Target) -> Bool {
  from_nearest = saved.units - precise.nearest.units
  from_other = from_nearest - precise.side
  at_most = max(max(from_nearest, -from_nearest), max(from_other, -from_other))
  allowance = i128(target.allowance())
  if allowance < 1_000 {
    precise.rounded_for(target) == saved
  } else {
    at_most * 1_000 <= allowance
  }
}

// One step in the last place that's kept, in units. It's none if all of a Number's decimals are.
fn step_for(target: Target) -> i128? {
  var step = number.one
  for _ in 0..number.decimals {
    if step * 1_000 <= i128(target.allowance()) { return step }
    step /= 10
  }

  none
}
