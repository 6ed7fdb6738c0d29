// A checked answer with its tolerance, and whether a result meets it.
import ./number { Difference, Number, decimal_text, one }

pub type Margin = Number where it.units >= 0

// In millionths of a percent, up to 100%.
pub type Percentage = Int where 0 <= it <= 100_000_000

const whole_percentage = 100_000_000
const units_per_millionth = 1_000_000_000

// It's written "2.5" for a margin in the case's unit, or "0.1%" for a part of the answer.
pub type Tolerance = absolute(Margin) | relative(Percentage)

pub Tolerance is Shown {
  fn text(self) -> Text {
    match self {
      :absolute(margin) => "{margin}"
      :relative(percentage) => "{decimal_text(i128(percentage) * units_per_millionth)}%"
    }
  }
}

pub Tolerance is FromText {
  misfit = "must be an amount such as 2.5, or a percentage such as 0.1%"

  fn read(text: Str) -> Tolerance? {
    amount = text.trim().strip_prefix("±") else text.trim()
    percent =
      amount.strip_suffix("%") else return :absolute(try Margin.of(try number.parse(amount)))
    units = (try number.parse(percent)).units
    if units % units_per_millionth != 0 { return none }
    :relative(try Percentage.of(try Int.of(units / units_per_millionth)))
  }
}

pub data Target { answer: Number, tolerance: Tolerance }

// How far a result may be from the answer, on either side.
pub fn Target.allowance(self) -> Difference {
  // A percentage is rounded down to the last decimal that a result can have.
  spec size = max(@answer.units, -@answer.units)
  claim match @tolerance {
    :absolute(margin) => i128(result) == margin.units
    :relative(millionths) => 0 <= size * millionths - i128(result) * 100_000_000 < 100_000_000
  }

  match @tolerance {
    :absolute(margin) => Difference(margin.units)
    :relative(percentage) => Difference(@answer.units.abs() * percentage / whole_percentage)
  }
}

// Whether a result may be this far from the answer. One that's exactly on the limit may. Any code
// that has to know what's within tolerance asks this, and doesn't compare for itself.
pub fn Target.allows(self, offset: Difference) -> Bool { offset.size() <= @allowance() }

pub fn Target.accepts(self, value: Number) -> Bool {
  claim result == is_within_tolerance(value, self)

  // Software that gets the hand-checked answer exactly is never failed.
  claim if value == @answer { result }

  @accepts_units(value.units)
}

// Rounding asks this about a result's neighbors, which may be too large to be Numbers.
pub fn Target.accepts_units(self, units: i128) -> Bool {
  @allows(Difference(units - @answer.units))
}

// The rule as the brief gives it, with no rounding and no limit on its arithmetic.
pub spec fn is_within_tolerance(value: Number, target: Target) -> Bool {
  answer = target.answer.units
  distance = max(value.units - answer, answer - value.units)
  match target.tolerance {
    :absolute(margin) => distance <= margin.units
    :relative(millionths) => distance * 100 * 1_000_000 <= max(answer, -answer) * millionths
  }
}

// How many tolerances a difference comes to, or none if the tolerance is zero and it isn't.
pub fn Target.tolerances_in(self, difference: Difference) -> F64? {
  if difference == 0 { return 0.0 }
  if @allowance() == 0 { return none }
  difference.size().to_float() / @allowance().to_float()
}

// The lowest and the highest result that pass, as in "8402 to 8422".
pub fn Target.range_text(self) -> Text {
  allowance = i128(@allowance())
  "{decimal_text(@answer.units - allowance)} to {decimal_text(@answer.units + allowance)}"
}
