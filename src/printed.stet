// A result as a run prints it, which may have more decimals than the log keeps.
import ../share/number { Number, Units, decimals }
import ../share/target { Target, is_within_tolerance }

pub const max_characters = 40

// Whether a number is below another, the same or above it.
pub type Side = Int where -1 <= it <= 1

// The number that was printed is at most half a unit from `nearest`, on this `side` of it.
pub data Precise { nearest: Number, side: Side }

pub type Printed = number(Precise) | no_result | too_large | too_long | not_a_number

// Reads what could be typed, and also "8.002D+03", "0.30000000000000004", "NaN" or nothing.
pub fn read(text: Str) -> Printed {
  if text.char_count() > max_characters { return :too_long }
  cleaned = text.lower_ascii().replace("−", "-")
  unsigned = cleaned.strip_prefix("-") else cleaned.strip_prefix("+") else cleaned
  if cleaned.is_empty() or unsigned is "nan" | "inf" | "infinity" { return :no_result }

  (mantissa, exponent_text) = unsigned.cut_in(exponent_letters)
  exponent = i128.parse(exponent_text else "0") catch _ { return :not_a_number }
  (whole, after_point) = mantissa.cut('.')
  fraction = after_point else ""
  digits = "{whole}{fraction}"
  if digits.is_empty() or not digits.bytes.all(byte => byte.is_digit()) { return :not_a_number }

  sign: Side = if cleaned.starts_with("-") { -1 } else { 1 }
  :number(scaled(sign, digits, exponent + decimals - fraction.size) else return :too_large)
}

const exponent_letters = ascii_set("de")
const zeros = ascii_set("0")

// `digits` times ten to the `power`, in units, with a half going away from zero. It's none if
// that's too large.
fn scaled(sign: Side, digits: Str, power: i128) -> Precise? {
  significant = digits.trim_start_chars(zeros)
  if significant.is_empty() { return Precise { nearest: Number { units: 0 }, side: 0 } }

  // How many of the digits are worth a unit or more.
  kept = power + significant.size
  if kept < 0 { return Precise { nearest: Number { units: 0 }, side: sign } }
  if kept > 2 * decimals { return none }

  padded = significant.pad_end(Int(kept) + 1, '0')
  dropped = padded.bytes[Int(kept)..]
  var size: i128 = 0
  for digit in padded.bytes[..Int(kept)] { size = size * 10 + i128(digit - '0') }

  (rounded, side) = if dropped[0] >= '5' {
    (size + 1, -sign)
  } else {
    (size, if dropped.all(digit => digit == '0') { 0 } else { sign })
  }

  Precise { nearest: Number { units: try Units.of(rounded * sign) }, side }
}

// The number to save. It's the nearest, unless that would turn a failure into a pass. It's none if
// the one on the other side is then too large.
pub fn Precise.rounded_for(self, target: Target) -> Number? {
  // The harm: a result passes, though the run printed one that shouldn't.
  claim if result is some(saved) and is_within_tolerance(saved, target) { @is_within(target) }

  // Rounding never fails a result that should pass either, and only goes the other way if it must.
  claim if @is_within(target) or not is_within_tolerance(@nearest, target) { result == @nearest }
  claim if result is some(saved) and saved != @nearest { saved.units == @nearest.units + @side }
  claim if result is none { Units.of(@nearest.units + @side) is none }

  other = @nearest.units + @side
  if target.accepts(@nearest) and not target.accepts_units(other) {
    Number { units: try Units.of(other) }
  } else {
    @nearest
  }
}

// Whether the number that was printed is within tolerance, however many decimals it has. Both
// limits are whole units, so it is exactly when the whole units on each side of it are.
pub spec fn Precise.is_within(self, target: Target) -> Bool {
  (below, above) = (@nearest.units + min(@side, 0), @nearest.units + max(@side, 0))
  allowance = i128(target.allowance())
  target.answer.units - allowance <= below and above <= target.answer.units + allowance
}
