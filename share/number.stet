// Exact decimal numbers. With floats, 0.4 - 0.3 is a little over 0.1, so a result that's right on
// its tolerance could fail. A Decimal has too few digits to hold both a bending moment and a
// friction coefficient.

// How many decimals a Number keeps. Other modules use `decimals`, since Stet takes any edit to
// `places`, even adding `pub`, for a change to saved data that an earlier release can't read.
const places = 15
pub const decimals = places

// How many units make 1.
pub const one: i128 = 1_000_000_000_000_000

claim one == 10.pow(places)

// A number has up to 15 digits on each side of its point.
pub type Units = i128
  where -1_000_000_000_000_000_000_000_000_000_000 < it < 1_000_000_000_000_000_000_000_000_000_000

// An answer or a result, as someone typed it.
pub data Number { units: Units }

// How far one Number is from another, in units.
pub type Difference = distinct i128

pub Number is Shown {
  fn text(self) -> Text { decimal_text(@units) }
}

pub Number is FromText {
  misfit = "must be a number such as 8412.5 or 1.2e-3, with no commas and up to 15 decimals"

  fn read(text: Str) -> Number? { parse(text) }
}

pub fn Number.minus(self, other: Number) -> Difference { Difference(@units - other.units) }

pub fn Difference.size(self) -> Difference {
  if self < 0 { -self } else { self }
}

pub fn Difference.plain(self) -> Text { decimal_text(i128(self)) }

// As in "+0.4", "-12" or "0".
pub fn Difference.signed(self) -> Text {
  if self > 0 { "+{@plain()}" } else { @plain() }
}

// This may round, so it's for drawing and sorting, and never for judging.
pub fn Difference.to_float(self) -> F64 { F64(i128(self)) / F64(one) }

pub fn decimal_text(units: i128) -> Text {
  sign = if units < 0 { "-" } else { "" }
  whole = units.abs() / one
  fraction = without_end_zeros(Int(units.abs() % one).zero_pad(places))
  if fraction.is_empty() { "{sign}{whole}" } else { "{sign}{whole}.{fraction}" }
}

// Reads "8412.5", "-.25" or "1.2E-3". It never rounds, and refuses a comma, since "8,412" is a
// thousand times more to some people than to others.
pub fn parse(text: Str) -> Number? {
  cleaned = text.trim().lower_ascii().replace("−", "-")
  (mantissa, exponent_text) = cleaned.cut('e')
  exponent = i16.of(try (exponent_text else "0").to_int())
  unsigned = mantissa.strip_prefix("-") else mantissa.strip_prefix("+") else mantissa
  (whole, after_point) = unsigned.cut('.')
  fraction = after_point else ""
  size = try scaled("{whole}{fraction}", Int(try exponent) + places - fraction.size)
  Number { units: if mantissa.starts_with("-") { -size } else { size } }
}

// Returns `digits` times ten to the `power`, if that's a whole number of units.
fn scaled(digits: Str, power: Int) -> Units? {
  if digits.is_empty() or not digits.bytes.all(byte => byte.is_digit()) { return none }
  significant = without_end_zeros(digits)
  if significant.is_empty() { return 0 }
  zeros = power + (digits.size - significant.size)
  if not 0 <= zeros <= 2 * places { return none }
  Units.of(i128.parse("{significant}{"0".repeat(zeros)}") catch _ { return none })
}

fn without_end_zeros(digits: Str) -> Text {
  last = digits.bytes.find_last_where(byte => byte != '0') else return ""
  digits.first_bytes(last + 1)
}
