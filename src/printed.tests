import ../share/number { one }
import ../share/target { target }

// What would be saved, and its marks.
fn loaded(text: Str, aim: Target) -> Text {
  :number(precise) = read(text) else return "refused"
  saved = precise.rounded_for(aim) else return "refused"
  rounding = if precise.side == 0 { "" } else { " rounded" }
  "{saved}{rounding}{if aim.accepts(saved) { "" } else { " outside" }}"
}

test "a result is rounded to the nearest, but never into its tolerance" {
  (text, expected) = each(
    ("0.30000000000000004", "0.3 rounded"),
    ("0.39999999999999997", "0.4 rounded"),
    ("0.40000000000000002", "0.400000000000001 rounded outside"),
    ("0.19999999999999998", "0.199999999999999 rounded outside"),
    ("0.3000000000000005", "0.300000000000001 rounded"),
    ("0.40000000000000000000", "0.4"),
  )

  expect loaded(text, target("0.3", "0.1")) == expected
  expect loaded("-{text}", target("-0.3", "0.1")) == "-{expected}"
}

test "a tiny result isn't taken for an answer of exactly zero" {
  tiny = each("1e-300", "1d-99999", "1e-999999999999999999999999999999999999")
  expect loaded(tiny, target("0.3", "0.1")) == "0 rounded outside"
  expect loaded("-{tiny}", target("0", "0")) == "-0.000000000000001 rounded outside"
  expect loaded(each("-0.0", "0e99999"), target("0", "0")) == "0"
}

test "a percentage allows a loaded result the range that the case's screen shows" {
  aim = target("3e-15", "50%")
  expect aim.range_text() == "0.000000000000002 to 0.000000000000004"
  expect loaded("4.2e-15", aim) == "0.000000000000005 rounded outside"
}

test "an exponent may be written with a D" {
  expect loaded(each("8.002D+03", "8.002d3", "80020D−1"), target("8000", "10")) == "8002"
}

test "nothing, NaN and infinity are no result" {
  expect read("") is :no_result
  expect read("{each("", "+", "-", "−")}{each("nan", "NaN", "INF", "Infinity")}") is :no_result
}

test "a printed result is refused if it isn't a number, or is over 40 characters long" {
  expect read(each("*****", "-", ".", "8,002", "8 002", "--1", "1d", "1e1d1", "1e 1", "nan(ind)"))
    is :not_a_number
  expect read("0.".pad_end(40, '3')) is :number(_) and read("0.".pad_end(41, '3')) is :too_long
}

test "a number is too large if it would be saved as 1e15 or more" {
  largest = "999999999999999.999999999999999"
  expect read(each("1e15", "-1D15", "1e99999999999999999999999999999999999999")) is :too_large
  expect read("{largest}5") is :too_large
  expect loaded("{largest}4", target(largest, "1")) == "{largest} rounded"
  expect loaded("{largest}4", target(largest, "0")) == "refused"
}

table Piece | text: Str {
  zero      | "0"
  seven     | "7"
  point     | "."
  plus      | "+"
  minus     | "-"
  exponent  | "E"
}

type Pieces = List<Piece> where it.size <= 6

test "a number needs no rounding exactly when it could be typed" (pieces: Pieces) {
  text = pieces.map(it => it.text).join("")
  exact = if read(text) is :number(it) and it.side == 0 { some(it.nearest) } else { none }
  expect exact == number.parse(text)
}

type Thousandths = Int where -4_000 <= it <= 4_000
type Few = Int where 0 <= it <= 3

// The slow way: count in thousandths of a unit, and try each whole unit near the answer.
test "rounding matches a plain model" (whole: i8, offset: Thousandths, tolerance: Few) {
  answer = i128(whole) * one
  exact = answer * 1_000 + offset
  var choices = List<i128>()
  for step in -5..=5 {
    would_slip_in = step.abs() <= tolerance and offset.abs() > tolerance * 1_000
    if (step * 1_000 - offset).abs() < 1_000 and not would_slip_in { choices.push(answer + step) }
  }

  choices.sort_by(units => ((units * 1_000 - exact).abs(), -units.abs()))
  :number(precise) = read("{exact}D-18") else panic("that's a number")
  expect precise.rounded_for(target("{whole}", "{tolerance}e-15"))?.units == choices[0]
  expect (precise.side == 0) == (offset % 1_000 == 0)
}

test "no text makes the reader panic" (text: Text) { _ = read(text) }
