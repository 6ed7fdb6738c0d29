// A part of a drift, and how it's written as a percentage.
import locale
import ../../share/number { Difference }
import ./figures { rounded_percent }

// A part of one case's drift is exact. One of the whole log's is a float from 0 to 1, which may be
// 1 without being all of it, so it comes with how many other shares that drift has.
pub type DriftPart =
  | of_case(amount: Difference, drift: Difference)
  | of_log(fraction: F64, other_count: Int)

// Rounding never makes a part look like none of the drift, or like all of it.
pub fn DriftPart.text(self) -> Text {
  if @is_under(thousandths: 5) { return "<1%" }
  if not @is_under(thousandths: 995) and not @is_all() { return ">99%" }
  match self {
    :of_case(amount, drift) => "{rounded_percent(amount, drift)}%"
    :of_log(fraction, _) => locale.percent(fraction)
  }
}

fn DriftPart.is_under(self, thousandths: Int) -> Bool {
  match self {
    :of_case(amount, drift) => i128(amount) * 1_000 < i128(drift.size()) * thousandths
    :of_log(fraction, _) => fraction < F64(thousandths) / 1_000.0
  }
}

fn DriftPart.is_all(self) -> Bool {
  match self {
    :of_case(amount, drift) => amount == drift.size()
    :of_log(_, other_count) => other_count == 0
  }
}
