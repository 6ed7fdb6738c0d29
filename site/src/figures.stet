// How numbers and conditions are shown on every screen.
import locale
import ../../share/number { Difference }
import ../../share/sheet { Tally }
import ../../share/target { Target }
import ../../src/condition { Condition }
import ../../src/stamp { Byline }

pub fn with_unit(amount: Str, unit: Str) -> Text {
  if unit.is_blank() { amount } else { "{amount} {unit}" }
}

// As in "8412 t ± 0.1%" or "8412 ± 8 t".
pub fn target_text(target: Target, unit: Str) -> Text { target_halves(target, unit).join(" ") }

pub fn target_halves(target: Target, unit: Str) -> List<Text> {
  match target.tolerance {
    :absolute(_) => ["{target.answer}", with_unit("± {target.tolerance}", unit)]
    :relative(_) => [with_unit("{target.answer}", unit), "± {target.tolerance}"]
  }
}

// The same, for a narrow column. It only wraps before its "±".
pub view TargetText(target: Target, unit: Str) {
  halves = target_halves(target, unit)

  <span class="target"><span>{halves[0]}</span>" "<span>{halves[1]}</span></span>
}

// The room that the widest of these figures needs, in ems. It's generous, since fonts differ. A
// style sheet uses it to make type smaller where a number would otherwise be split or hidden.
pub fn widest(figures: [Text]) -> F64 {
  tenths = figures.map(figure => {
    narrow = figure.bytes.count(it => it is '0'..='9' | '.' | '+' | '-' | ' ')
    6 * narrow + 10 * (figure.char_count() - narrow)
  })

  F64(tenths.max() else 0) / 10.0
}

// `part` as a whole percentage of `whole`, whatever their signs. A half goes up.
pub fn rounded_percent(part: Difference, whole: Difference) -> i128 {
  require whole != 0

  (size, limit) = (i128(part.size()), i128(whole.size()))
  (size * 200 + limit) / (limit * 2)
}

// How much of the tolerance a difference uses. Rounding never makes some look like none, or too
// much look like just enough.
pub fn tolerance_used_text(difference: Difference, target: Target) -> Text {
  if difference == 0 { return "0%" }
  allowance = target.allowance()
  if allowance == 0 { return ">100%" }
  match rounded_percent(difference, allowance) {
    0 => "<1%"
    100 if not target.allows(difference) => ">100%"
    percent if percent > 9_999 => ">9999%"
    percent => "{percent}%"
  }
}

pub fn byline_text(byline: Byline) -> Text { "{byline.name}, {locale.moment_date(byline.at)}" }

pub table condition_label(condition: Condition) -> Literal {
  :outside    => "Out of tolerance"
  :missing    => "Result missing"
  :near_limit => "Near the limit"
  :creeping   => "Creeping"
  :steady     => "Steady"
  :untested   => "No results yet"
}

table condition_tone(condition: Condition) -> Literal {
  :outside or :missing     => "danger"
  :near_limit or :creeping => "warning"
  :steady                  => "success"
  :untested                => ""
}

pub view ConditionBadge(condition: Condition, is_in_use: Bool = true) {
  if is_in_use {
    <span class="badge {condition_tone(condition)}">{condition_label(condition)}</span>
  } else {
    <span class="badge">"Retired"</span>
  }
}

// As in "4 within tolerance, 1 outside, 1 missing".
pub fn tally_text(tally: Tally) -> Text {
  parts = [
    (tally.within, "within tolerance"),
    (tally.outside, "outside"),
    (tally.missing, "missing"),
  ]
  counted = parts.filter(((count, _)) => count > 0).map(((count, words)) => "{count} {words}")
  if counted.is_empty() { "No cases" } else { counted.join(", ") }
}

// What a verdict is given on, as in "4 within tolerance. 1 retired case left out."
pub fn coverage_text(tally: Tally, left_out_count: Int) -> Text {
  if left_out_count == 0 { return "{tally_text(tally)}." }
  "{tally_text(tally)}. {left_out_count.with_noun("retired case", "retired cases")} left out."
}

// `passed` is none for a release that's open.
pub table outcome_label(passed: Bool?) -> Literal {
  some(true)  => "Passed"
  some(false) => "Failed"
  none        => "Open"
}

pub table outcome_tone(passed: Bool?) -> Literal {
  some(true)  => "success"
  some(false) => "danger"
  none        => "primary"
}

pub view OutcomeBadge(passed: Bool?) {
  <span class="badge {outcome_tone(passed)}">{outcome_label(passed)}</span>
}

// Shows where a result lies in its tolerance, which is the middle two thirds of the track.
pub view Gauge(target: Target, offset: Difference) {
  live reach = min(target.tolerances_in(offset) else 1.5, 1.5)
  live position = 50.0 + (if offset < 0 { -@reach } else { @reach }) * 100.0 / 3.0

  <span class="gauge" class.outside={not target.allows(offset)}>
    <span class="gauge-track" aria-hidden="true">
      <span class="gauge-mark" style.left="{@position.round_to(1)}%"></span>
    </span>
    <span class="gauge-figure">{tolerance_used_text(offset, target)}</span>
  </span>
}
