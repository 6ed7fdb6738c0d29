// A case's status, which says how worried to be about it.
import ../share/number { Number }
import ../share/target { Target, is_within_tolerance }

// The most urgent come first.
pub type Condition = outside | missing | near_limit | creeping | steady | untested

// `values` are the case's results, oldest first, and `target` is today's answer.
pub fn condition_of(values: [Number], target: Target) -> Condition {
  require values.size > 0
  claim result == condition_by_rule(values, target)

  // A result that would fail today is never shown as anything milder.
  claim (result == :outside) == not target.accepts(values[values.size - 1])

  // Software that gets the answer exactly raises no alarm, even if the tolerance is zero.
  claim if values[values.size - 1] == target.answer { result == :steady }

  latest = values[values.size - 1]
  if not target.accepts(latest) { return :outside }
  (distance, allowance) = (latest.minus(target.answer).size(), target.allowance())
  if distance > 0 and distance * 5 >= allowance * 4 { return :near_limit }
  is_creeping = distance * 4 >= allowance and changes_away(values, target.answer) >= 3
  if is_creeping { :creeping } else { :steady }
}

// How many of the latest changes in a row each left the result further from the answer. A release
// that left the result alone doesn't break the run.
fn changes_away(values: [Number], answer: Number) -> Int {
  require values.size > 0
  claim is_run_away(values, answer, changes_in(values, values.size), result)
  claim if values[values.size - 1] == answer { result == 0 }

  var run = 0
  for i in 1..values.size {
    invariant is_run_away(values, answer, changes_in(values, i), run)

    if values[i] == values[i - 1] { continue }
    is_further = values[i].minus(answer).size() > values[i - 1].minus(answer).size()
    run = if is_further { run + 1 } else { 0 }
  }

  run
}

// ## The rule as NOTES.md gives it

pub spec fn condition_by_rule(values: [Number], target: Target) -> Condition {
  require values.size > 0

  latest = values[values.size - 1]
  if not is_within_tolerance(latest, target) { return :outside }
  if latest == target.answer { return :steady }
  (percent_used, allowance) = (100 * distance(latest, target.answer), i128(target.allowance()))
  if percent_used >= 80 * allowance { return :near_limit }
  changes = changes_in(values, values.size)
  has_crept = changes.size >= 3
    and every k in changes.size - 3..changes.size { went_away(values, target.answer, changes[k]) }
  if percent_used >= 25 * allowance and has_crept { :creeping } else { :steady }
}

spec fn distance(a: Number, b: Number) -> Int { max(a.units - b.units, b.units - a.units) }

// The positions, before `end`, of the results that differ from the one before.
spec fn changes_in(values: [Number], end: Int) -> [Int] {
  require 1 <= end <= values.size

  range_list(1, end).filter(i => values.get(i) != values.get(i - 1))
}

spec fn went_away(values: [Number], answer: Number, at: Int) -> Bool {
  1 <= at < values.size and distance(values[at], answer) > distance(values[at - 1], answer)
}

// Whether the last `run` of these changes went away from the answer, and the one before them
// didn't.
spec fn is_run_away(values: [Number], answer: Number, changes: [Int], run: Int) -> Bool {
  start = changes.size - run
  0 <= start <= changes.size
    and (start == 0 or not went_away(values, answer, changes[start - 1]))
    and every k in start..changes.size { went_away(values, answer, changes[k]) }
}
