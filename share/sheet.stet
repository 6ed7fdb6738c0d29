// Whether a release passes. Nothing here is given the previous release, so being close to it can't
// count for anything.
import ./number { Number }
import ./target { Target, is_within_tolerance }

// A copy of what one case asked for when a release was judged. `answer_number` counts from 1.
pub data Standard { case_id: Text, name: Text, unit: Text, answer_number: Int, target: Target }

// All that a verdict depends on. `results` is by case id.
pub data Sheet { standards: List<Standard>, results: Map<Text, Number> }

// With no cases nothing has been checked, so that isn't a pass.
pub fn Sheet.passes(self) -> Bool {
  claim result
    == (@standards.size > 0 and every standard in @standards {
      @results.get(standard.case_id) is some(value) and is_within_tolerance(value, standard.target)
    })

  not @standards.is_empty() and @standards.all(standard => @meets(standard))
}

fn Sheet.meets(self, standard: Standard) -> Bool {
  @results.get(standard.case_id) is some(value) and standard.target.accepts(value)
}

// None clears it.
pub fn Sheet.set_result(edit self, case_id: Str, value: Number?) {
  if value is some(typed) { @results[case_id] = typed } else { _ = @results.swap_remove(case_id) }
}

pub fn Sheet.standard_for(self, case_id: Str) -> Standard? {
  copy @standards.first_where(standard => standard.case_id == case_id)
}

// Renaming a case doesn't count as a difference.
pub fn Sheet.has_same_answers(self, other: Sheet) -> Bool {
  @standards.map(it => (it.case_id, it.target))
    == other.standards.map(it => (it.case_id, it.target))
}

// How many cases are within tolerance, outside it, and without a result.
pub data Tally { within: Int, outside: Int, missing: Int }

pub fn Sheet.tally(self) -> Tally {
  claim result.within + result.outside + result.missing == @standards.size
  claim result.missing == @standards.count(it => @results.get(it.case_id) is none)
  claim result.outside == @standards.count(it => {
    @results.get(it.case_id) is some(value) and not is_within_tolerance(value, it.target)
  })

  // The figures beside a verdict never tell a different story from it.
  claim @passes() == (result.within > 0 and result.outside == 0 and result.missing == 0)

  within = @standards.count(standard => @meets(standard))
  missing = @standards.count(standard => not @results.has(standard.case_id))
  Tally { within, missing, outside: @standards.size - within - missing }
}
