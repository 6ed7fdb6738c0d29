// Whether a release passes. Nothing here is given the previous release, so being close to it can't
// count for anything.
import ../share/number { Number }
import ../share/target { Target, is_within_tolerance }
import ./reference_case { Case, Reason }
import ./stamp { Stamp }

// A copy of what one case asked for when a release was judged. `answer_number` counts from 1.
pub data Standard { case_id: Text, name: Text, unit: Text, answer_number: Int, target: Target }

// All that a verdict depends on. `results` is by case id.
pub data Sheet { standards: List<Standard>, results: Map<Text, Number> }

pub type Occasion = first | corrected(case_id: Text, reason: Reason) | judged_again

pub data Verdict { sheet: Sheet, passed: Bool, occasion: Occasion, stamp: Stamp }

pub fn Verdict.new(take sheet: Sheet, take occasion: Occasion, take stamp: Stamp) -> Verdict {
  Verdict { passed: sheet.passes(), sheet, occasion, stamp }
}

// With no cases nothing has been checked, so that isn't a pass.
pub fn Sheet.passes(self) -> Bool {
  claim result
    == (@standards.size > 0 and every standard in @standards {
      @results.get(standard.case_id) is some(value) and is_within_tolerance(value, standard.target)
    })

  not @standards.is_empty() and @standards.all(standard => @meets(standard))
}

fn Sheet.meets(self, standard: Standard) -> Bool {
  @results.get(standard.case_id) is some(value) and standard.target.accepts(value)
}

pub fn Sheet.standard_for(self, case_id: Str) -> Standard? {
  copy @standards.first_where(standard => standard.case_id == case_id)
}

// Renaming a case doesn't count as a difference.
pub fn Sheet.has_same_answers(self, other: Sheet) -> Bool {
  @standards.map(it => (it.case_id, it.target))
    == other.standards.map(it => (it.case_id, it.target))
}

// How many cases are within tolerance, outside it, and without a result.
pub data Tally { within: Int, outside: Int, missing: Int }

pub fn Sheet.tally(self) -> Tally {
  within = @standards.count(standard => @meets(standard))
  missing = @standards.count(standard => not @results.has(standard.case_id))
  Tally { within, missing, outside: @standards.size - within - missing }
}

// What the cases ask for today. Retired ones are left out.
pub fn standards_of(cases: [(Text, Case)]) -> List<Standard> {
  cases.filter(((_, case)) => case.is_in_use()).map(((id, case)) => standard_of(id, case))
}

fn standard_of(case_id: Str, case: Case) -> Standard {
  Standard {
    case_id,
    name: case.details.name,
    unit: case.details.unit,
    answer_number: case.answers.size,
    target: case.target(),
  }
}

// The harm that this log is there to prevent: a release is passed while some case that's in use has
// no result, or one that's too far from its newest answer.
pub proof fn no_case_slips_through(cases: [(Text, Case)], results: Map<Text, Number>, at: Size) {
  require at < cases.size and cases[at].1.retirement is none

  spec answers = cases[at].1.answers
  claim if (Sheet { standards: standards_of(cases), results }).passes() {
    results.get(cases[at].0) is some(value)
      and is_within_tolerance(value, answers[answers.size - 1].target)
  }
}
