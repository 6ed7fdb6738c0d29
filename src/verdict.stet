// A verdict keeps a copy of all that it was given on, so nothing that changes later can alter it.
import ../share/number { Number }
import ../share/sheet { Sheet, Standard }
import ../share/target { is_within_tolerance }
import ./reference_case { Case, Reason }
import ./stamp { Byline, Stamp }

pub type Occasion = first | corrected(case_id: Text, reason: Reason) | judged_again

// A copy of a retired case's name, and of why it was retired and by whom.
pub data LeftOut { key case_id: Text, name: Text, reason: Text, retired: Byline }

// A verdict that was saved before there was a `left_out` names no case in it.
pub data Verdict {
  sheet: Sheet,
  passed: Bool,
  occasion: Occasion,
  stamp: Stamp,
  left_out: List<LeftOut> = [],
}

pub fn Verdict.new(
  take sheet: Sheet,
  take left_out: List<LeftOut>,
  take occasion: Occasion,
  take stamp: Stamp,
) -> Verdict {
  Verdict { passed: sheet.passes(), sheet, occasion, stamp, left_out }
}

// What the cases ask for today. Retired ones are left out.
pub fn standards_of(cases: [(Text, Case)]) -> List<Standard> {
  cases.filter(((_, case)) => case.is_in_use()).map(((id, case)) => standard_of(id, case))
}

fn standard_of(case_id: Str, case: Case) -> Standard {
  Standard {
    case_id,
    name: case.details.name,
    unit: case.details.unit,
    answer_number: case.answers.size,
    target: case.target(),
  }
}

// The harm that this log is there to prevent: a release is passed while some case that's in use has
// no result, or one that's too far from its newest answer.
pub proof fn no_case_slips_through(cases: [(Text, Case)], results: Map<Text, Number>, at: Size) {
  require at < cases.size and cases[at].1.retirement is none

  spec answers = cases[at].1.answers
  claim if (Sheet { standards: standards_of(cases), results }).passes() {
    results.get(cases[at].0) is some(value)
      and is_within_tolerance(value, answers[answers.size - 1].target)
  }
}
