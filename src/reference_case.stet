// A reference case: one calculation whose answer an architect has checked by hand.
import ../share/target { Target }
import ./names
import ./stamp { Stamp }

pub type CaseName = Text
  where not it.is_blank() and it.char_count() <= 80, "Enter a name of up to 80 characters."

pub type OutputName = Text where it.char_count() <= 80, "Keep the output name to 80 characters."
pub type Area = Text where it.char_count() <= 40, "Keep the area to 40 characters."
pub type Unit = Text where it.char_count() <= 12, "Keep the unit to 12 characters."
pub type Note = Text where it.char_count() <= 2_000, "Keep this to 2,000 characters."

pub type Reason = Text
  where not it.is_blank() and it.char_count() <= 500, "Explain in up to 500 characters."

// `area` groups cases, as in "Stability". `unit` is empty for a plain ratio. `output_name` is what
// a run prints for the case, as in "DISP", and is blank if it has none.
pub data Details {
  name: CaseName,
  area: Area = "",
  unit: Unit = "",
  description: Note = "",
  output_name: OutputName = "",
}

// The keys of the names that the case goes by, each once.
pub fn Details.name_keys(self) -> List<Text> {
  (own, printed) = (names.key_of(@name), names.key_of(@output_name))
  if printed.is_empty() or printed == own { [own] } else { [own, printed] }
}

// `basis` says how the answer was checked, or why it was changed.
pub data Answer { target: Target, basis: Reason, stamp: Stamp }

pub data Retirement { reason: Reason, stamp: Stamp }

// A retirement that ended when an architect brought the case back.
pub data PastRetirement { retirement: Retirement, returned: Stamp }

// `answers` has every answer that the case has had, oldest first. A case is never deleted, since
// verdicts refer to it. One that has a `retirement` is left out of new verdicts, and
// `past_retirements` has all those before it, oldest first.
pub data Case {
  details: Details,
  answers: List<Answer>,
  retirement: Retirement? = none,
  past_retirements: List<PastRetirement> = [],
} where answers.size >= 1

// Today's checked answer.
pub fn Case.target(self) -> Target { @answers[@answers.size - 1].target }

pub fn Case.is_in_use(self) -> Bool { @retirement is none }
