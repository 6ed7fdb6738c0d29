// A release of the calculation software. It's open until its first verdict.
import ../share/number { Number }
import ../share/sheet { Sheet }
import ./reference_case { Note }
import ./stamp { Stamp }

pub type ReleaseName = Text
  where not it.is_blank() and it.char_count() <= 24, "Enter a version of up to 24 characters."

// `notes` says what changed in the software, which helps whoever looks into a drift.
pub data Label { name: ReleaseName, notes: Note = "" }

// `results` is by case id. The first verdict takes a copy, and corrections are made in later ones.
pub data Release { label: Label, started: Stamp, results: Map<Text, Number> = Map() }

// All that a developer sees of an open release when they judge or discard it. Neither can be taken
// back, so each is refused if any of this has changed.
pub data Candidate { label: Label, sheet: Sheet, left_out_count: Int }

// The same for a release that they ask to have judged again.
pub data Retrial { sheet: Sheet, left_out_count: Int }
