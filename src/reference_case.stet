// A reference case: one calculation whose answer an architect has checked by hand.

pub type CaseName = Text
  where not it.is_blank() and it.char_count() <= 80, "Enter a name of up to 80 characters."

pub type Area = Text where it.char_count() <= 40, "Keep the area to 40 characters."
pub type Unit = Text where it.char_count() <= 12, "Keep the unit to 12 characters."
pub type Note = Text where it.char_count() <= 2_000, "Keep this to 2,000 characters."

// `area` groups cases, as in "Stability". `unit` is empty for a plain ratio.
pub data Details { name: CaseName, area: Area = "", unit: Unit = "", description: Note = "" }

pub data Case { details: Details }
