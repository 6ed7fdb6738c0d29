// Where a loaded result came from. A result that has no source was typed.
import ./stamp { Stamp }

// `written` is the number as the run printed it, and `file_name` is none if it was pasted.
pub data Source { written: Text, file_name: Text?, stamp: Stamp }

// A release's, by case id.
pub type Sources = Map<Text, Source>
