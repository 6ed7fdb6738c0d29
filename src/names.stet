// When two names count as the same.
import unicode

// Names that read alike have the same key, whatever their capitals, the width of their gaps and any
// invisible characters that were pasted in with them.
pub fn key_of(name: Str) -> Text {
  var visible = ""
  for char in name.chars {
    if not unicode.is_default_ignorable(char) { visible.push_char(char) }
  }

  unicode.name_key(unicode.words(visible).join(" "))
}
