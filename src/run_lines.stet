// Splits a run's output into lines and fields. The csv library refuses a whole line for one stray
// quote, where we still need its name, to tell whether the line matters.
import calls
import unicode
import ../share/run_limits { max_lines }

// Lines are numbered from 1. `rest` is the fields after the name.
pub data Line { number: Int, name: Text, rest: List<Text> }

// Leaves out blank lines, and refuses a text that's over the limits.
pub fn lines_of(text: Str) -> List<Line> {
  run_limits.check_size(text.size)
  plain = text.replace("\r\n", "\n").replace("\r", "\n")
  var lines = List<Line>()
  for index, line in plain.lines() {
    if index == max_lines {
      fail calls.invalid("That's over {max_lines.with_commas()} lines. Load it in parts.")
    }

    if unicode.trim(line).is_empty() { continue }
    var fields = fields_of(line)
    name = fields.remove(0)
    lines.push(Line { number: index + 1, name, rest: fields })
  }

  lines
}

// There's always at least one.
fn fields_of(line: Str) -> List<Text> {
  separator: Ascii = if line.has('\t') { '\t' } else { ',' }
  var fields = List<Text>(), rest = line
  loop {
    (plain, after_plain) = rest.cut(separator)
    quoted = if unicode.trim(plain).starts_with(`"`) { cut_quoted(rest, separator) } else { none }
    (field, after) = quoted else (Text(plain), after_plain)
    fields.push(unicode.trim(field))
    rest = after else return fields
  }
}

// Returns what's in the first quotes, and what follows the separator after them, if there is one.
// It's none unless they close at the field's end.
fn cut_quoted(text: Str, separator: Ascii) -> (Text, Str?)? {
  var field = "", rest = try text.cut('"').1
  loop {
    (inside, after) = rest.cut('"')
    field.add(inside)
    rest = try after
    rest = rest.strip_prefix(`"`) else break
    field.push('"')
  }

  (gap, next) = rest.cut(separator)
  if unicode.trim(gap).is_empty() { (field, next) } else { none }
}

// A field may be as long as the whole text, so a reason only quotes its start.
pub fn quoted(field: Str) -> Text {
  start = field.first_chars(80)
  if start == field { "“{field}”" } else { "“{start}…”" }
}
