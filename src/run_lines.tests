import csv

fn split(text: Str) -> List<Text> {
  lines_of(text).map(line => "{line.number}: {([line.name] + line.rest).join("|")}")
}

test "blank lines, a byte order mark and spaces are ignored, and lines keep their numbers" {
  lines: [Str] = [
    "\u{feff}case,result",
    "",
    ` "gm,  FULL load" , 1.207 ,m`,
    " \t\u{a0}",
    "Keel",
    "",
  ]
  expect split(lines.join(each("\n", "\r\n", "\r")))
    == ["1: case|result", "3: gm,  FULL load|1.207|m", "5: Keel"]
  expect split(each("", "\u{feff}", "\n\n")).is_empty()
}

test "a line with a tab is split at tabs, and any other at commas" {
  expect split("GM, full load\t1.2\nHull,8,002\nCb\t\n\t\"a\"\t\t\"b\"\nCb,,")
    == ["1: GM, full load|1.2", "2: Hull|8|002", "3: Cb|", "4: |a||b", "5: Cb||"]
}

test "quotes that don't enclose a field are part of it, and never reach the next line" {
  lines: [Str] = [`5" pipe,1`, `"Chef" knife,2`, `Keel,"oops`, `Hull,3,"`, `"5"" pipe"," 4 ",""`]
  expect split(lines.join("\n"))
    == [`1: 5" pipe|1`, `2: "Chef" knife|2`, `3: Keel|"oops`, `4: Hull|3|"`, `5: 5" pipe|4|`]
}

test "a text may have 5,000 lines and 500,000 bytes, and no more" {
  expect lines_of("a\r\n".repeat(5_000)).size == 5_000
  expect lines_of(each("a\n", "\n").repeat(5_000) + "a") fails e
    and e.message == "That's over 5,000 lines. Load it in parts."
  expect lines_of("é".repeat(250_000)).size == 1
  expect lines_of("é".repeat(250_000) + "a") fails e
    and e.message == "That's over 500,000 bytes. Load it in parts."
}

table Piece | text: Str {
  letter    | "é"
  space     | " "
  comma     | ","
  quote     | `"`
}

type Field = List<Piece> where it.size <= 6

test "whatever the csv library writes is read back" (row: [Field; 3], has_tabs: Bool) {
  fields = row.map(pieces => pieces.map(it => it.text).join(""))
  var writer = csv.Writer.for_programs(if has_tabs { '\t' } else { ',' })
  writer.write_row(fields)
  lines = split(writer.take_text())
  if has_tabs and fields.all(it => it.is_blank()) {
    expect lines.is_empty()  // A line of just tabs and spaces is blank.
  } else {
    expect lines == ["1: {fields.map(it => it.trim()).join("|")}"]
  }
}

test "no text makes the splitter panic, and only one that's over a limit is refused" (text: Text) {
  endings = text.count("\n") + text.count("\r") - text.count("\r\n")
  count = if text.ends_with("\n") or text.ends_with("\r") { endings } else { endings + 1 }
  if count > 5_000 or text.size > 500_000 {
    expect lines_of(text) fails e and e.message.starts_with("That's over")
  } else {
    expect lines_of(text).size <= count
  }
}
