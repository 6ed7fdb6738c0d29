import ../share/number { number }
import ../share/target { target }
import ./reference_case { Answer, Details, Retirement }
import ./stamp { Stamp }
import ./verdict

const anns_stamp = Stamp { user_id: "ann", at: Moment.epoch() }

fn case_of(details: Details, answer: Str, tolerance: Str) -> Case {
  Case {
    details,
    answers: [Answer { target: target(answer, tolerance), basis: "By hand", stamp: anns_stamp }],
  }
}

fn sample_cases() -> Map<Text, Case> {
  var cases = Map<Text, Case>()
  cases["hull"] = case_of(Details { name: "Hull", unit: "t", output_name: "DISP" }, "8000", "10")
  cases["gm"] = case_of(Details { name: "GM, full load", unit: "m" }, "1.2", "0.01")
  cases["cb"] = case_of(Details { name: "Cb", output_name: "CB" }, "0.3", "0.1")
  cases["keel"] = case_of(Details { name: "Keel" }, "5", "1")
  cases["keel"].retirement = Retirement { reason: "Sold", stamp: anns_stamp }
  cases
}

// The release has one result so far, which is 0.3 for Cb.
fn previewed(text: Str, cases: Map<Text, Case> = sample_cases(), shorten: Bool = false) -> Preview {
  standards = verdict.standards_of(cases.map((id, case) => (id, case)))
  var sheet = Sheet { standards, results: Map() }
  sheet.set_result("cb", number("0.3"))
  preview_of(run_lines.lines_of(text), cases, sheet, shorten)
}

fn Preview.problem_lines(self) -> List<Text> {
  @problems.map(it => if it.line is some(line) { "{line}: {it.reason}" } else { it.reason })
}

test "a line may use either name, and changes only its own case" {
  found = previewed("{each("Hull", "disp", " HU\u{200b}LL")},8.0105D+03{each("", ",", ",t")}")
  expect found.problems.is_empty() and found.skipped.is_empty() and found.changes.keys() == ["hull"]
  expect found.changes["hull"] == Change {
    line: 1,
    was: none,
    now: number("8010.5"),
    unit: "t",
    written: "8.0105D+03",
    is_rounded: false,
    is_outside: true,
  }

  expect found.sheet.results.map((id, value) => "{id}={value}") == ["cb=0.3", "hull=8010.5"]
}

test "a line that names no case, or a retired one, is skipped whatever else it holds" {
  rest = each(",oops", ",1,2,3,4", `,"open`, ",1e99,kg")
  found = previewed("case{rest}\nKeel{rest}\nkeel\n{rest}\n{"x".repeat(81)}\nCb,0.31")
  expect found.problems.is_empty() and found.changes.keys() == ["cb"]
  expect found.skipped.map(it => "{it.line}: {it.reason}") == [
    "1: No case is named “case”.",
    "2: “Keel” is retired.",
    "3: “Keel” is retired.",
    "4: No case is named “”.",
    "5: No case is named “{"x".repeat(80)}…”.",
  ]
}

test "each problem has its line and its reason" {
  (line, reason) = each(
    ("Hull,8,002", "Its unit is “002”, but “Hull” is in “t”."),
    ("Hull,8002,T", "Its unit is “T”, but “Hull” is in “t”."),
    ("Hull,NaN,kg", "Its unit is “kg”, but “Hull” is in “t”."),
    ("Hull,8002,t,ok", "It has 4 fields, but needs a name, a result and optionally a unit."),
    ("Hull", "It has 1 field, but needs a name, a result and optionally a unit."),
    ("Hull,1e15", "“1e15” is too large. A result has up to 15 digits before its point."),
    ("Hull,*****", "“*****” isn't a number such as 8412.5 or 1.2D-03."),
    ("Hull,8002.000000000000000000000000000000000000", "Its result is over 40 characters long."),
    ("CB,0.31", "Line 1 is already for “Cb”."),
  )

  found = previewed("Cb,0.31\n{line}", shorten: each(false, true))
  expect found.problem_lines() == ["2: {reason}"]
    and found.changes.values().map(it => it.line) == [1]
}

test "a shortened result is marked as rounded if it differs from what was written" {
  (written, now, is_rounded, is_outside) = each(
    ("8002.125", "8002.13", true, false),
    ("8002.1000", "8002.1", false, false),
    ("8002.10000000000000001", "8002.1", true, false),
    ("8025.678", "8025.68", true, true),
    ("8010.004", "8010.01", true, true),
  )

  expect previewed("Hull,{written}", shorten: true).changes["hull"]
    == Change { line: 1, was: none, now: number(now), unit: "t", written, is_rounded, is_outside }
}

test "a result that's only too large once it's shortened is a problem" {
  text = "Hull,999999999999999.996"
  expect previewed(text).problems.is_empty()
  expect previewed(text, shorten: true).problem_lines()
    == ["1: “999999999999999.996” is too large. A result has up to 15 digits before its point."]
}

test "every problem is listed, even if a line has several" {
  expect previewed("Hull,oops\n\nDISP,?,kg\nCb,0.3,m").problem_lines() == [
    "1: “oops” isn't a number such as 8412.5 or 1.2D-03.",
    "3: Line 1 is already for “Hull”.",
    "3: Its unit is “kg”, but “Hull” is in “t”.",
    "3: “?” isn't a number such as 8412.5 or 1.2D-03.",
    "4: Its unit is “m”, but “Cb” has no unit.",
  ]
}

test "a text has to name a case that's in use" {
  expect previewed(each("Keel,5", "Mast,5", "")).problem_lines()
    == ["No line names a case that's in use."]
}

test "a name that two cases of an old log share is a problem, and not a guess" {
  var cases = sample_cases()
  cases[each("gm", "keel")].details.name = "Hu\u{200b}ll"
  expect previewed("Hull,8002", cases: cases).problem_lines()
    == ["1: Several cases are named “Hull”. An architect has to rename them."]
  expect previewed("DISP,8002", cases: cases).changes.keys() == ["hull"]
}
