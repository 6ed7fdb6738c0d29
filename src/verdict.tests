import ../share/number { number }
import ../share/sheet { Tally }
import ../share/target { target }
import ./reference_case { Answer, Details, Retirement }

const by_ann = Stamp { user_id: "ann", at: Moment.epoch() }

// Each of these answers has a tolerance of 10.
fn case_of(answers: [Str]) -> Case {
  Case {
    details: Details { name: "A case" },
    answers: answers.map(it => Answer {
      target: target(it, "10"),
      basis: "By hand",
      stamp: by_ann,
    }),
  }
}

// The hull's answer was 7000 and is now 8000. The barge has been retired.
fn sheet_with(results: [(Str, Str)]) -> Sheet {
  barge = Case { ..case_of(["50"]), retirement: Retirement { reason: "Sold", stamp: by_ann } }
  cases: List<(Text, Case)> = [
    ("hull", case_of(["7000", "8000"])),
    ("barge", barge),
    ("tank", case_of(["300"])),
  ]
  Sheet {
    standards: standards_of(cases),
    results: Map.of(results, ((id, value)) => (Text(id), number(value))),
  }
}

test "a sheet has each case in use once, with its newest answer" {
  expect sheet_with([]).standards.map(it => "{it.case_id} {it.answer_number} {it.target.answer}")
    == ["hull 2 8000", "tank 1 300"]
}

test "a release passes if every case in use is within tolerance" {
  expect sheet_with([("hull", "8010"), ("tank", "290")]).passes()
  expect sheet_with([("hull", "8000"), ("tank", "300"), ("barge", "999")]).passes()
}

test "one result that's outside tolerance fails a release, even if that met an older answer" {
  sheet = sheet_with([("hull", each("8010.01", "7989.99", "7000")), ("tank", "300")])
  expect not sheet.passes()
  expect sheet.tally() == Tally { within: 1, outside: 1, missing: 0 }
}

test "one missing result fails a release, and a retired case's doesn't make up for that" {
  sheet = sheet_with([("hull", "8000"), ("barge", "50")])
  expect not sheet.passes()
  expect sheet.tally() == Tally { within: 1, outside: 0, missing: 1 }
}

test "with no cases, nothing passes" {
  expect not (Sheet { standards: [], results: Map() }).passes()
}
