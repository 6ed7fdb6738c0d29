// These tests break each rule in rules.stet on purpose. The mutations never do, so nothing else
// would notice if a rule were weakened or removed.
import ../share/number { number }
import ../share/target { target }
import ./reference_case { Answer, Details, Retirement }
import ./release { Label }
import ./source { Source }

pub fn empty_log() -> State { State {} }

fn stamp_of(user_id: Str) -> Stamp { Stamp { user_id, at: Moment.epoch() } }

fn answer_of(value: Str, user_id: Str = "ann") -> Answer {
  Answer { target: target(value, "10"), basis: "By hand", stamp: stamp_of(user_id) }
}

fn case_with(answers: List<Answer>) -> Case {
  Case { details: Details { name: "Displacement" }, answers }
}

fn sample_case() -> Case { case_with([answer_of("8000")]) }

fn release_of(name: Str, result: Str, user_id: Str = "ann") -> Release {
  var made = Release { label: Label { name }, started: stamp_of(user_id) }
  made.results["hull"] = number(result)
  made
}

// The verdict that a release would rightly get now.
fn verdict_on(db: State, release_id: Str) -> Verdict {
  results = db.releases.get(release_id)?.results else panic("there's no such release")
  Verdict(Sheet { standards: db.standards(), results }, db.retired_cases(), :first, stamp_of("ann"))
}

// The hull's answer is 8000 ± 10. Release 1.0 has passed, and 1.1 is open, with a result that
// fails.
fn sample_state() -> State {
  var sample = State {}
  sample.cases.insert("hull", sample_case())
  sample.releases.insert("1.0", release_of("1.0", "8005"))
  sample.verdicts.insert(("1.0", 1), verdict_on(sample, "1.0"))
  sample.releases.insert("1.1", release_of("1.1", "8011"))
  sample
}

// Returns the name of the rule that stops Ann from making this edit, if one does.
fn broken_rule(role: Role, make_edit: fn(edit State)) -> Text? {
  broken_rule_from(sample_state(), role, make_edit)
}

fn broken_rule_from(before: State, role: Role, make_edit: fn(edit State)) -> Text? {
  var after = copy before, tx = saved_state.fake_tx("ann", Moment.epoch(), role.rank())
  make_edit(edit after)
  saved_state.run_rules(before, after, edit tx)
  tx.broken_rule.map(broken => "{broken.text()}")
}

test "only an admin can set someone else's name" {
  expect broken_rule(:waiting, db => db.names.put("ann", "Ann")) is none
  expect broken_rule(:admin, db => db.names.put("bo", "Bo")) is none
  expect broken_rule(:architect, db => db.names.put("bo", "Bo"))
    == "only an admin can set someone else's name"
}

test "only an architect can change a case or its answer" {
  expect broken_rule(:architect, db => db.cases.put("tank", sample_case())) is none
  expect broken_rule(
    each(:waiting, :reader, :developer, :admin),
    db => db.cases.put("tank", sample_case()),
  ) == "only an architect can change a case or its answer"
}

test "no checked answer is ever lost, or set in someone else's name" {
  rule = "no checked answer is ever lost, or set in someone else's name"
  (first, second) = (answer_of("8000"), answer_of("8100"))
  expect broken_rule(:architect, db => db.cases.put("hull", case_with([first, second]))) is none
  expect broken_rule(:architect, db => db.cases.remove("hull")) == rule

  forged = answer_of("8100", user_id: "bo")
  for changed in [case_with([second]), case_with([second, first]), case_with([first, forged])] {
    expect broken_rule(:architect, db => db.cases.put("hull", changed)) == rule
  }
}

fn retired_by(user_id: Str) -> Case {
  Case { ..sample_case(), retirement: Retirement { reason: "Sold", stamp: stamp_of(user_id) } }
}

const retirement_rule =
  "no retirement or return is ever lost, changed or recorded in someone else's name"

test "no case is retired in someone else's name" {
  expect broken_rule(:architect, db => db.cases.put("hull", retired_by("ann"))) is none
  expect broken_rule(:architect, db => db.cases.put("hull", retired_by("bo"))) == retirement_rule
}

test "nobody puts their own reason under someone else's retirement" {
  var before = sample_state()
  before.cases.put("hull", retired_by("bo"))
  renamed = Case { ..retired_by("bo"), details: Details { name: "Old hull" } }
  expect broken_rule_from(before, :architect, db => db.cases.put("hull", renamed)) is none
  reworded = Case {
    ..sample_case(),
    retirement: Retirement { reason: "It fails", stamp: stamp_of("bo") },
  }

  expect broken_rule_from(before, :architect, db => db.cases.put("hull", reworded))
    == retirement_rule
}

// A case that these people have retired and brought back by turns, as in "bo cy bo".
fn case_after(turns: Str) -> Case {
  var case = sample_case()
  for user_id in turns.words() {
    if case.retirement.take() is some(retirement) {
      case.past_retirements.push(PastRetirement { retirement, returned: stamp_of(user_id) })
    } else {
      case.retirement = retired_by(user_id).retirement
    }
  }

  case
}

type Architect = ann | bo
type Turns = List<Architect> where it.size <= 5

test "a change may only add one retirement or return, in its own name" (
  was: Turns,
  kept: u8,
  added: Turns,
) {
  now = was[..min(Int(kept) % 6, was.size)] + added
  var before = sample_state()
  before.cases.put("hull", case_after(was.map(it => it.name).join(" ")))
  changed = case_after(now.map(it => it.name).join(" "))
  is_allowed = now == was or now == was + [Architect.ann]
  expect broken_rule_from(before, :architect, db => db.cases.put("hull", changed))
    == if is_allowed { none } else { some(retirement_rule) }
}

test "a past retirement keeps its reason and times, and a return can't be backdated" {
  var before = sample_state(), changed = case_after("bo bo bo ann")
  before.cases.put("hull", case_after("bo bo bo"))
  expect broken_rule_from(before, :architect, db => db.cases.put("hull", changed)) is none
  edit past = changed.past_retirements[each(0, 1)]
  match each(1, 2, 3) {
    1 => past.retirement.reason = "It fails"
    2 => past.retirement.stamp.at -= 1h
    else => past.returned.at -= 1h
  }

  expect broken_rule_from(before, :architect, db => db.cases.put("hull", changed))
    == retirement_rule
}

test "only a developer can log a release, its results or its verdict" {
  rule = "only a developer can log a release, its results or its verdict"
  (role, judged) =
    (each(Role.reader, :developer, :architect, :admin), verdict_on(sample_state(), "1.1"))
  expected = if role == Role.developer { none } else { some(rule) }
  expect broken_rule(role, db => db.releases.put("1.1", release_of("1.1", "8000"))) == expected
  expect broken_rule(role, db => db.verdicts.put(("1.1", 1), judged)) == expected
  expect broken_rule(role, db => db.sources.put("1.1", loaded_by("ann"))) == expected
}

test "no release or verdict is recorded in someone else's name" {
  rule = "no release or verdict is recorded in someone else's name"
  forged = Verdict { ..verdict_on(sample_state(), "1.1"), stamp: stamp_of("bo") }
  expect broken_rule(:developer, db => db.verdicts.put(("1.1", 1), forged)) == rule
  expect broken_rule(:developer, db => db.releases.put("2", release_of("2", "1", "bo"))) == rule
}

test "a judged release keeps its name and results, and can't be discarded" {
  rule = "a judged release keeps its name and results, and can't be discarded"
  expect broken_rule(:developer, db => db.releases.remove("1.1")) is none
  expect broken_rule(:developer, db => db.releases.remove("1.0")) == rule
  expect broken_rule(:developer, db => db.releases.put("1.0", release_of("2.0", "8005"))) == rule
  expect broken_rule(:developer, db => db.releases.put("1.0", release_of("1.0", "8000"))) == rule

  judged_and_discarded = broken_rule(:developer, db => {
    db.verdicts.put(("1.1", 1), verdict_on(db, "1.1"))
    db.releases.remove("1.1")
  })

  expect judged_and_discarded == rule
}

test "who started a release, and when, is never changed" {
  var before = sample_state()
  before.releases.put("1.1", release_of("1.1", "8011", "bo"))
  (bos, anns) = (release_of("1.1", "8000", "bo"), release_of("1.1", "8000"))
  expect broken_rule_from(before, :developer, db => db.releases.put("1.1", bos)) is none
  expect broken_rule_from(before, :developer, db => db.releases.put("1.1", anns))
    == "who started a release, and when, is never changed"
}

test "a verdict is never changed or removed" {
  rule = "a verdict is never changed or removed"
  expect broken_rule(:developer, db => db.verdicts.remove(("1.0", 1))) == rule
  expect broken_rule(:developer, db => db.verdicts.put(("1.0", 1), verdict_on(db, "1.1"))) == rule
}

test "a release passes only if every case is within tolerance" {
  waved_through = Verdict { ..verdict_on(sample_state(), "1.1"), passed: true }
  expect broken_rule(:developer, db => db.verdicts.put(("1.1", 1), waved_through))
    == "a release passes only if every case is within tolerance"
}

test "a verdict is given on the release's results and the right answers" {
  var sheet = verdict_on(sample_state(), "1.1").sheet
  match each(1, 2, 3) {
    1 => sheet.standards[0].target = target("8005", "10")
    2 => sheet.standards.clear()
    else => sheet.results["hull"] = number("8000")
  }

  rigged = Verdict(sheet, [], :first, stamp_of("ann"))
  expect broken_rule(:developer, db => db.verdicts.put(("1.1", 1), rigged))
    == "a verdict is given on the release's results and the right answers"
}

test "a correction keeps the answers that it follows, and judging again keeps the results" {
  rule = "a verdict is given on the release's results and the right answers"
  standing = verdict_on(sample_state(), "1.0").sheet
  var new_results = copy standing, new_answers = copy standing
  new_results.results["hull"] = number("8000")
  new_answers.standards[0].target = target("8005", "10")
  both = Sheet { standards: new_answers.standards, results: new_results.results }
  correction = verdict.Occasion.corrected("hull", "A typo")
  expect second_verdict_breaks(new_results, correction) is none
  expect second_verdict_breaks(new_answers, correction) == rule
  expect second_verdict_breaks(both, correction) == rule
  expect second_verdict_breaks(standing, :judged_again) is none
  expect second_verdict_breaks(new_results, :judged_again) == rule
  expect second_verdict_breaks(new_answers, :judged_again) == rule
  expect second_verdict_breaks(standing, :first) == rule
}

test "a correction changes the result of the case that it names, and no other" {
  var before = sample_state()
  for id in ["tank", "trim"] { before.cases.insert(id, sample_case()) }
  _ = before.releases.update("1.1", release => { release.results["tank"] = number("1") })
  before.verdicts.insert(("1.1", 1), verdict_on(before, "1.1"))

  // The hull's result was 8011 and the tank's 1. The trim had none, and the barge isn't a case.
  (named, results, is_allowed) = each(
    ("hull", "hull=8000 tank=1", true),
    ("trim", "hull=8011 tank=1 trim=8000", true),
    ("hull", "hull=8000 tank=8000", false),
    ("hull", "hull=8000", false),
    ("hull", "hull=8000 tank=1 trim=8000", false),
    ("hull", "hull=8011 tank=8000", false),
    ("hull", "hull=8011 tank=1", false),
    ("hull", "tank=1", false),
    ("barge", "hull=8011 tank=1 barge=1", false),
  )

  sheet = Sheet { standards: before.standards(), results: results_in(results) }
  correction = Verdict(sheet, [], :corrected(named, "A typo"), stamp_of("ann"))
  broken = broken_rule_from(before, :developer, db => db.verdicts.put(("1.1", 2), correction))
  expect broken
    == if is_allowed {
      none
    } else {
      some("a verdict is given on the release's results and the right answers")
    }
}

fn results_in(text: Str) -> Map<Text, Number> {
  Map.of(text.words().list(), word => (Text(word.cut('=').0), number(word.cut('=').1 else "")))
}

test "a release's verdicts are numbered from 1, with no gaps" {
  var sheet = verdict_on(sample_state(), "1.0").sheet
  occasion = each(verdict.Occasion.first, :judged_again, :corrected("hull", "A typo"))
  if occasion is :corrected(_, _) { sheet.results["hull"] = number("8000") }
  (added, key) =
    (Verdict(sheet, [], occasion, stamp_of("ann")), each(("1.0", 0), ("1.0", 3), ("1.1", 2)))
  expect broken_rule(:developer, db => db.verdicts.put(key, added))
    == "a verdict is given on the release's results and the right answers"
}

test "no verdict is given while no case is in use" {
  var before = sample_state()
  before.cases.put("hull", retired_by("ann"))
  empty = verdict_on(before, "1.1")
  expect broken_rule_from(before, :developer, db => db.verdicts.put(("1.1", 1), empty))
    == "no verdict is given while no case is in use"
}

test "only the newest judged release can be judged again" {
  var before = sample_state()
  again = Verdict { ..verdict_on(before, "1.0"), occasion: :judged_again }
  expect broken_rule_from(before, :developer, db => db.verdicts.put(("1.0", 2), again)) is none
  before.verdicts.insert(("1.1", 1), verdict_on(before, "1.1"))
  expect broken_rule_from(before, :developer, db => db.verdicts.put(("1.0", 2), again))
    == "only the newest judged release can be judged again"
}

const left_out_rule = "a verdict names exactly the retired cases that it left out"

test "a verdict names each retired case once, as it stands, and no other" {
  var before = sample_state()
  before.names.put("bo", "Bo")
  for id in ["barge", "tug"] { before.cases.put(id, retired_by("bo")) }
  (key, occasion) = each((("1.1", 1), verdict.Occasion.first), (("1.0", 2), :judged_again))
  barge = LeftOut {
    case_id: "barge",
    name: "Displacement",
    reason: "Sold",
    retired: stamp.Byline { name: "Bo", at: Moment.epoch() },
  }

  tug = LeftOut { ..barge, case_id: "tug" }
  (left_out, is_allowed): (List<LeftOut>, Bool) = each(
    ([barge, tug], true),
    ([], false),
    ([barge], false),
    ([barge, tug, tug], false),
    ([barge, LeftOut { ..barge, case_id: "hull" }, tug], false),
    ([barge, LeftOut { ..tug, name: "Tug" }], false),
    ([barge, LeftOut { ..tug, reason: "Sunk" }], false),
    ([barge, LeftOut { ..tug, retired: stamp.Byline { ..tug.retired, name: "Ann" } }], false),
  )

  added = Verdict { ..verdict_on(before, key.0), occasion, left_out }
  expect broken_rule_from(before, :developer, db => db.verdicts.put(key, added))
    == if is_allowed { none } else { some(left_out_rule) }
}

test "a correction names the cases that the verdict before it left out, and not today's" {
  var before = sample_state()
  before.names.put("bo", "Bo")
  before.cases.put("barge", retired_by("bo"))
  first = verdict_on(before, "1.1")
  before.verdicts.insert(("1.1", 1), first)
  before.cases.put("barge", case_after(each("bo ann", "bo ann ann")))
  var correction = Verdict { ..first, occasion: :corrected("hull", "A typo") }
  correction.sheet.results["hull"] = number("8012")
  expect broken_rule_from(before, :developer, db => db.verdicts.put(("1.1", 2), correction)) is none
  correction.left_out = before.retired_cases()
  expect broken_rule_from(before, :developer, db => db.verdicts.put(("1.1", 2), correction))
    == left_out_rule
}

fn second_verdict_breaks(sheet: Sheet, occasion: verdict.Occasion) -> Text? {
  added = Verdict(sheet, [], occasion, stamp_of("ann"))
  broken_rule(:developer, db => db.verdicts.put(("1.0", 2), added))
}

fn loaded_by(user_id: Str) -> Sources {
  var sources: Sources = Map()
  sources["hull"] = Source { written: "8.011D3", file_name: "run.csv", stamp: stamp_of(user_id) }
  sources
}

test "no load is recorded in someone else's name, or at another time" {
  rule = "no load is recorded in someone else's name"
  expect broken_rule(:developer, db => db.sources.put("1.1", loaded_by("bo"))) == rule

  var before = sample_state(), changed = loaded_by("bo")
  before.sources.put("1.1", changed)
  changed["tank"] = loaded_by("ann")["hull"]
  expect broken_rule_from(before, :developer, db => db.sources.put("1.1", changed)) is none
  match each(1, 2, 3, 4) {
    1 => changed["hull"].written = "8011"
    2 => changed["hull"].file_name = none
    3 => changed["tank"] = loaded_by("bo")["hull"]
    else => changed["tank"].stamp.at -= 1h
  }

  expect broken_rule_from(before, :developer, db => db.sources.put("1.1", changed)) == rule
}

test "a verdict's sources never change" {
  rule = "a verdict's sources never change"
  expect broken_rule(:developer, db => db.sources.put("1.0", loaded_by("ann"))) == rule

  var before = sample_state()
  before.sources.put("1.0", loaded_by("bo"))
  expect broken_rule_from(before, :developer, db => db.sources.put("1.0", loaded_by("ann"))) == rule
  expect broken_rule_from(before, :developer, db => db.sources.remove("1.0")) == rule
}

test "a result that changes loses the source that it had" {
  rule = "a result that changes loses the source that it had"
  var before = sample_state()
  before.sources.put("1.1", loaded_by("bo"))
  retyped = release_of("1.1", "8000")
  expect broken_rule_from(before, :developer, db => db.releases.put("1.1", retyped)) == rule
  expect broken_rule_from(before, :developer, db => db.releases.remove("1.1")) == rule
  for sources in [Map(), loaded_by("ann")] {
    broken = broken_rule_from(before, :developer, db => {
      db.releases.put("1.1", retyped)
      db.sources.put("1.1", sources)
    })

    expect broken is none
  }
}
