// These tests break each rule in rules.stet on purpose. The mutations never do, so nothing else
// would notice if a rule were weakened or removed.
import ../share/target { target }
import ./reference_case { Answer, Details }
import ./stamp { Stamp }

fn stamp_of(user_id: Str) -> Stamp { Stamp { user_id, at: Moment.epoch() } }

fn answer_of(value: Str, user_id: Str = "ann") -> Answer {
  Answer { target: target(value, "10"), basis: "By hand", stamp: stamp_of(user_id) }
}

fn case_with(answers: List<Answer>) -> Case {
  Case { details: Details { name: "Displacement" }, answers }
}

fn sample_case() -> Case { case_with([answer_of("8000")]) }

fn sample_state() -> State {
  var sample = State {}
  sample.cases.insert("hull", sample_case())
  sample
}

// Returns the name of the rule that stops Ann from making this edit, if one does.
fn broken_rule(role: Role, make_edit: fn(edit State)) -> Text? {
  before = sample_state()
  var after = copy before, tx = saved_state.fake_tx("ann", Moment.epoch(), role.rank())
  make_edit(edit after)
  saved_state.run_rules(before, after, edit tx)
  tx.broken_rule.map(broken => "{broken.text()}")
}

test "only an admin can set someone else's name" {
  expect broken_rule(:waiting, db => db.names.put("ann", "Ann")) is none
  expect broken_rule(:admin, db => db.names.put("bo", "Bo")) is none
  expect broken_rule(:architect, db => db.names.put("bo", "Bo"))
    == "only an admin can set someone else's name"
}

test "only an architect can change a case or its answer" {
  expect broken_rule(:architect, db => db.cases.put("tank", sample_case())) is none
  expect broken_rule(
    each(:waiting, :reader, :developer, :admin),
    db => db.cases.put("tank", sample_case()),
  ) == "only an architect can change a case or its answer"
}

test "no checked answer is ever lost, or set in someone else's name" {
  rule = "no checked answer is ever lost, or set in someone else's name"
  (first, second) = (answer_of("8000"), answer_of("8100"))
  expect broken_rule(:architect, db => db.cases.put("hull", case_with([first, second]))) is none
  expect broken_rule(:architect, db => db.cases.remove("hull")) == rule

  forged = answer_of("8100", user_id: "bo")
  for changed in [case_with([second]), case_with([second, first]), case_with([first, forged])] {
    expect broken_rule(:architect, db => db.cases.put("hull", changed)) == rule
  }
}
