// These tests break each rule in rules.stet on purpose. The mutations never do, so nothing else
// would notice if a rule were weakened or removed.
import ./reference_case { Details }

fn sample_case() -> Case { Case { details: Details { name: "Displacement" } } }

fn sample_state() -> State {
  var sample = State {}
  sample.cases.insert("hull", sample_case())
  sample
}

// Returns the name of the rule that stops Ann from making this edit, if one does.
fn broken_rule(role: Role, make_edit: fn(edit State)) -> Text? {
  before = sample_state()
  var after = copy before, tx = saved_state.fake_tx("ann", Moment.epoch(), role.rank())
  make_edit(edit after)
  saved_state.run_rules(before, after, edit tx)
  tx.broken_rule.map(broken => "{broken.text()}")
}

test "only an admin can set someone else's name" {
  expect broken_rule(:waiting, db => db.names.put("ann", "Ann")) is none
  expect broken_rule(:admin, db => db.names.put("bo", "Bo")) is none
  expect broken_rule(:architect, db => db.names.put("bo", "Bo"))
    == "only an admin can set someone else's name"
}

test "only an architect can change a case or its answer" {
  expect broken_rule(:architect, db => db.cases.put("tank", sample_case())) is none
  expect broken_rule(
    each(:waiting, :reader, :developer, :admin),
    db => db.cases.put("tank", sample_case()),
  ) == "only an architect can change a case or its answer"
}
