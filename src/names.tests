import calls { Edit }
import server/saved_state
import server/scenarios
import ../share/target { target }
import ./cases
import ./helpers/requests { adding_case, log_release, open_release }
import ./helpers/yards { Yard, small_yard }
import ./main { play }
import ./reference_case { Answer, Case, Details }
import ./release { Label, Release }
import ./releases
import ./roles { Role }
import ./stamp { Stamp }
import ./state { empty_log }

with scenarios

// What may come along unseen when a name is typed, or pasted from a document.
table Gap        | text: Str {
  space          | " "
  two_spaces     | "  "
  tab            | "\t"
  line_break     | "\r\n"
  no_break_space | "\u{a0}"
}

table Invisible    | text: Str {
  nothing_at_all   | ""
  zero_width_space | "\u{200b}"
  soft_hyphen      | "\u{ad}"
  direction_mark   | "\u{200e}"
}

type Way = add_case | rename_case | start_release | rename_release

fn Way.ask_for(self, yard: Yard, name: Str) {
  Yard { ann, dev, hull } = yard
  match self {
    :add_case => _ = ann.send(adding_case(name, "1", "1"))
    :rename_case => {
      details = Details { name: "Hull", unit: "t" }
      _ = ann.send(Server.cases.describe(hull, Edit.of(details, Details { ..details, name })))
    }
    :start_release => _ = open_release(dev, name, [])
    :rename_release => {
      renaming = Edit.of(Label { name: "Next" }, Label { name })
      _ = dev.send(Server.releases.relabel(open_release(dev, "Next", []), renaming))
    }
  }
}

test "a name is refused exactly when it reads the same as one that's taken" (
  way: Way,
  gap: Gap,
  invisible: [Invisible; 3],
  is_same: Bool,
) {
  set_time_limit(2m)
  play(() => {
    yard = small_yard()
    _ = yard.ann.send(adding_case("Mk II", "1", "1"))
    _ = log_release(yard.dev, "Mk II", [])
    [first, middle, last] = invisible.map(it => it.text) else panic("there are three")
    name: Text = "{first}mk{gap.text}I{middle}{if is_same { "I" } else { " I" }}{last}"
    if is_same {
      expect way.ask_for(yard, name) fails e and e.field == "name"
    } else {
      way.ask_for(yard, name)
    }
  })
}

test "look-alikes that are already in a log can still be edited" {
  var db = empty_log()
  var architect = saved_state.fake_tx("ann", Moment.epoch(), Role.architect.rank())
  var developer = saved_state.fake_tx("dev", Moment.epoch(), Role.developer.rank())
  answer = Answer { target: target("1", "1"), basis: "By hand", stamp: Stamp(architect) }
  (first, second) = (architect.new_id(), architect.new_id())
  for (id, name) in [(first[..], "Mk II"), (second[..], "Mk  II")] {
    db.add_case(id, Case { details: Details { name }, answers: [answer] })
    db.add_release(id, Release { label: Label { name }, started: Stamp(developer) })
  }

  describing = Edit.of(Details { name: "Mk II" }, Details { name: "Mk II", area: "Hulls" })
  expect cases.describe(edit db, edit architect, first, describing).area == "Hulls"
  noting = Edit.of(Label { name: "Mk II" }, Label { name: "Mk II", notes: "A mesh" })
  expect releases.relabel(edit db, edit developer, first, noting).notes == "A mesh"
}
