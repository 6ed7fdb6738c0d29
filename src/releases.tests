import tasks
import server/scenarios { kill, start }
import ../share/number { number }
import ./cases
import ./helpers/requests {
  adding_case, case_named, discarding_as_shown, entering, judging_as_shown, log_release,
  open_release, revise, sheet_of, shown,
}
import ./helpers/yards { Yard, small_yard }
import ./main { play }
import ./people { invited }
import ./reference_case { Details }

with scenarios

test "small steps pass until they add up to more than the tolerance" {
  play(() => {
    Yard { dev, hull, .. } = small_yard()
    tank = case_named(dev, "Tank")
    verdicts = ["8000", "8005", "8010", "8010.001"].map(value => {
      shown(dev, log_release(dev, value, [(hull, value), (tank, "300")])).passed
    })

    expect verdicts == [true, true, true, false]
  })
}

test "a release with a result missing fails" {
  play(() => {
    Yard { dev, hull, .. } = small_yard()
    expect shown(dev, log_release(dev, "1.0", [(hull, "8000")])).passed == false
  })
}

test "a verdict keeps its answers, through a revision, a new case and a restart" {
  play(() => {
    Yard { ann, dev, hull } = small_yard()
    tank = case_named(dev, "Tank")
    id = log_release(dev, "1.0", [(hull, "8000"), (tank, "300")])
    as_judged = sheet_of(dev, id)
    revise(ann, hull, "9000", "1")
    _ = ann.send(adding_case("Trim", "1", "0.1"))
    ann.send(Server.cases.retire(tank, "Scrapped"))
    kill()
    start([])
    expect shown(dev, id).passed == true and sheet_of(dev, id) == as_judged
    expect shown(dev, log_release(dev, "1.1", [(hull, "8000")])).passed == false
  })
}

test "no verdict is given on answers or results that the developer hasn't seen" {
  play(() => {
    Yard { ann, dev, hull } = small_yard()
    tank = case_named(dev, "Tank")
    id = open_release(dev, "1.0", [(hull, "8000")])
    (judging_late, discarding_late) = (judging_as_shown(dev, id), discarding_as_shown(dev, id))
    match each(1, 2, 3) {
      1 => revise(ann, hull, "9000", "10")
      2 => _ = ann.send(adding_case("Trim", "1", "0.1"))
      else => dev.send(entering(id, tank, "300"))
    }

    expect dev.send(judging_late) fails e and e.message.contains("has just changed")
    expect dev.send(discarding_late) fails e and e.code == "changed_elsewhere"
  })
}

// What someone else may do while a developer is being asked whether they're sure.
type Meanwhile =
  | nothing_at_all
  | rename_release
  | write_notes
  | enter_result
  | clear_result
  | add_case
  | rename_case
  | describe_case
  | revise_answer
  | retire_case
  | add_and_retire_case

fn Meanwhile.happen(self, yard: Yard, id: Str) {
  Yard { ann, dev, hull } = yard
  tank = case_named(dev, "Tank")
  (label, details) = (shown(dev, id).label, Details { name: "Hull", unit: "t" })
  match self {
    :nothing_at_all => {}
    :rename_release =>
      _ = dev.send(Server.releases.relabel(id, Edit.of(label, Label { ..label, name: "2.0" })))
    :write_notes =>
      _ = dev.send(Server.releases.relabel(id, Edit.of(label, Label { ..label, notes: "A mesh" })))
    :enter_result => dev.send(entering(id, tank, "300"))
    :clear_result => {
      cleared = Entry { case_id: hull, was: number("8000"), now: none }
      dev.send(Server.releases.enter_results(id, [cleared]))
    }
    :add_case => _ = ann.send(adding_case("Trim", "1", "0.1"))
    :rename_case => {
      renamed = Details { ..details, name: "Ship" }
      _ = ann.send(Server.cases.describe(hull, Edit.of(details, renamed)))
    }
    :describe_case => {
      described = Details { ..details, description: "At design draft" }
      _ = ann.send(Server.cases.describe(hull, Edit.of(details, described)))
    }
    :revise_answer => revise(ann, hull, "9000", "10")
    :retire_case => ann.send(Server.cases.retire(tank, "Scrapped"))
    :add_and_retire_case =>
      ann.send(Server.cases.retire(ann.send(adding_case("Trim", "1", "0.1")), "A mistake"))
  }
}

test "a release is judged or discarded exactly when it's still as its screen showed it" {
  set_time_limit(2m)
  play(() => {
    yard = small_yard()
    id = open_release(yard.dev, "1.0", [(yard.hull, "8000")])
    deciding = each(judging_as_shown(yard.dev, id), discarding_as_shown(yard.dev, id))
    before = shown(yard.dev, id)
    Meanwhile.all[each(0..Meanwhile.all.size)].happen(yard, id)
    if shown(yard.dev, id) == before {
      yard.dev.send(deciding)
    } else {
      expect yard.dev.send(deciding) fails e and e.code == "changed_elsewhere"
    }
  })
}

test "a judged release can't be filled in, judged afresh, renamed or discarded" {
  play(() => {
    Yard { dev, hull, .. } = small_yard()
    tank = case_named(dev, "Tank")
    id = log_release(dev, "1.0", [(hull, "8000")])
    discarding = discarding_as_shown(dev, id)
    for call in [entering(id, tank, "300"), judging_as_shown(dev, id), discarding] {
      expect dev.send(call) fails e and e.message.contains("already been judged")
    }

    label = Label { name: "1.0" }
    expect dev.send(Server.releases.relabel(id, Edit.of(label, Label { name: "2.0" }))) fails e
      and e.message.contains("keeps its name")
    _ = dev.send(Server.releases.relabel(id, Edit.of(label, Label { ..label, notes: "New mesh" })))
  })
}

test "one release is open at a time, and each has a name of its own" {
  play(() => {
    dev = small_yard().dev
    _ = log_release(dev, "1.0 RC", [])
    expect open_release(dev, "1.0 rc", []) fails e and e.message == "1.0 RC is already in the log."
    id = open_release(dev, "1.1", [])
    expect open_release(dev, "1.2", []) fails e and e.message.starts_with("1.1 is still open.")
    judging_late = judging_as_shown(dev, id)
    dev.send(discarding_as_shown(dev, id))
    _ = open_release(dev, "1.1", [])
    expect dev.send(judging_late) fails e and e.kind is :not_found
  })
}

test "a release can't be renamed to another's name" {
  play(() => {
    dev = small_yard().dev
    _ = log_release(dev, "1.0 RC", [])
    renaming = Edit.of(Label { name: "1.1" }, Label { name: "1.0 rc" })
    expect dev.send(Server.releases.relabel(open_release(dev, "1.1", []), renaming)) fails e
      and e.message == "1.0 RC is already in the log."
  })
}

test "a result is saved only over what was seen, or over the same value" {
  play(() => {
    Yard { dev, hull, .. } = small_yard()
    tank = case_named(dev, "Tank")
    id = open_release(dev, "1.0", [(hull, "8001")])
    dev.send(entering(id, hull, "8001"))

    // Someone else has cleared the tank's result, so neither of these is saved.
    entries = [
      Entry { case_id: hull, was: number("8001"), now: number("8002") },
      Entry { case_id: tank, was: number("300"), now: number("301") },
    ]

    expect dev.send(Server.releases.enter_results(id, entries)) fails e
      and e.message.contains("“Tank” has just been changed by someone else")
    expect sheet_of(dev, id).results.values() == [number("8001")]
  })
}

test "a release isn't judged while there are no cases, and a retired case takes no result" {
  play(() => {
    Yard { ann, dev, hull } = small_yard()
    tank = case_named(dev, "Tank")
    for id in [hull, tank] { ann.send(Server.cases.retire(id, "Scrapped")) }
    id = open_release(dev, "1.0", [])
    expect dev.send(entering(id, hull, "8000")) fails e and e.message.contains("has been retired")
    expect dev.send(judging_as_shown(dev, id)) fails e and e.message.contains("no reference cases")
  })
}

test "only a developer can log a release" {
  play(() => {
    Yard { dev, hull, .. } = small_yard()
    id = open_release(dev, "1.0", [])
    (other, _) = invited("bo", each(:reader, :architect, :admin))
    for call in [entering(id, hull, "8000"), judging_as_shown(other, id)] {
      expect other.send(call) fails e and e.kind is :forbidden
    }
  })
}

test "of developers who type at once, each case takes one result and none is lost" {
  play(() => {
    simulate(only: [], () => {
      Yard { dev, hull, .. } = small_yard()
      tank = case_named(dev, "Tank")
      (id, (bo, _)) = (open_release(dev, "1.0", []), invited("bo", :developer))
      sent = [(dev, hull, "8001"), (bo, hull, "8002"), (bo, tank, "301")]
      saved = tasks.map_index(sent.size, i => {
        sent[i].0.post_call(entering(id, sent[i].1, sent[i].2)).status() == 200
      })

      results = sheet_of(dev, id).results
      expect saved[0] != saved[1] and saved[2]
      expect results.get(hull) == number(if saved[0] { "8001" } else { "8002" })
      expect results.get(tank) == number("301")
    })
  })
}

test "a verdict is recorded once, even if the server crashes or its disk fails" {
  play(() => {
    Yard { dev, hull, .. } = small_yard()
    tank = case_named(dev, "Tank")
    id = open_release(dev, "1.0", [(hull, "8000"), (tank, "300")])
    (same_call, call) = (dev.with_header("idempotency-key", "verdict"), judging_as_shown(dev, id))
    _ = simulate(() => same_call.post_call(call))
    same_call.send(call)
    expect shown(dev, id).passed == true
  })
}

test "a case's unit can be put right until a release has used it" {
  play(() => {
    Yard { ann, dev, hull } = small_yard()
    (tonnes, kilograms) =
      (Details { name: "Hull", unit: "t" }, Details { name: "Hull", unit: "kg" })
    _ = ann.send(Server.cases.describe(hull, Edit.of(tonnes, kilograms)))
    _ = if each(true, false) {
      open_release(dev, "1.0", [(hull, "8000")])
    } else {
      log_release(dev, "1.0", [])
    }

    expect ann.send(Server.cases.describe(hull, Edit.of(kilograms, tonnes))) fails e
      and e.field == "unit"
  })
}
