// Verdicts after the first. releases.tests has the first.
import calls { Edit, ExportCall }
import tasks
import server/scenarios { TestClient }
import ../share/target { target }
import ./cases
import ./helpers/requests {
  adding_case, case_named, correcting, judging_again_as_shown, judging_as_shown, log_release,
  open_release, restoring, revise, sheet_of, shown, verdicts_on,
}
import ./helpers/yards { Yard, small_yard }
import ./main { play }
import ./people { invited }
import ./reference_case { Details }

with scenarios

// The sheet of a release once the hull's answer has been revised to 8100.
fn with_revised_hull(take sheet: Sheet) -> Seen<Retrial> {
  sheet.standards[0].answer_number = 2
  sheet.standards[0].target = target("8100", "10")
  Seen.of(Retrial { sheet, left_out_count: 0 })
}

test "a correction is judged against the answers of the day, and not today's" {
  play(() => {
    Yard { ann, dev, hull } = small_yard()
    tank = case_named(dev, "Tank")
    id = log_release(dev, "1.0", [(hull, "80000"), (tank, "300")])
    revise(ann, hull, "9000", "10")
    trim = ann.send(adding_case("Trim", "1", "0.1"))
    dev.send(correcting(id, 1, hull, "9000"))
    expect shown(dev, id).passed == false
    dev.send(correcting(id, 2, hull, "8000"))
    expect shown(dev, id).passed == true
    expect dev.send(correcting(id, 3, trim, "1")) fails e and e.message.contains("wasn't judged on")
  })
}

test "a correction is refused if it changes nothing, comes late, or isn't a developer's" {
  play(() => {
    Yard { ann, dev, hull } = small_yard()
    tank = case_named(dev, "Tank")
    id = log_release(dev, "1.0", [(hull, "8000")])
    expect dev.send(correcting(id, 1, hull, "8000.0")) fails e and e.field == "value"
    expect ann.send(correcting(id, 1, tank, "300")) fails e and e.kind is :forbidden
    dev.send(correcting(id, 1, tank, "300"))
    expect dev.send(correcting(id, 1, tank, "350")) fails e and e.message.contains("a new verdict")
    open = open_release(dev, "1.1", [])
    expect dev.send(correcting(open, 0, tank, "300")) fails e and e.message.contains("judged yet")
  })
}

test "the newest release can be judged again, once, after an answer has changed" {
  play(() => {
    Yard { ann, dev, hull } = small_yard()
    tank = case_named(dev, "Tank")
    id = log_release(dev, "1.0", [(hull, "8100"), (tank, "300")])
    judging_again = Server.judging.judge_again(id, with_revised_hull(sheet_of(dev, id)))
    expect dev.send(judging_again) fails e and e.message.contains("already been judged")
    revise(ann, hull, "8100", "10")
    expect shown(dev, id).passed == false
    expect ann.send(judging_again) fails e and e.kind is :forbidden
    dev.send(judging_again)
    expect shown(dev, id).passed == true
    expect dev.send(judging_again) fails e and e.message.contains("already been judged")
  })
}

test "an older release can't be judged again, and nor can any on answers that weren't seen" {
  play(() => {
    Yard { ann, dev, hull } = small_yard()
    tank = case_named(dev, "Tank")
    ids = ["1.0", "1.1"].map(name => log_release(dev, name, [(hull, "8100"), (tank, "300")]))
    seen = with_revised_hull(sheet_of(dev, ids[0]))
    revise(ann, hull, "8100", "10")
    expect dev.send(Server.judging.judge_again(ids[0], seen)) fails e
      and e.message.contains("A newer release")
    revise(ann, hull, "8200", "10")
    expect dev.send(Server.judging.judge_again(ids[1], seen)) fails e
      and e.message.contains("has just changed")
  })
}

test "a release isn't judged again if it would leave out more cases than the developer was told" {
  play(() => {
    Yard { ann, dev, hull } = small_yard()
    tank = case_named(dev, "Tank")
    id = log_release(dev, "1.0", [(hull, "8100"), (tank, "300")])
    ann.send(Server.cases.retire(hull, "Sold"))
    judging_late = judging_again_as_shown(dev, id)
    ann.send(Server.cases.retire(ann.send(adding_case("Trim", "1", "0.1")), "A mistake"))
    expect dev.send(judging_late) fails e and e.message.contains("has just changed")
  })
}

test "renaming a case is no reason to judge again, and nor is retiring every case" {
  play(() => {
    Yard { ann, dev, hull } = small_yard()
    tank = case_named(dev, "Tank")
    id = log_release(dev, "1.0", [(hull, "8100"), (tank, "300")])
    renaming = Edit.of(Details { name: "Hull", unit: "t" }, Details { name: "Ship", unit: "t" })
    _ = ann.send(Server.cases.describe(hull, renaming))
    expect not shown(dev, id).may_be_judged_again

    for case_id in [hull, tank] { ann.send(Server.cases.retire(case_id, "Scrapped")) }
    expect not shown(dev, id).may_be_judged_again
    expect dev.send(judging_again_as_shown(dev, id)) fails e
      and e.message.contains("no reference cases")
  })
}

// It's "saved", or else the refusal's code.
fn outcome_of<T: Owned>(client: TestClient, call: ExportCall<T>) -> Text {
  reply = client.post_call(call)
  if reply.status() == 200 { "saved" } else { reply.text_at("code") }
}

test "of two corrections that are sent at once, one is saved and the other is told" {
  play(() => {
    Yard { dev, hull, .. } = small_yard()
    tank = case_named(dev, "Tank")
    (id, (bo, _)) = (log_release(dev, "1.0", []), invited("bo", :developer))
    sent = [(dev, hull, "8000"), (bo, tank, "300")]
    outcomes = simulate(only: [], () => {
      tasks.map_index(2, i => outcome_of(sent[i].0, correcting(id, 1, sent[i].1, sent[i].2)))
    })

    expect outcomes.sorted() == ["changed_elsewhere", "saved"]
    winner = if outcomes[0] == "saved" { hull } else { tank }
    expect verdicts_on(dev, id).map(it => it.sheet.results.keys()) == [[], [winner]]
  })
}

test "a verdict that races with a new answer is given on the old one, or not at all" {
  play(() => {
    Yard { ann, dev, hull } = small_yard()
    tank = case_named(dev, "Tank")
    id = open_release(dev, "1.0", [(hull, "8000"), (tank, "300")])
    (seen, judging) = (sheet_of(dev, id), judging_as_shown(dev, id))
    revision = Edit.of(target("8000", "10"), target("9000", "10"))
    outcomes = simulate(only: [], () => {
      tasks.map_index(2, i => if i == 0 {
        outcome_of(dev, judging)
      } else {
        outcome_of(ann, Server.cases.revise_answer(hull, revision, "Added the keel"))
      })
    })

    verdicts = verdicts_on(dev, id).map(it => (it.passed, it.sheet))
    expect (outcomes == ["saved", "saved"] and verdicts == [(true, seen)])
      or (outcomes == ["changed_elsewhere", "saved"] and verdicts.is_empty())
  })
}

test "a verdict that races with a return names the case as left out, or isn't given" {
  play(() => {
    Yard { ann, dev, hull } = small_yard()
    tank = case_named(dev, "Tank")
    ann.send(Server.cases.retire(hull, "Sold"))
    id = open_release(dev, "1.0", [(tank, "300")])
    sent = [(dev, judging_as_shown(dev, id)), (ann, restoring(ann, hull))]
    outcomes = simulate(only: [], () => tasks.map_index(2, i => outcome_of(sent[i].0, sent[i].1)))
    left_out = verdicts_on(dev, id).map(verdict => verdict.left_out.map(it => it.name))
    expect (outcomes == ["saved", "saved"] and left_out == [["Hull"]])
      or (outcomes == ["changed_elsewhere", "saved"] and left_out.is_empty())
  })
}
