// Verdicts after the first. releases.tests has the first.
import calls { ExportCall }
import server/scenarios
import ../share/number { number }
import ../share/target { target }
import ./cases { adding_case, revise }
import ./main { play }
import ./releases { Yard, log_release, open_release, sheet_of, shown, small_yard }

with scenarios

pub fn correcting(id: Str, verdict_number: Int, case_id: Str, value: Str) -> ExportCall<()> {
  Server.judging.correct(id, Seen.of(verdict_number), case_id, number(value), "A typo")
}

// The sheet of a release once the hull's answer has been revised to 8100.
fn with_revised_hull(take sheet: Sheet) -> Seen<Sheet> {
  sheet.standards[0].answer_number = 2
  sheet.standards[0].target = target("8100", "10")
  Seen.of(sheet)
}

test "a correction is judged against the answers of the day, and not today's" {
  play(() => {
    Yard { ann, dev, hull, tank } = small_yard()
    id = log_release(dev, "1.0", [(hull, "80000"), (tank, "300")])
    revise(ann, hull, "9000", "10")
    trim = ann.send(adding_case("Trim", "1", "0.1"))
    dev.send(correcting(id, 1, hull, "9000"))
    expect shown(dev, id).passed == false
    dev.send(correcting(id, 2, hull, "8000"))
    expect shown(dev, id).passed == true
    expect dev.send(correcting(id, 3, trim, "1")) fails e and e.message.contains("wasn't judged on")
  })
}

test "a correction is refused if it changes nothing, comes late, or isn't a developer's" {
  play(() => {
    Yard { ann, dev, hull, tank } = small_yard()
    id = log_release(dev, "1.0", [(hull, "8000")])
    expect dev.send(correcting(id, 1, hull, "8000.0")) fails e and e.field == "value"
    expect ann.send(correcting(id, 1, tank, "300")) fails e and e.kind is :forbidden
    dev.send(correcting(id, 1, tank, "300"))
    expect dev.send(correcting(id, 1, tank, "350")) fails e and e.message.contains("a new verdict")
    open = open_release(dev, "1.1", [])
    expect dev.send(correcting(open, 0, tank, "300")) fails e and e.message.contains("judged yet")
  })
}

test "the newest release can be judged again, once, after an answer has changed" {
  play(() => {
    Yard { ann, dev, hull, tank } = small_yard()
    id = log_release(dev, "1.0", [(hull, "8100"), (tank, "300")])
    judging_again = Server.judging.judge_again(id, with_revised_hull(sheet_of(dev, id)))
    expect dev.send(judging_again) fails e and e.message.contains("already been judged")
    revise(ann, hull, "8100", "10")
    expect shown(dev, id).passed == false
    expect ann.send(judging_again) fails e and e.kind is :forbidden
    dev.send(judging_again)
    expect shown(dev, id).passed == true
    expect dev.send(judging_again) fails e and e.message.contains("already been judged")
  })
}

test "an older release can't be judged again, and nor can any on answers that weren't seen" {
  play(() => {
    Yard { ann, dev, hull, tank } = small_yard()
    ids = ["1.0", "1.1"].map(name => log_release(dev, name, [(hull, "8100"), (tank, "300")]))
    seen = with_revised_hull(sheet_of(dev, ids[0]))
    revise(ann, hull, "8100", "10")
    expect dev.send(Server.judging.judge_again(ids[0], seen)) fails e
      and e.message.contains("A newer release")
    revise(ann, hull, "8200", "10")
    expect dev.send(Server.judging.judge_again(ids[1], seen)) fails e
      and e.message.contains("has just changed")
  })
}
