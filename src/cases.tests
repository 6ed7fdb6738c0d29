import tasks
import test_tabs { css }
import server/scenarios { anonymous }
import ../share/target { target }
import ./case_reports
import ./helpers/requests { adding_case, restoring, retirement_lines, revise, set_output_name }
import ./main { play }
import ./people { invited }

with scenarios

test "two cases can't have one name, however it's spelled" {
  play(() => {
    (ann, _) = invited("ann", :architect)
    _ = ann.send(adding_case("Displacement", "8000", "10"))
    expect ann.send(adding_case(" displacement", "1", "1")) fails e
      and e.message == "Another case already has that name."

    id = ann.send(adding_case("Trim", "1", "1"))
    renaming = Edit.of(Details { name: "Trim", unit: "t" }, Details { name: "Displacement" })
    expect ann.send(Server.cases.describe(id, renaming)) fails e and e.field == "name"
  })
}

test "a case can't take a name that only differs from another's in what doesn't show" {
  play(() => {
    (ann, _) = invited("ann", :architect)
    _ = ann.send(adding_case("Trim aft", "1", "1"))
    expect ann.send(adding_case("Trim  aft", "2", "1")) fails e and e.field == "name"
  })
}

test "no name or output name belongs to two cases, even if one is retired" {
  play(() => {
    (ann, _) = invited("ann", :architect)
    [hull, cb, keel] = ["Hull", "Cb", "Keel"].map(name => ann.send(adding_case(name, "1", "1")))
      else panic("there are three")
    set_output_name(ann, hull, "DISP")
    set_output_name(ann, keel, "KL")
    ann.send(Server.cases.retire(keel, "Sold"))
    for taken in ["disp", "hull", "Keel", " k\u{200b}l"] {
      expect set_output_name(ann, cb, taken) fails e and e.field == "output_name"
      expect ann.send(adding_case(taken, "1", "1")) fails e and e.field == "name"
      adding =
        Server.cases.add(Details { name: "Trim", output_name: taken }, target("1", "1"), "By hand")
      expect ann.send(adding) fails e and e.field == "output_name"
      renaming = Edit.of(Details { name: "Cb", unit: "t" }, Details { name: taken, unit: "t" })
      expect ann.send(Server.cases.describe(cb, renaming)) fails e and e.field == "name"
    }

    expect ann.send(adding_case("Disp", "1", "1")) fails e
      and e.message == "That's already the output name of “Hull”."
    set_output_name(ann, cb, "CB")
    set_output_name(ann, hull, "")
    set_output_name(ann, cb, "DISP")
    for id in [hull, cb] { set_output_name(ann, id, " ") }
  })
}

test "an architect gives a case an output name, changes it and removes it" with test_tabs {
  play(() => {
    (ann, _) = invited("ann", :architect)
    _ = ann.send(adding_case("Cb", "0.3", "0.1"))
    tab = ann.open_tab("/cases/{ann.send(adding_case("Hull", "8000", "10"))}")
    tab.click("Edit")
    for (typed, refusal) in [
      ("CB", "Another case already has that name."),
      ("x".repeat(81)[..], "Keep the output name to 80 characters."),
    ] {
      tab.type("Output name", typed)
      tab.click("Save")
      expect tab.texts(css(".field-error")) == [refusal]
    }

    for name in ["DISP", "é".repeat(80)[..]] {
      tab.type("Output name", name)
      tab.click("Save")
      expect tab.texts(css(".output-name")) == ["Output name: {name}"]
      tab.click("Edit")
    }

    tab.type("Output name", "")
    tab.click("Save")
    expect tab.count(css(".output-name, dialog")) == 0
  })
}

test "a new answer goes on top of the old one, with who set it and why" {
  play(() => {
    ((ann, _), (bo, _)) = (invited("ann", :architect), invited("bo", :architect))
    id = ann.send(adding_case("Displacement", "8000", "10"))
    revise(bo, id, "8100", "1%")
    shown = ann.send(Server.case_reports.one(id))
    expect shown.summary.target == target("8100", "1%")
    expect shown.answers.map(it => "{it.number} {it.target.answer} {it.byline.name} {it.basis}")
      == ["2 8100 bo Checked again", "1 8000 ann By hand"]
    expect revise(bo, id, "8100.0", "1%") fails e and e.message.contains("the same as before")
  })
}

test "an answer isn't revised from a screen that's out of date" {
  play(() => {
    (ann, _) = invited("ann", :architect)
    id = ann.send(adding_case("Displacement", "8000", "10"))
    revise(ann, id, "8100", "10")
    late = Edit.of(target("8000", "10"), target("8000", "20"))
    expect ann.send(Server.cases.revise_answer(id, late, "Looser")) fails e
      and e.code == "changed_elsewhere"
  })
}

test "nobody but an architect can touch a case, not even an admin" {
  play(() => {
    (ann, _) = invited("ann", :architect)
    id = ann.send(adding_case("Displacement", "8000", "10"))
    (other, _) = invited("bo", each(:reader, :developer, :admin))
    refusal = "Only a naval architect can change a reference case or its answer."
    expect revise(other, id, "8100", "10") fails e and e.message == refusal
    expect set_output_name(other, id, "DISP") fails e and e.message == refusal
    expect other.send(adding_case("Trim", "1", "1")) fails e and e.message == refusal
    expect other.send(Server.cases.retire(id, "It fails")) fails e and e.message == refusal
    expect anonymous().send(Server.case_reports.one(id)) fails e and e.kind is :signed_out
  })
}

test "retiring a case twice keeps the first reason" {
  play(() => {
    (ann, _) = invited("ann", :architect)
    id = ann.send(adding_case("Displacement", "8000", "10"))
    ann.send(Server.cases.retire(id, "Sold"))
    expect ann.send(Server.cases.retire(id, "Sunk")) fails e and e.message.contains("already been")
    expect ann.send(Server.case_reports.one(id)).retirement?.reason == "Sold"
  })
}

test "a late request to restore a case doesn't undo a newer retirement" {
  play(() => {
    (ann, _) = invited("ann", :architect)
    id = ann.send(adding_case("Displacement", "8000", "10"))
    ann.send(Server.cases.retire(id, "The hull was sold"))
    retired_at =
      ann.send(Server.case_reports.one(id)).retirement?.byline.at else panic("it's retired")
    ann.send(Server.cases.restore(id, Seen.of(retired_at)))
    expect ann.send(Server.case_reports.one(id)).retirement is none

    scenarios.wait(1m)
    ann.send(Server.cases.retire(id, "It really was"))
    expect ann.send(Server.cases.restore(id, Seen.of(retired_at))) fails e
      and e.code == "changed_elsewhere"
  })
}

test "if two architects retire a case or bring it back at once, that's listed once" {
  play(() => {
    ((ann, _), (bea, _)) = (invited("ann", :architect), invited("bea", :architect))
    id = ann.send(adding_case("Displacement", "8000", "10"))
    sent = [(ann, "ann", "Sold"), (bea, "bea", "Sunk")]
    simulate(only: [], () => {
      saved = tasks.map_index(
        2,
        i => sent[i].0.post_call(Server.cases.retire(id, sent[i].2)).status() == 200,
      )
      call = restoring(ann, id)
      _ = tasks.map_index(2, i => sent[i].0.post_call(call).status())

      winner = if saved[0] { "ann retired it: Sold" } else { "bea retired it: Sunk" }
      lines = retirement_lines(ann, id)
      expect saved[0] != saved[1]
      expect lines == ["ann brought it back", winner] or lines == ["bea brought it back", winner]
    })
  })
}
