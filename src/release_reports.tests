// The screens about releases, read back against figures that were worked out by hand.
import calls { Edit }
import test_tabs { css }
import server/scenarios { becomes_true, wait }
import ./cases
import ./helpers/requests {
  adding_case, case_named, correcting, judging_again_as_shown, log_release, open_release,
  release_named, restoring, revise, saved_results, shown,
}
import ./helpers/screens { enter, result_cell, retirements_on, rows_of, verdict_at }
import ./helpers/yards { Yard, drifting_yard, hull_yard, small_yard, yard_in_second_release }
import ./main { play }
import ./people { invited }
import ./reference_case { Details }
import ./release { Label }
import ./releases

with scenarios, test_tabs

test "the table of releases has each one's standing verdict, newest first" {
  play(() => {
    Yard { ann, dev, .. } = drifting_yard()
    tank = case_named(dev, "Tank")
    dev.send(correcting(dev.send(Server.release_reports.list())[3].id, 1, tank, "303"))
    tab = ann.open_tab("/releases")
    expect rows_of(tab).map(row => row.replace(" |  | dev, Mar 1, 2027", "")) == [
      "1.4 | Open | 1 within tolerance, 1 missing",
      "1.3 | Failed | 1 within tolerance, 1 outside",
      "1.2 | Passed | 2 within tolerance",
      "1.1 | Passed Verdict 2 | 2 within tolerance",
      "1.0 | Passed | 2 within tolerance",
    ]
    expect not tab.is_visible("Continue 1.4")
      and dev.open_tab("/releases").is_visible("Continue 1.4")
  })
}

test "a developer starts a release, but not under a name that's taken" {
  play(() => {
    dev = small_yard().dev
    _ = log_release(dev, "1.0", [])
    tab = dev.open_tab("/releases")
    tab.click("Log a release")
    tab.type("Version", "1.0")
    tab.type("What changed", "A finer mesh")
    tab.click("Enter results")
    expect tab.texts(css(".field-error")) == ["1.0 is already in the log."]
    tab.type("Version", "1.1")
    tab.click("Enter results")
    tab.visit("/releases")
    expect rows_of(tab)[0] == "1.1 | Open | 2 missing | A finer mesh | dev, Mar 1, 2027"
  })
}

test "a pass isn't recorded if the answer changed while the question was open" {
  play(() => {
    Yard { ann, dev, hull } = small_yard()
    tank = case_named(dev, "Tank")
    id = open_release(dev, "1.0", [(hull, "8000"), (tank, "300")])
    tab = dev.open_tab("/releases/{id}")
    tab.click("Record verdict")
    revise(ann, hull, "9000", "10")
    wait(15s)
    tab.click("Record a pass")
    expect tab.has_text(css("body"), "has just changed") and shown(dev, id).passed is none
    expect tab.is_visible("This would fail. 1 within tolerance, 1 outside.")
  })
}

test "a pass isn't recorded if the release was renamed while the question was open" {
  play(() => {
    Yard { dev, hull, .. } = small_yard()
    tank = case_named(dev, "Tank")
    id = open_release(dev, "1.0", [(hull, "8000"), (tank, "300")])
    tab = dev.open_tab("/releases/{id}")
    tab.click("Record verdict")
    renaming = Edit.of(Label { name: "1.0" }, Label { name: "2.0" })
    _ = invited("bo", :developer).0.send(Server.releases.relabel(id, renaming))
    wait(15s)
    expect tab.is_visible("Record that 1.0 passes?")
    tab.click("Record a pass")
    expect shown(dev, id).passed is none and tab.has_text(css("body"), "has just changed")
  })
}

test "a developer renames an open release and discards it, while an architect can only watch" {
  play(() => {
    Yard { ann, dev, .. } = small_yard()
    address = "/releases/{open_release(dev, "1.0", [])}"
    (tab, watcher) = (dev.open_tab(address), ann.open_tab(address))
    watcher.double_click(result_cell(1))
    expect watcher.count(css("main input, main button")) == 0

    tab.click("Edit")
    tab.type("Version", "2.0")
    tab.click("Save")
    tab.click("Discard")
    expect tab.is_visible("Discard 2.0?")
    tab.click("Discard release")
    expect tab.address() == "/releases" and tab.is_visible("No developer has logged a release yet.")
    expect becomes_true(15s, () => watcher.has_text(css("h1"), "It may have been discarded."))
  })
}

test "the question before discarding counts the results, and canceling it keeps them" {
  play(() => {
    dev = yard_in_second_release().dev
    id = release_named(dev, "1.1")
    tab = dev.open_tab("/releases/{id}")
    enter(tab, 1, "8002")
    enter(tab, 2, "301")
    expect tab.attribute(css("td span", text: "8001"), "data-tip") == "In release 1.0"

    tab.click("Discard")
    expect tab.texts(css("dialog h2, dialog p"))
      == ["Discard 1.1?", "It has 2 results, which will be lost."]
    tab.click("Cancel")
    expect tab.texts(css("td.result-cell")) == ["8002", "301"]
    expect saved_results(dev, id) == ["8002", "301"]
  })
}

test "a verdict shows the answers that it was judged against, beside any that have changed" {
  play(() => {
    Yard { ann, hull, .. } = drifting_yard()
    revise(ann, hull, "8100", "1")
    _ = ann.send(adding_case("Trim", "1", "0.1"))
    tab = ann.open_tab("/releases")
    tab.click("1.2")
    expect tab.is_visible("Passed. 2 within tolerance. Recorded by dev, Mar 1, 2027.")
    expect rows_of(tab) == [
      "Hull | 8008 | Typed | 8005 | +3 | 8000 ± 10 t now 8100 ± 1 t | +8 | 80%",
      "Tank | 300 | Typed | 330 | -30 | 300 m³ ± 1% | 0 | 0%",
    ]
    expect tab.count(css("main button")) == 0
  })
}

test "a verdict lists the cases that failed it first" {
  play(() => {
    Yard { ann, dev, hull } = small_yard()
    tank = case_named(dev, "Tank")
    _ = ann.send(adding_case("Trim", "1", "0.1"))
    tab = ann.open_tab("/releases/{log_release(dev, "1.0", [(hull, "8000"), (tank, "400")])}")
    expect tab.texts(css("tbody a")) == ["Tank", "Trim", "Hull"]
    expect tab.has_text(css(".alert"), "Failed. 1 within tolerance, 1 outside, 1 missing.")
  })
}

test "a developer corrects a typo, and the first verdict can still be read" {
  play(() => {
    Yard { dev, hull, .. } = small_yard()
    tank = case_named(dev, "Tank")
    tab = dev.open_tab("/releases/{log_release(dev, "1.0", [(hull, "80010"), (tank, "300")])}")
    tab.click("Correct Hull")
    tab.type("What this release calculated", "8001")
    tab.type("What went wrong", "An extra zero")
    tab.click("Record correction")
    expect tab.texts(css(".verdicts .prose"))
      == ["Corrected Hull from 80010 to 8001: An extra zero", "First verdict"]
    expect tab.texts(css(".verdicts .badge")) == ["Passed", "Failed"]
    expect tab.texts(css("td.result-cell")) == ["8001", "300"]

    tab.click("Show verdict 1")
    expect tab.texts(css("td.result-cell")) == ["80010", "300"]
    expect tab.has_text(css(".alert"), "Failed.") and not tab.is_visible("Correct Hull")
  })
}

test "each correction is listed with its own change, and an unknown verdict shows the last" {
  play(() => {
    Yard { dev, hull, .. } = small_yard()
    tank = case_named(dev, "Tank")
    id = log_release(dev, "1.0", [(hull, "8000")])
    dev.send(correcting(id, 1, tank, "310"))
    dev.send(correcting(id, 2, tank, "301"))
    tab = dev.open_tab("/releases/{id}?verdict={each(0, 3, 4)}")
    expect tab.texts(css("td.result-cell")) == ["8000", "301"] and tab.is_visible("Correct Tank")
    expect tab.texts(css(".verdicts .prose")) == [
      "Corrected Tank from 310 to 301: A typo",
      "Corrected Tank from no result to 310: A typo",
      "First verdict",
    ]
  })
}

test "a developer sees their correction, even after looking back through the verdicts" {
  play(() => {
    Yard { dev, hull, .. } = small_yard()
    tank = case_named(dev, "Tank")
    id = log_release(dev, "1.0", [(hull, "80010")])
    dev.send(correcting(id, 1, tank, "300"))
    tab = dev.open_tab("/releases/{id}")
    for link in ["Show verdict 1", "Show verdict 2"] { tab.click(link) }
    tab.click("Correct Hull")
    tab.type("What this release calculated", "8001")
    tab.type("What went wrong", "An extra zero")
    tab.click("Record correction")
    expect tab.texts(css("td.result-cell")) == ["8001", "300"]
    expect tab.has_text(css(".alert"), "Passed.")
  })
}

test "by whichever way someone reaches the verdict that stands, their screen follows the next" {
  play(() => {
    Yard { ann, dev, hull } = small_yard()
    tank = case_named(dev, "Tank")
    id = log_release(dev, "1.0", [(hull, "8100")])
    dev.send(correcting(id, 1, tank, "300"))
    tab = ann.open_tab("/releases/{id}?verdict=1")
    tab.click(css(each(".verdicts a", ".alert a")))
    expect tab.has_text(css(".alert"), "Failed. 1 within tolerance, 1 outside.")
    if each(true, false) {
      dev.send(correcting(id, 2, hull, "8000"))
    } else {
      revise(ann, hull, "8100", "10")
      dev.send(judging_again_as_shown(dev, id))
    }

    expect becomes_true(15s, () => tab.has_text(css(".alert"), "Passed. 2 within tolerance."))
  })
}

test "a correction that was canceled doesn't turn up in another case's" {
  play(() => {
    Yard { dev, hull, .. } = small_yard()
    tank = case_named(dev, "Tank")
    tab = dev.open_tab("/releases/{log_release(dev, "1.0", [(hull, "8000"), (tank, "300")])}")
    tab.click("Correct Hull")
    tab.type("What this release calculated", "8001")
    tab.click("Cancel")
    tab.click("Correct Tank")
    expect tab.value("What this release calculated") == ""
  })
}

test "a developer has the newest release judged again once its answer is revised" {
  play(() => {
    Yard { ann, dev, hull } = drifting_yard()
    tab = dev.open_tab("/releases")
    tab.click("1.3")
    expect not tab.is_visible("Judge against today's answers")
    revise(ann, hull, "8006", "10")
    expect becomes_true(15s, () => tab.is_visible("Judge against today's answers"))
    tab.click("Judge against today's answers")
    tab.click("Record a pass")
    expect tab.texts(css(".verdicts .badge")) == ["Passed", "Failed"]
    tab.click("Show verdict 1")
    expect rows_of(tab)[0]
      == "Hull | 8011 | Typed | 8008 | +3 | 8000 ± 10 t now 8006 ± 10 t | +11 | 110%"
  })
}

test "the question before a first verdict counts the retired cases, if there are any" {
  play(() => {
    Yard { ann, dev, hull } = small_yard()
    tank = case_named(dev, "Tank")
    tab = dev.open_tab("/releases/{open_release(dev, "1.0", [(hull, "8000")])}")
    tab.click("Record verdict")
    expect tab.is_visible("1 within tolerance, 1 missing. A verdict stays in the log for good.")
    tab.click("Cancel")

    for id in [tank, ann.send(adding_case("Trim", "1", "0.1"))] {
      ann.send(Server.cases.retire(id, "Sold"))
    }

    tab.reload()
    tab.click("Record verdict")
    expect tab.is_visible(
      "1 within tolerance. 2 retired cases left out. A verdict stays in the log for good."
    )
    tab.click("Record a pass")
    expect tab.texts(css(".left-out a")) == ["Tank", "Trim"]
  })
}

test "a verdict names the retired cases that it left out, as they stood when it was given" {
  play(() => {
    (Yard { ann, dev, hull }, (bea, _)) = (hull_yard(), invited("bea", :architect))
    gm = ann.send(adding_case("GM", "1.2", "0.01", unit: "m"))
    _ = log_release(dev, "1.0", [(hull, "8000"), (gm, "1.2")])
    id = log_release(dev, "1.1", [(hull, "8500"), (gm, "1.2")])
    ann.send(Server.cases.retire(hull, "Hull file under review"))
    tab = dev.open_tab("/releases/{id}")
    tab.click("Judge against today's answers")
    question = tab.texts(css("dialog p"))
    tab.click("Record a pass")
    bea.send(restoring(bea, hull))

    passed = "Passed. 1 within tolerance. 1 retired case left out. Recorded by dev, Mar 1, 2027."
    without_hull: List<Text> = [
      passed,
      "Hull",
      "Hull file under review",
      "Retired by ann, Mar 1, 2027",
    ]
    expect verdict_at(dev, "/releases/{id}") == without_hull
    expect verdict_at(dev, "/releases/{id}?verdict=1")
      == ["Failed. 1 within tolerance, 1 outside. Recorded by dev, Mar 1, 2027."]
    expect question
      == ["1 within tolerance. 1 retired case left out. The earlier verdict stays in the log."]
    anns: List<Text> = [
      "Brought back",
      "bea, Mar 1, 2027",
      "Retired",
      "Hull file under review",
      "ann, Mar 1, 2027",
    ]
    expect retirements_on(dev.open_tab("/cases/{hull}")) == anns

    details = Details { name: "Hull", unit: "t" }
    _ = bea.send(Server.cases.describe(hull, Edit.of(details, Details {
      ..details,
      name: "Old hull",
    })))

    bea.send(Server.cases.retire(hull, "Replaced"))
    expect retirements_on(dev.open_tab("/cases/{hull}"))
      == ["Retired", "Replaced", "bea, Mar 1, 2027"] + anns
    dev.send(correcting(id, 2, gm, "1.201"))
    for number in [2, 3] {
      expect verdict_at(dev, "/releases/{id}?verdict={number}") == without_hull
    }

    expect verdict_at(dev, "/releases/{log_release(dev, "1.2", [(gm, "1.2")])}")
      == [passed, "Old hull", "Replaced", "Retired by bea, Mar 1, 2027"]
  })
}
