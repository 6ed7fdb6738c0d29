// The screens about cases, read back against figures that were worked out by hand.
import test_tabs { BrowserTab, css }
import server/scenarios { wait }
import ./cases
import ./helpers/requests { adding_case, case_named, judging_again_as_shown, log_release, revise }
import ./helpers/screens { drawn, retirements_on, rows_of }
import ./helpers/yards { Yard, drifting_yard, hull_yard, small_yard }
import ./main { play }
import ./people { invited }

with scenarios, test_tabs

test "the table of cases has each one's answer, latest result and status" {
  play(() => {
    Yard { ann, dev, .. } = drifting_yard()
    _ = ann.send(adding_case("Trim", "-0.4", "0.01", unit: "m"))
    ann.send(Server.cases.retire(ann.send(adding_case("Barge", "50", "1")), "Sold"))
    tab = dev.open_tab("/cases")
    expect rows_of(tab) == [
      "Hull |  | 8000 ± 10 t | 8011 t | 110% | Out of tolerance",
      "Tank |  | 300 m³ ± 1% | 299.4 m³ | 20% | Steady",
      "Trim |  | -0.4 ± 0.01 m |  |  | No results yet",
      "Barge |  | 50 ± 1 t |  |  | Retired",
    ]
    expect not tab.is_visible("New case")
  })
}

test "an architect defines a case, and is told of their mistakes" {
  play(() => {
    (ann, _) = invited("ann", :architect)
    _ = ann.send(adding_case("Trim", "1", "1"))
    tab = ann.open_tab("/cases")
    tab.click("New case")
    tab.type("Name", "trim")
    tab.type("Unit", "t")
    tab.type("Checked answer", "8,000")
    tab.type("Tolerance", "0.25%")
    tab.type("How it was checked", "By hand")
    tab.click("Add case")
    expect tab.has_text(css(".field-error"), "with no commas")

    tab.type("Checked answer", "8e3")
    expect tab.is_visible("Results from 7980 to 8020 t will pass.")
    tab.click("Add case")
    expect tab.is_visible("Another case already has that name.")

    tab.type("Name", "Displacement")
    tab.click("Add case")
    expect tab.texts(css("h1")) == ["DisplacementNo results yet"]
    tab.visit("/cases")
    expect rows_of(tab)[1] == "Displacement |  | 8000 t ± 0.25% |  |  | No results yet"
  })
}

test "a case's figures set its last step beside its whole drift" {
  play(() => {
    Yard { dev, hull, .. } = drifting_yard()
    tab = dev.open_tab("/cases/{hull}")
    expect tab.texts(css(".stats dd")) == [
      "8000 t",
      "Passes from 7990 to 8010",
      "8011 t",
      "In release 1.3",
      "+3 t",
      "30% of the tolerance",
      "+11 t",
      "110% of the tolerance",
    ]
    for button in ["Edit", "Retire", "Revise answer"] { expect not tab.is_visible(button) }
  })
}

test "an architect revises an answer once, though the reply is lost, and the old one stays listed" {
  play(() => {
    Yard { ann, hull, .. } = drifting_yard()
    tab = ann.open_tab("/cases/{hull}")
    tab.click("Revise answer")
    tab.type("Checked answer", "8006")
    tab.type("Why it changed, and how it was checked", "Added the rudder")
    tab.set_network(:lost_reply(1))
    tab.click("Save answer")
    wait(45s)
    expect tab.texts(css(".answers strong")) == ["8006 ± 10 t", "8000 ± 10 t"]
    expect tab.texts(css(".answers small"))
      == ["Added the rudder", "ann, Mar 1, 2027", "By hand", "ann, Mar 1, 2027"]
    expect tab.texts(css(".answers .badge")) == ["Current", "Replaced"]
    expect tab.is_visible("+5 t") and tab.is_visible("50% of the tolerance")
    expect rows_of(tab)[0] == "1.3 | 8000 ± 10 t | 8011 | +3 | +11 | 110%"
  })
}

test "an architect is stopped if another has revised the answer while they typed" {
  play(() => {
    Yard { ann, hull, .. } = small_yard()
    tab = ann.open_tab("/cases/{hull}")
    tab.click("Revise answer")
    tab.type("Checked answer", "8006")
    tab.type("Why it changed, and how it was checked", "Added the rudder")
    revise(invited("bo", :architect).0, hull, "8100", "10")
    tab.click("Save answer")
    expect tab.has_text(css("dialog"), "8100")
    expect ann.send(Server.case_reports.one(hull)).answers.size == 2
  })
}

test "an architect renames a case, retires it and brings it back" {
  play(() => {
    Yard { ann, hull, .. } = small_yard()
    tab = ann.open_tab("/cases/{hull}")
    tab.click("Edit")
    tab.type("Name", "Displacement")
    tab.click("Save")
    tab.click("Retire")
    tab.type("Why it's no longer needed", "Sold")
    tab.click("Retire case")
    expect tab.title() == "Displacement" and tab.is_visible("Retired by ann, Mar 1, 2027: Sold")
    tab.click("Bring it back")
    expect tab.is_visible("No results yet")
  })
}

test "a case lists every retirement and return, newest first, once it has had one" {
  play(() => {
    (Yard { ann, hull, .. }, (bea, _)) = (small_yard(), invited("bea", :architect))
    tab = bea.open_tab("/cases/{hull}")
    expect not tab.is_visible("Retirements")

    ann.send(Server.cases.retire(hull, "Hull file under review"))
    wait(24h)
    tab.reload()
    tab.click("Bring it back")
    earlier: List<Text> = [
      "Brought back",
      "bea, Mar 2, 2027",
      "Retired",
      "Hull file under review",
      "ann, Mar 1, 2027",
    ]
    expect retirements_on(tab) == earlier

    bea.send(Server.cases.retire(hull, "Replaced"))
    tab.reload()
    expect retirements_on(tab) == ["Retired", "Replaced", "bea, Mar 2, 2027"] + earlier
    expect tab.is_visible("Retirements")
  })
}

test "a case keeps a result that failed a release, though that's judged again without it" {
  play(() => {
    Yard { ann, dev, hull } = small_yard()
    tank = case_named(dev, "Tank")
    _ = log_release(dev, "1.0", [(hull, "8000"), (tank, "300")])
    id = log_release(dev, "1.1", [(hull, "8500"), (tank, "300")])
    ann.send(Server.cases.retire(hull, "Sold"))
    dev.send(judging_again_as_shown(dev, id))
    tab = ann.open_tab("/cases/{hull}")
    tab.click("Bring it back")
    expect tab.texts(css("h1 .badge")) == ["Out of tolerance"]
    expect rows_of(tab)
      == ["1.1 | 8000 ± 10 t | 8500 | +500 | +500 | 5000%", "1.0 | 8000 ± 10 t | 8000 |  | 0 | 0%"]
  })
}

test "the chart draws each release against both the answer and the release before" {
  play(() => {
    Yard { ann, hull, .. } = drifting_yard()
    tab = ann.open_tab("/cases/{hull}")

    // The furthest result is 11 t out, so a tonne is 4% of the height.
    expect drawn(tab, ".mark", "cy") == ["46%", "30%", "18%", "6%"]
    expect drawn(tab, ".mark", "class") == ["mark", "mark", "mark", "mark outside"]
    expect drawn(tab, ".trail", "y1") == ["46%", "30%", "18%"]
    expect drawn(tab, ".trail", "y2") == ["30%", "18%", "6%"]
    expect drawn(tab, ".mark", "cx") == ["12.5%", "37.5%", "62.5%", "87.5%"]
    expect drawn(tab, ".step", "height") == ["16%", "12%", "12%"]
    expect drawn(tab, ".step", "y") == ["34%", "38%", "38%"]
    expect drawn(tab, ".band", "y") == List.filled(4, "10%")
    expect tab.texts(css("svg text")) == ["+10", "0", "-10"]
    expect tab.texts(css(".wide-only .release")) == ["1.0", "1.1", "1.2", "1.3"]
    expect drawn(tab, ".hover", "data-tip")[1]
      == "1.1: 8005 t. +4 from the previous release, +5 from the answer (50% of the tolerance)."

    revise(ann, hull, "8012", "11")
    tab.reload()
    expect drawn(tab, ".mark", "cy") == ["46%", "30%", "18%", "6%", "54%"]
    tab.click("Today's answer")
    expect drawn(tab, ".mark", "cy") == ["94%", "78%", "66%", "54%"]
  })
}

test "a case lists the releases that its drift came from, and every result" {
  play(() => {
    Yard { dev, hull, .. } = drifting_yard()
    tank = case_named(dev, "Tank")
    tab = dev.open_tab("/cases/{hull}")
    expect tab.is_visible("1.1 and 1.3 account for 64% of the drift.")
    expect tab.texts(css(".share a")) == ["1.1", "1.3", "1.2", "1.0"]
    expect tab.texts(css(".share.main a")) == ["1.1", "1.3"]
    expect tab.texts(css(".share-figure"))
      == ["+4 t · 36%", "+3 t · 27%", "+3 t · 27%", "+1 t · 9%"]
    expect rows_of(tab) == [
      "1.3 | 8000 ± 10 t | 8011 | +3 | +11 | 110%",
      "1.2 | 8000 ± 10 t | 8008 | +3 | +8 | 80%",
      "1.1 | 8000 ± 10 t | 8005 | +4 | +5 | 50%",
      "1.0 | 8000 ± 10 t | 8001 |  | +1 | 10%",
    ]

    // The tank's jump in 1.1 was undone, so only 1.3 is left.
    tab.visit("/cases/{tank}")
    expect tab.is_visible("1.3 accounts for 100% of the drift.")
    expect tab.texts(css(".share-figure")) == ["-0.6 m³ · 100%"]
  })
}

test "an area that one case has is offered for the next" {
  play(() => {
    Yard { ann, hull, .. } = small_yard()
    tank = case_named(ann, "Tank")
    tab = ann.open_tab("/cases/{hull}")
    tab.click("Edit")
    tab.type("Area", "Hydrostatics")
    tab.click("Save")
    tab.visit("/cases/{tank}")
    tab.click("Edit")
    tab.type("Area", "hydro")
    tab.click(css("[role=option]", text: "Hydrostatics"))
    tab.click("Save")
    expect ann.send(Server.case_reports.list()).all(case => case.details.area == "Hydrostatics")
  })
}

test "a result below the answer is drawn below it, and a missing one leaves a gap" {
  play(() => {
    Yard { dev, hull, .. } = small_yard()
    _ = log_release(dev, "1.0", [(hull, "7998")])
    _ = log_release(dev, "1.1", [])
    _ = log_release(dev, "1.2", [(hull, "7992.5")])
    tab = dev.open_tab("/cases/{hull}")

    // The tolerance of 10 t sets the scale, so a tonne is 4.4% of the height.
    expect drawn(tab, ".mark", "cy") == ["58.8%", "83%"] and tab.texts(css(".symbol")) == ["✕"]
    expect drawn(tab, ".step", "y") == ["50%"] and drawn(tab, ".step", "height") == ["24.2%"]
    expect drawn(tab, ".trail", "class") == ["trail broken"]
    expect rows_of(tab)[1] == "1.1 | 8000 ± 10 t | Missing |  |  | "

    // A tolerance is a third of a gauge, and 2 t of share is 36.4% of 5.5 t.
    expect style_of(tab, "tbody tr:first-child .gauge-mark").contains("left: 25%")
    expect style_of(tab, ".share:last-child .share-bar").contains("width: 36.4%")
  })
}

test "a gauge is marked as outside only once its result is past the limit" {
  play(() => {
    Yard { dev, hull, .. } = hull_yard()
    for n, value in ["7990", "8010", "7989.999", "8010.001"] {
      _ = log_release(dev, "1.{n}", [(hull, value)])
    }

    tab = dev.open_tab("/cases/{hull}")
    expect tab.texts(css(".gauge.outside")) == [">100%", ">100%"]
    expect tab.texts(css(".gauge:not(.outside)")) == ["100%", "100%"]
  })
}

fn style_of(tab: BrowserTab, selector: Str) -> Text {
  tab.attribute(css(selector), "style") else ""
}

test "cases sort by how much of their tolerance is used, whatever their unit or side" {
  play(() => {
    Yard { ann, dev, hull } = small_yard()
    tank = case_named(dev, "Tank")
    trim = ann.send(adding_case("Trim", "1", "0.1", unit: "m"))
    _ = log_release(dev, "1.0", [(hull, "8005"), (tank, "297.3"), (trim, "1.01")])
    tab = dev.open_tab("/cases")
    tab.click("Tolerance used")
    expect tab.texts(css("tbody a")) == ["Trim", "Hull", "Tank"]
  })
}
