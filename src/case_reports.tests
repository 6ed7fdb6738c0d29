// The screens about cases, read back against figures that were worked out by hand.
import test_tabs { BrowserTab, css }
import server/scenarios
import ./cases { adding_case }
import ./main { play }
import ./people { invited }
import ./releases { Yard, log_release, open_release, small_yard }

with scenarios, test_tabs

// Each row of a table, with bars between its cells.
pub fn rows_of(tab: BrowserTab) -> List<Text> {
  width = tab.count(css("thead th"))
  tab.texts(css("tbody td, tbody th")).chunks(width).map(cells => cells.join(" | "))
}

// The hull creeps from 8001 to 8011, past its limit of 8010. The tank jumps, and is put right.
// Release 1.4 is still open, so its results mustn't count.
pub fn drifting_yard() -> Yard {
  yard = small_yard()
  Yard { dev, hull, tank, .. } = yard
  _ = log_release(dev, "1.0", [(hull, "8001"), (tank, "300")])
  _ = log_release(dev, "1.1", [(hull, "8005"), (tank, "330")])
  _ = log_release(dev, "1.2", [(hull, "8008"), (tank, "300")])
  _ = log_release(dev, "1.3", [(hull, "8011"), (tank, "299.4")])
  _ = open_release(dev, "1.4", [(hull, "8000")])
  yard
}

test "the table has each case's answer, latest result and status" {
  play(() => {
    Yard { ann, dev, .. } = drifting_yard()
    _ = ann.send(adding_case("Trim", "-0.4", "0.01", unit: "m"))
    ann.send(Server.cases.retire(ann.send(adding_case("Barge", "50", "1")), "Sold"))
    tab = dev.open_tab("/")
    expect rows_of(tab) == [
      "Hull |  | 8000 ± 10 t | 8011 t | 110% | Out of tolerance",
      "Tank |  | 300 m³ ± 1% | 299.4 m³ | 20% | Steady",
      "Trim |  | -0.4 ± 0.01 m |  |  | No results yet",
      "Barge |  | 50 ± 1 t |  |  | Retired",
    ]
    expect not tab.is_visible("New case")
  })
}

test "an architect defines a case, and is told of their mistakes" {
  play(() => {
    (ann, _) = invited("ann", :architect)
    _ = ann.send(adding_case("Trim", "1", "1"))
    tab = ann.open_tab("/")
    tab.click("New case")
    tab.type("Name", "trim")
    tab.type("Unit", "t")
    tab.type("Checked answer", "8,000")
    tab.type("Tolerance", "0.25%")
    tab.type("How it was checked", "By hand")
    tab.click("Add case")
    expect tab.has_text(css(".field-error"), "with no commas")

    tab.type("Checked answer", "8e3")
    expect tab.is_visible("Results from 7980 to 8020 t will pass.")
    tab.click("Add case")
    expect tab.is_visible("Another case already has that name.")

    tab.type("Name", "Displacement")
    tab.click("Add case")
    tab.visit("/")
    expect rows_of(tab)[1] == "Displacement |  | 8000 t ± 0.25% |  |  | No results yet"
  })
}
