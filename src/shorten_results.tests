// The preview's box that shortens results, read back against numbers that were worked out by hand.
import test_tabs { BrowserTab, css }
import server/scenarios { TestClient, wait }
import ./helpers/requests {
  adding_case, case_named, entering, judging_as_shown, release_named, revise, saved_results, shown,
}
import ./helpers/screens { marks_on, previewing, rows_of, source_on }
import ./helpers/yards { Yard, long_run, yard_for_long_run }
import ./main { play }
import ./spreadsheet

with scenarios, test_tabs

const box = "Shorten results"

fn previewing_shortened(developer: TestClient, id: Str, text: Str) -> BrowserTab {
  tab = previewing(developer, id, text)
  tab.click(box)
  tab
}

test "ticking the box shortens the preview, and unticking it brings the digits back" {
  play(() => {
    Yard { dev, .. } = yard_for_long_run()
    id = release_named(dev, "1.1")
    tab = previewing(dev, id, long_run)
    long: List<Text> = [
      "Hull | 1 | None | 8002.123456789012 t | New",
      "Trim | 2 | None | -0.414778831299626 m | New",
      "Still-water bending moment | 3 | None | 413239.96255466354 kN·m | New",
      "Friction | 4 | None | 0.00153924252271 | New Rounded",
    ]
    expect not tab.is_checked(box) and rows_of(tab) == long

    tab.click(box)
    expect tab.is_checked(box) and tab.is_focused(box)
    expect rows_of(tab) == [
      "Hull | 1 | None | 8002.12 t | New Rounded",
      "Trim | 2 | None | -0.41478 m | New Rounded",
      "Still-water bending moment | 3 | None | 413240 kN·m | New Rounded",
      "Friction | 4 | None | 0.00153924 | New Rounded",
    ]

    tab.click(box)
    expect not tab.is_checked(box)
      and rows_of(tab) == long
      and saved_results(dev, id) == ["", "", "", ""]
  })
}

test "the shortened numbers are the results from then on, and the next load starts unticked" {
  set_time_limit(2m)
  play(() => {
    Yard { ann, dev, .. } = yard_for_long_run()
    id = release_named(dev, "1.1")
    tab = previewing_shortened(dev, id, long_run)
    tab.click("Save results")
    expect saved_results(dev, id) == ["8002.12", "-0.41478", "413240", "0.00153924"]
    expect marks_on(tab)[0] == "Results: 4 loaded, 0 typed."
    expect source_on(tab, "Hull")
      == "Hull: 8002.12 t | dev | Mar 1, 2027, 9:00 AM | 8002.123456789012 | pasted"

    tab.click("Load results")
    tab.type("Or paste a run's output", long_run)
    tab.click("Preview")
    expect not tab.is_checked(box)

    dev.send(judging_as_shown(dev, id))
    tab.visit("/releases/{id}")
    expect shown(dev, id).passed == true
    expect rows_of(tab)[0] == "Hull | 8002.12 | Loaded |  |  | 8000 ± 10 t | +2.12 | 21% | "
    expect ann.send(Server.spreadsheet.csv_text())
      .contains(`"Hull","t","8000","10","8002.12","yes"`)
  })
}

test "a line is compared with its old result once it's shortened, and clears as before" {
  play(() => {
    Yard { dev, hull, .. } = yard_for_long_run()
    id = release_named(dev, "1.1")
    (trim, friction) = (case_named(dev, "Trim"), case_named(dev, "Friction"))
    for (case_id, value) in [(hull, "8002.12"), (trim, "-0.4134186"), (friction, "0.00153")] {
      dev.send(entering(id, case_id, value))
    }

    tab = previewing(dev, id, "Hull,8002.1234\nFriction,NaN")
    clearing = "Friction | 2 | 0.00153 | None | Clearing"
    expect rows_of(tab) == ["Hull | 1 | 8002.12 t | 8002.1234 t | Replacing", clearing]
    tab.click(box)
    expect rows_of(tab) == ["Hull | 1 | 8002.12 t | 8002.12 t | Unchanged Rounded", clearing]
    tab.click("Save results")
    expect saved_results(dev, id) == ["8002.12", "-0.4134186", "", ""]
    expect marks_on(tab) == ["Results: 1 loaded, 1 typed.", "Loaded", "Typed", "", ""]
  })
}

test "a fresh preview is still ticked, and is shortened for the new tolerance" {
  play(() => {
    Yard { ann, dev, hull } = yard_for_long_run()
    id = release_named(dev, "1.1")
    tab = previewing_shortened(dev, id, "Hull,8002.1234")
    revise(ann, hull, "8000", "9.99")
    tab.click("Save results")
    expect tab.has_text(css("main [role=alert]"), "Nothing was saved")
      and saved_results(dev, id) == ["", "", "", ""]
    expect tab.is_checked(box) and rows_of(tab) == ["Hull | 1 | None | 8002.123 t | New Rounded"]
    tab.click("Save results")
    expect saved_results(dev, id) == ["8002.123", "", "", ""]
  })
}

test "a case with no tolerance is loaded alike, ticked or not" {
  play(() => {
    Yard { ann, dev, .. } = yard_for_long_run()
    id = release_named(dev, "1.1")
    _ = ann.send(adding_case("Frames", "12", "0", unit: ""))
    tab = previewing(dev, id, "Frames,12.3456789012345678")
    for _ in 0..2 {
      expect rows_of(tab)
        == ["Frames | 1 | None | 12.345678901234568 | New Rounded Outside tolerance"]
      tab.click(box)
    }
  })
}

test "a problem that ticking has caused goes when the box is unticked" {
  play(() => {
    Yard { dev, .. } = yard_for_long_run()
    id = release_named(dev, "1.1")
    tab = previewing_shortened(dev, id, "Hull,999999999999999.996")
    expect tab.has_text(css(".remarks"), "is too large") and tab.is_disabled("Save results")
    tab.click(box)
    expect not tab.is_visible("Problems (1)") and tab.is_enabled("Save results")
  })
}

const long_hull = "Hull | 1 | None | 8002.1234 t | New"

test "nothing can be saved while the preview is behind the box, and a late one is dropped" {
  play(() => {
    Yard { dev, .. } = yard_for_long_run()
    id = release_named(dev, "1.1")
    tab = previewing(dev, id, "Hull,8002.1234")
    tab.set_network(:late_reply(5s), only: "try_out")
    tab.click(box)
    expect tab.is_checked(box) and tab.is_disabled("Save results")

    if each(true, false) {
      tab.click(box)
      wait(15s)
    } else {
      tab.click("Cancel")
      wait(15s)
      tab.click("Preview")
    }

    expect not tab.is_checked(box) and rows_of(tab) == [long_hull]
    expect tab.is_enabled("Save results")
  })
}

test "the box goes back if its preview never comes" {
  play(() => {
    Yard { dev, .. } = yard_for_long_run()
    id = release_named(dev, "1.1")
    tab = previewing(dev, id, "Hull,8002.1234")
    tab.set_network(:offline)
    tab.click(box)
    wait(2m)
    expect not tab.is_checked(box) and rows_of(tab) == [long_hull]
  })
}

test "the box can't be changed while its results are being saved" {
  play(() => {
    Yard { dev, .. } = yard_for_long_run()
    id = release_named(dev, "1.1")
    tab = previewing_shortened(dev, id, "Hull,8002.1234")
    tab.set_network(:late_request(5s))
    tab.click("Save results")
    expect tab.is_disabled(box)
    wait(15s)
    expect saved_results(dev, id) == ["8002.12", "", "", ""] and tab.address() == "/releases/{id}"
  })
}

test "a preview after Cancel starts unticked" {
  play(() => {
    Yard { dev, .. } = yard_for_long_run()
    id = release_named(dev, "1.1")
    tab = previewing_shortened(dev, id, "Hull,8002.1234")
    for button in ["Cancel", "Preview"] { tab.click(button) }
    expect not tab.is_checked(box) and rows_of(tab) == [long_hull]
  })
}
