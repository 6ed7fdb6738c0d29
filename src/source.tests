// What the screens say of where results came from.
import test_tabs { css }
import server/scenarios { wait }
import ./cases
import ./helpers/requests {
  adding_case, case_named, correcting, judging_again_as_shown, judging_as_shown, loading_as_shown,
  open_release, release_named, restoring, revise, type_result,
}
import ./helpers/screens { enter, marks_on, source_on }
import ./helpers/yards { Yard, hull_yard, loaded_yard }
import ./main { play }

with scenarios, test_tabs

test "the open release marks and counts its results, and anyone can see where one came from" {
  play(() => {
    Yard { ann, dev, .. } = loaded_yard()
    id = release_named(dev, "1.1")
    wait(2h)
    dev.send(loading_as_shown(dev, id, "Hull,8002.0\nGM, full load\t", file_name: "later.txt"))
    tab = ann.open_tab("/releases/{id}")
    expect marks_on(tab) == ["Results: 2 loaded, 0 typed.", "Loaded", "", "Loaded"]
    expect source_on(tab, "Hull")
      == "Hull: 8002 t | dev | Mar 1, 2027, 11:00 AM | 8002.0 | later.txt"
    expect source_on(tab, "Cb")
      == "Cb: 0.3 | eve | Mar 1, 2027, 9:00 AM | 0.30000000000000004 | pasted"
  })
}

test "a source opens from the keyboard, and typing makes its result typed at once" {
  play(() => {
    Yard { dev, .. } = loaded_yard()
    id = release_named(dev, "1.1")
    tab = dev.open_tab("/releases/{id}")
    tab.click(css("td.result-cell", text: "8002"))
    for key in ["arrowright", "enter"] { tab.press(key) }
    expect tab.is_visible("run.csv")
    tab.click("Close")

    enter(tab, 3, "0.30000000000000004")
    expect tab.screen().contains("up to 15 decimals")
    tab.press("escape")
    tab.set_network(:late_request(5s))
    enter(tab, 2, "1.206")
    for _ in 0..2 {
      expect marks_on(tab) == ["Results: 2 loaded, 1 typed.", "Loaded", "Typed", "Loaded"]
      wait(15s)
    }
  })
}

test "each verdict marks and counts its own results" {
  play(() => {
    Yard { ann, dev, hull } = loaded_yard()
    id = release_named(dev, "1.1")
    (gm, cb) = (case_named(dev, "GM, full load"), case_named(dev, "Cb"))
    type_result(dev, id, gm, "1.206")
    dev.send(judging_as_shown(dev, id))
    dev.send(correcting(id, 1, hull, "8001"))
    revise(ann, cb, "0.31", "0.1")
    dev.send(judging_again_as_shown(dev, id))

    tab = ann.open_tab("/releases/{id}?verdict=1")
    expect tab.has_text(css(".alert"), "Passed.")
    expect marks_on(tab) == ["Results: 2 loaded, 1 typed.", "Loaded", "Typed", "Loaded"]
    expect source_on(tab, "Hull")
      == "Hull: 8002 t | dev | Mar 1, 2027, 9:00 AM | 8.002D+03 | run.csv"
    for number in [2, 3] {
      tab.click("Show verdict {number}")
      expect marks_on(tab) == ["Results: 1 loaded, 2 typed.", "Typed", "Typed", "Loaded"]
    }
  })
}

test "a retired case's result isn't counted, and has its source again once it's back" {
  play(() => {
    Yard { ann, dev, hull } = loaded_yard()
    id = release_named(dev, "1.1")
    ann.send(Server.cases.retire(hull, "Under review"))
    dev.send(judging_as_shown(dev, id))
    expect marks_on(ann.open_tab("/releases/{id}"))[0] == "Results: 2 loaded, 0 typed."
    ann.send(restoring(ann, hull))
    dev.send(judging_again_as_shown(dev, id))
    expect marks_on(ann.open_tab("/releases/{id}"))[0] == "Results: 3 loaded, 0 typed."
  })
}

test "a verdict counts only its own cases' sources, less those that were corrected by then" {
  play(() => {
    Yard { ann, dev, hull } = hull_yard()
    tank = ann.send(adding_case("Tank", "300", "1%"))
    id = open_release(dev, "1.0", [])
    dev.send(loading_as_shown(dev, id, "Hull,8020\nTank,301"))
    dev.send(judging_as_shown(dev, id))
    ann.send(Server.cases.retire(hull, "Sold"))
    dev.send(judging_again_as_shown(dev, id))
    dev.send(correcting(id, 2, tank, "302"))

    tab = dev.open_tab("/releases/{id}")
    expect tab.texts(css(".verdicts .prose")) == [
      "Corrected Tank from 301 to 302: A typo",
      "Judged again after the reference cases changed",
      "First verdict",
    ]
    replaced = "This verdict has been replaced. See the one that stands."
    expect marks_on(tab)[0] == "Results: 0 loaded, 1 typed." and not tab.is_visible(replaced)
    tab.click("Show verdict 2")
    expect marks_on(tab)[0] == "Results: 1 loaded, 0 typed." and tab.is_visible(replaced)
    tab.click("Show verdict 1")
    expect marks_on(tab)[0] == "Results: 2 loaded, 0 typed."
      and tab.has_text(css(".alert"), "Failed.")
  })
}
