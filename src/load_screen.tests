// The screen that loads a run, read back against previews that were worked out by hand.
import test_tabs { BrowserTab, css }
import server/scenarios { wait }
import ./account { signed_in }
import ./helpers/requests {
  adding_case, case_named, discarding_as_shown, judging_as_shown, release_named, restoring,
  saved_results, set_output_name, type_result,
}
import ./helpers/screens { choose, marks_on, previewing, rows_of, source_on }
import ./helpers/yards {
  Yard, eves_lines, loaded_yard, run_csv, yard_in_second_release, yard_to_load,
}
import ./main { play }

with scenarios, test_tabs

// All that the preview says outside its table, in order.
fn words_on(tab: BrowserTab) -> List<Text> {
  tab.texts(css(".notice p, main h2, .remarks li:not(:empty)"))
}

test "one developer loads a file, and another pastes the rest" {
  set_time_limit(2m)
  play(() => {
    Yard { dev, .. } = yard_to_load()
    (eve, id) = (signed_in("eve"), release_named(dev, "1.1"))
    tab = dev.open_tab("/releases/{id}")
    tab.click("Load results")
    expect tab.has_text(css("pre"), `"GM, full load",1.207`)
    choose(tab, "run.csv", run_csv)
    expect words_on(tab) == [
      "1.1 wouldn't pass. 2 within tolerance, 1 missing.",
      "Skipped lines (2)",
      "Line 1: No case is named “case”.",
      "Line 5: “Keel” is retired.",
      "Results (2)",
      "Cases that would have no result (1)",
      "Cb",
    ]
    expect rows_of(tab)
      == ["GM, full load | 3 | None | 1.207 m | New", "Hull | 4 | None | 8002 t | New"]
    tab.click("Cancel")
    expect saved_results(dev, id) == ["", "", ""]

    tab.drop_files(css(".drop-zone"), ["run.csv"])
    tab.click("Save results")
    expect tab.texts(css("h1 .badge")) == ["Open"]
      and marks_on(tab)[0] == "Results: 2 loaded, 0 typed."

    eves = previewing(eve, id, eves_lines)
    expect words_on(eves) == ["1.1 would pass. 3 within tolerance.", "Results (2)"]
    expect rows_of(eves)
      == ["Cb | 1 | None | 0.3 | New Rounded", "GM, full load | 2 | 1.207 m | 1.207 m | Unchanged"]
    eves.click("Save results")
    expect ["Hull", "GM, full load", "Cb"].map(name => source_on(eves, name)) == [
      "Hull: 8002 t | dev | Mar 1, 2027, 9:00 AM | 8.002D+03 | run.csv",
      "GM, full load: 1.207 m | eve | Mar 1, 2027, 9:00 AM | 1.2070 | pasted",
      "Cb: 0.3 | eve | Mar 1, 2027, 9:00 AM | 0.30000000000000004 | pasted",
    ]
  })
}

test "a preview shows what's replaced, cleared or outside tolerance, and saves just that" {
  play(() => {
    Yard { dev, .. } = loaded_yard()
    id = release_named(dev, "1.1")
    tab = previewing(dev, id, "Cb,0.40000000000000002\nDISP,-nan\nGM, full load\t−1.2")
    expect rows_of(tab) == [
      "Cb | 1 | 0.3 | 0.400000000000001 | Replacing Rounded Outside tolerance",
      "Hull | 2 | 8002 t | None | Clearing",
      "GM, full load | 3 | 1.207 m | -1.2 m | Replacing Outside tolerance",
    ]
    expect words_on(tab) == [
      "1.1 wouldn't pass. 2 outside, 1 missing.",
      "Results (3)",
      "Cases that would have no result (1)",
      "Hull",
    ]
    tab.set_network(:lost_reply(1))
    tab.click("Save results")
    wait(1m)
    expect saved_results(dev, id) == ["", "-1.2", "0.400000000000001"]
      and tab.address() == "/releases/{id}"
  })
}

test "problems come first and stop the load, and the text is still there to mend" {
  play(() => {
    Yard { dev, .. } = loaded_yard()
    id = release_named(dev, "1.1")
    text = "Keel,5\nCb,0.31\nHull,8,002\nCB,0.31"
    tab = previewing(dev, id, text)
    expect words_on(tab) == [
      "2 problems stop this load. Leaving out lines with problems, 1.1 would pass.",
      "Problems (2)",
      "Line 3: Its unit is “002”, but “Hull” is in “t”.",
      "Line 4: Line 2 is already for “Cb”.",
      "Skipped lines (1)",
      "Line 1: “Keel” is retired.",
      "Results (1)",
    ]
    expect tab.is_disabled("Save results")
    tab.click("Cancel")
    expect tab.value("Or paste a run's output") == text
  })
}

test "a file that's too large or isn't UTF-8 is refused" {
  play(() => {
    Yard { dev, .. } = yard_to_load()
    id = release_named(dev, "1.1")
    tab = dev.open_tab("/releases/{id}/load")
    files: [(List<u8>, Str)] = [
      (concat(["\u{feff}", "x".repeat(499_998)]), "That's over 500,000 bytes."),
      ("Hull,1\n".repeat(5_001).into_bytes(), "That's over 5,000 lines."),
      (concat(["Hull,1,m", [0xb3]]), "That file couldn't be read as UTF-8 text."),
    ]

    for i, (contents, refusal) in files {
      choose(tab, "{i}.csv", contents)
      expect tab.screen().contains(refusal) and not tab.is_visible("Save results")
    }
  })
}

test "files are dropped one at a time, and a preview keeps its file's name when it's shortened" {
  play(() => {
    dev = yard_in_second_release().dev
    tab = dev.open_tab("/releases/{release_named(dev, "1.1")}/load")
    tab.add_file("a.csv", "text/csv", "Hull,8002.126")
    tab.add_file("b.csv", "text/csv", "Tank,301")
    tab.drop_files(css(".drop-zone"), ["a.csv", "b.csv"])
    expect tab.is_visible("Load one file at a time.") and not tab.is_visible("Save results")

    tab.set_network(:late_reply(3s), only: "try_out")
    tab.drop_files(css(".drop-zone"), ["a.csv"])
    expect tab.is_visible("Reading…") and not tab.is_visible("Save results")
    wait(3s)
    words = "This is a preview of a.csv. Nothing is saved yet."
    expect tab.is_visible(words) and not tab.is_visible("Reading…")

    tab.set_network(:ok)
    tab.click("Shorten results")
    expect tab.is_visible(words) and rows_of(tab) == ["Hull | 1 | None | 8002.13 t | New Rounded"]
    expect tab.attribute(css(".badge", text: "Rounded"), "data-tip") == "From 8002.126"
  })
}

test "a preview that has gone out of date saves nothing, and a fresh one takes its place" {
  set_time_limit(2m)
  play(() => {
    Yard { ann, dev, hull } = loaded_yard()
    (eve, id) = (signed_in("eve"), release_named(dev, "1.1"))
    (cb, keel) = (case_named(dev, "Cb"), case_named(dev, "Keel"))
    tab = previewing(dev, id, "DISP,8003\nKeel,oops")
    type_result(eve, id, hull, "8005")
    wait(15s)
    expect rows_of(tab) == ["Hull | 1 | 8002 t | 8003 t | Replacing"]
    tab.click("Save results")
    expect tab.has_text(css("main [role=alert]"), "Nothing was saved")
    expect rows_of(tab) == ["Hull | 1 | 8005 t | 8003 t | Replacing"]

    set_output_name(ann, hull, "")
    set_output_name(ann, cb, "DISP")
    tab.click("Save results")
    expect rows_of(tab) == ["Cb | 1 | 0.3 | 8003 | Replacing Outside tolerance"]
    expect saved_results(dev, id) == ["8005", "1.207", "0.3"]
    if each(true, false) {
      tab.click("Save results")
      expect saved_results(dev, id) == ["8005", "1.207", "8003"]
    } else {
      ann.send(restoring(ann, keel))
      tab.click("Save results")
      expect tab.is_visible("Problems (1)")
        and saved_results(dev, id) == ["8005", "1.207", "0.3", ""]
    }
  })
}

test "the screen says so if the release is judged or discarded meanwhile" {
  play(() => {
    Yard { dev, .. } = loaded_yard()
    (eve, id) = (signed_in("eve"), release_named(dev, "1.1"))
    tab = previewing(dev, id, "DISP,8003")
    (call, words) = each(
      (judging_as_shown(eve, id), "1.1 has been judged, so nothing can be loaded into it."),
      (discarding_as_shown(eve, id), "There's no such release. It may have been discarded."),
    )

    eve.send(call)
    wait(15s)
    expect tab.is_visible(words) and not tab.is_visible("Save results")
    tab.visit("/releases/{id}")
    expect not tab.is_visible("Load results")
  })
}

test "nobody but a developer is offered a load" {
  play(() => {
    Yard { ann, .. } = yard_to_load()
    id = release_named(ann, "1.1")
    tab = ann.open_tab("/releases/{id}")
    expect not tab.is_visible("Load results")
    tab.visit("/releases/{id}/load")
    expect tab.is_visible("Only a developer can load results.") and not tab.is_visible("Preview")
  })
}

test "the longest names and numbers fit a phone, and 5,000 lines hide none of the results" {
  set_time_limit(2m)
  play(() => {
    Yard { ann, dev, .. } = yard_to_load()
    id = release_named(dev, "1.1")
    (name, unit) = ("W".repeat(80), "W".repeat(12))
    _ = ann.send(adding_case(name, "1", "1", unit: unit))
    tab = dev.open_tab("/releases/{id}/load")
    tab.resize(320, 700)
    text = "{name},-999999999999999.9999999999999991\nHull,1,{name}\n" + "{name}!\n".repeat(4_998)
    choose(tab, "{name}.csv", text)
    expect tab.texts(css("main h2"))[..3]
      == ["Problems (1)", "Skipped lines (4,998)", "Results (1)"]
    expect not tab.overflows_horizontally(css("html, main, .remarks, .changes, .changes td"))
    expect tab.bounding_boxes(css(".changes td")).all(cell => cell.x + cell.width <= 320.0)
    expect tab.bounding_box(css(".changes")).y < 1_400.0
  })
}
