// Which preview is shown when replies come late or out of order.
import test_tabs { BrowserTab, css }
import server/scenarios { wait }
import ./case_reports { rows_of }
import ./load_screen { choose }
import ./main { play }
import ./releases { Yard, open_release, sheet_of, small_yard }
import ./source { source_on }

with scenarios, test_tabs

type Way = chosen | dropped | pasted

// Sends a run for preview. A pasted one has no name.
fn offer(tab: BrowserTab, way: Way, name: Str, text: Str) {
  match way {
    :chosen => choose(tab, name, text)
    :dropped => {
      tab.add_file(name, "text/csv", text)
      tab.drop_files(css(".drop-zone"), [name])
    }
    :pasted => {
      tab.type("Or paste a run's output", text)
      tab.click("Preview")
    }
  }
}

// Returns the release's id, and a tab in which old.csv's preview is 3 seconds away.
fn waiting_for_old_file(yard: Yard, way: Way) -> (Text, BrowserTab) {
  id = open_release(yard.dev, "1.1", [])
  tab = yard.dev.open_tab("/releases/{id}/load")
  tab.set_network(:late_reply(3s), only: "try_out")
  offer(tab, way, "old.csv", "Hull,8001")
  tab.set_network(:ok)
  (id, tab)
}

test "a slow preview doesn't replace a newer file's" {
  play(() => {
    way = each(Way.chosen, Way.dropped)
    (_, tab) = waiting_for_old_file(small_yard(), way)
    offer(tab, way, "new.csv", "Hull,8025")
    wait(5s)
    expect rows_of(tab) == ["Hull | 1 | None | 8025 t | New Outside tolerance"]
    tab.click("Save results")
    expect source_on(tab, "Hull") == "Hull: 8025 t | dev | Mar 1, 2027, 9:00 AM | 8025 | new.csv"
  })
}

test "nor does it untick a newer text's box, or open after that's canceled" {
  play(() => {
    yard = small_yard()
    (id, tab) = waiting_for_old_file(yard, :chosen)
    offer(tab, :pasted, "", "Hull,8025.678")
    if each(true, false) {
      tab.click("Shorten results")
      wait(5s)
      expect tab.is_checked("Shorten results")
      expect rows_of(tab) == ["Hull | 1 | None | 8025.68 t | New Rounded Outside tolerance"]
    } else {
      tab.click("Cancel")
      wait(5s)
      expect not tab.is_visible("Save results") and sheet_of(yard.dev, id).results.is_empty()
    }
  })
}
