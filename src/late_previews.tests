// Which preview is shown when replies come late or out of order.
import test_tabs { BrowserTab, css }
import server/scenarios { wait }
import ./helpers/requests { open_release, sheet_of, type_result }
import ./helpers/screens { choose, rows_of, source_on }
import ./helpers/yards { Yard, small_yard }
import ./main { play }

with scenarios, test_tabs

type Way = chosen | dropped | pasted

// Sends a run for preview. A pasted one has no name.
fn offer(tab: BrowserTab, way: Way, name: Str, text: Str) {
  match way {
    :chosen => choose(tab, name, text)
    :dropped => {
      tab.add_file(name, "text/csv", text)
      tab.drop_files(css(".drop-zone"), [name])
    }
    :pasted => {
      tab.type("Or paste a run's output", "")
      tab.paste("Or paste a run's output", text)
      tab.click("Preview")
    }
  }
}

// Returns the release's id, and a tab in which old.csv's preview is 3 seconds away.
fn waiting_for_old_file(yard: Yard, way: Way) -> (Text, BrowserTab) {
  id = open_release(yard.dev, "1.1", [])
  tab = yard.dev.open_tab("/releases/{id}/load")
  tab.set_network(:late_reply(3s), only: "try_out")
  offer(tab, way, "old.csv", "Hull,8001")
  tab.set_network(:ok)
  (id, tab)
}

test "a slow preview doesn't replace a newer file's" {
  play(() => {
    way = each(Way.chosen, Way.dropped)
    (_, tab) = waiting_for_old_file(small_yard(), way)
    offer(tab, way, "new.csv", "Hull,8025")
    wait(5s)
    expect rows_of(tab) == ["Hull | 1 | None | 8025 t | New Outside tolerance"]
    tab.click("Save results")
    expect source_on(tab, "Hull") == "Hull: 8025 t | dev | Mar 1, 2027, 9:00 AM | 8025 | new.csv"
  })
}

test "a slow preview doesn't untick a newer text's box, or open after that's canceled" {
  play(() => {
    yard = small_yard()
    (id, tab) = waiting_for_old_file(yard, :chosen)
    offer(tab, :pasted, "", "Hull,8025.678")
    if each(true, false) {
      tab.click("Shorten results")
      wait(5s)
      expect tab.is_checked("Shorten results")
      expect rows_of(tab) == ["Hull | 1 | None | 8025.68 t | New Rounded Outside tolerance"]
      expect tab.is_enabled("Save results") and tab.attribute("Save results", "aria-busy") is none
    } else {
      tab.click("Cancel")
      wait(5s)
      expect not tab.is_visible("Save results") and sheet_of(yard.dev, id).results.is_empty()
    }
  })
}

test "a slow preview doesn't take the place of a file that's being picked" {
  play(() => {
    (_, tab) = waiting_for_old_file(small_yard(), :chosen)
    tab.click("Choose a file")
    wait(5s)
    choose(tab, "new.csv", "Hull,8025")
    expect rows_of(tab) == ["Hull | 1 | None | 8025 t | New Outside tolerance"]
  })
}

// The server refuses too many lines, and the page too many bytes.
type Run = fine | too_many_lines | too_many_bytes
type Pace = slow | slower | at_once | lost

// `save_too_late` saves a preview that has gone out of date, and so asks for a fresh one.
type Step =
  | send(Way, Run, Pace)
  | pause
  | tick(Pace)
  | cancel
  | save_too_late(is_save_slow: Bool, pace: Pace)

fn set_pace(tab: BrowserTab, pace: Pace, call: Str) {
  match pace {
    :slow => tab.set_network(:late_reply(2s), only: call, optional: true)
    :slower => tab.set_network(:late_reply(5s), only: call, optional: true)
    :lost => tab.set_network(:lost_request(1), only: call, optional: true)
    :at_once => tab.set_network(:ok)
  }
}

// What the last run that was sent has to bring, unless it has been canceled since.
type Due = nothing | preview_of(Int) | refusal

// At no time may the screen show anything else, and in the end it has to show that.
fn check_shown(tab: BrowserTab, due: Due, is_settled: Bool = false) {
  previewed = if tab.is_visible("Save results") { tab.texts(css("tbody td"))[3] } else { "" }
  is_refused = ["That's over", "changed since the preview"].any(it => tab.screen().contains(it))

  // A button is pale if it has aria-busy at all, so one that can be pressed mustn't.
  expect tab.count(css("button[aria-busy]")) == 0
    or not is_settled and tab.is_disabled("Shorten results")
  match due {
    :nothing => expect previewed == "" and not is_refused
    :refusal => expect previewed == "" and (is_refused or not is_settled)
    :preview_of(n) => {
      expect not is_refused and (previewed == "{n} t" or previewed == "" and not is_settled)
    }
  }
}

fn check_steps(steps: [Step]) {
  Yard { dev, hull, .. } = small_yard()
  id = open_release(dev, "1.1", [])
  tab = dev.open_tab("/releases/{id}/load")
  var due = Due.nothing
  for n, step in steps {
    is_showing = tab.is_visible("Save results")
    match step {
      :send(way, run, pace) => {
        if is_showing { tab.click("Cancel") }
        set_pace(tab, pace, "try_out")
        offer(tab, way, "{n}.csv", match run {
          :fine => "Hull,{n}"
          :too_many_lines => "\n".repeat(5_001) + "Hull,{n}"
          :too_many_bytes => "x".repeat(500_001)
        })

        due = if run is :fine { :preview_of(n) } else { :refusal }
      }
      :pause => wait(1500ms)
      :tick(pace) => if is_showing and tab.is_enabled("Shorten results") {
        set_pace(tab, pace, "try_out")
        tab.click("Shorten results")
      }
      :cancel => if is_showing {
        tab.click("Cancel")
        due = :nothing
      }
      :save_too_late(is_save_slow, pace) => if is_showing and tab.is_enabled("Save results") {
        type_result(dev, id, hull, "{n}")
        set_pace(tab, pace, if is_save_slow { "loading/load" } else { "try_out" })
        tab.click("Save results")
      }
    }

    check_shown(tab, due)
  }

  for second in 1..=20 {
    wait(1s)
    check_shown(tab, due, is_settled: second == 20)
  }
}

type Steps = List<Step> where it.size <= 8

test "whatever is late, the screen only answers the run that was sent last" (steps: Steps) {
  set_time_limit(3m)
  play(() => check_steps(steps))
}

test "the screen only answers the later of two runs, however sent and whichever is refused" {
  set_time_limit(3m)
  play(() => {
    (first, second) = (each(Way.all), each(Way.all))
    (old_run, new_run) =
      each((Run.fine, Run.fine), (Run.too_many_lines, Run.fine), (Run.fine, Run.too_many_bytes))
    check_steps([:send(first, old_run, :slow), :send(second, new_run, :slower)])
  })
}

test "a fresh preview doesn't open after Cancel, or in place of another run's" {
  set_time_limit(2m)
  play(() => check_steps([
    :send(:chosen, :fine, :at_once),
    :save_too_late(is_save_slow: each(true, false), pace: :slow),
    each(Step.cancel, Step.send(:dropped, :fine, :at_once)),
  ]))
}
