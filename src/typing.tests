// Typing results into an open release.
import test_tabs { BoundingBox, BrowserTab, css, open_blank_tab }
import server/scenarios { TestClient, wait }
import ./cases
import ./helpers/requests {
  adding_case, case_named, entering, log_release, open_release, release_named, restoring,
  saved_results, sheet_of, shown,
}
import ./helpers/screens { enter, foot_of, previewing, result_cell, rows_of }
import ./helpers/yards { Yard, hull_yard, small_yard, yard_in_second_release }
import ./main { play }
import ./people { invited }

with scenarios, test_tabs

// ## What is saved and shown

test "a developer types results, sees them against both marks, and records a pass" {
  play(() => {
    Yard { dev, hull, .. } = small_yard()
    tank = case_named(dev, "Tank")
    _ = log_release(dev, "1.0", [(hull, "8008"), (tank, "301")])
    _ = log_release(dev, "1.1", [(hull, "8009")])
    id = open_release(dev, "1.2", [])
    tab = dev.open_tab("/releases/{id}")
    expect tab.is_visible("Waiting for results. 2 missing.")

    enter(tab, 1, "8010.5")
    for key in ["2", "9", "8", ".", "5", "enter"] { tab.press(key) }
    expect rows_of(tab) == [
      "Hull | 8010.5 | Typed | 8009 | +1.5 | 8000 ± 10 t | +10.5 | 105%",
      "Tank | 298.5 | Typed | 301 | -2.5 | 300 m³ ± 1% | -1.5 | 50%",
    ]
    expect tab.is_visible("This would fail. 1 within tolerance, 1 outside.")

    enter(tab, 1, "8010")
    tab.click("Record verdict")
    expect tab.is_visible("Record that 1.2 passes?")
    tab.click("Record a pass")
    expect shown(dev, id).passed == true and tab.texts(css("h1 .badge")) == ["Passed"]
  })
}

test "a column of results can be pasted, and what isn't a number is refused" {
  play(() => {
    dev = small_yard().dev
    id = open_release(dev, "1.0", [])
    tab = dev.open_tab("/releases/{id}")
    enter(tab, 1, "8,000")
    expect tab.screen().contains("with no commas") and sheet_of(dev, id).results.is_empty()
    expect tab.is_disabled("Record verdict")
    tab.press("escape")
    tab.click(result_cell(1))
    tab.paste(css("[role=grid]"), "8001\n299\n")
    expect sheet_of(dev, id).results.values().map(value => "{value}") == ["8001", "299"]
    tab.click(result_cell(2))
    tab.press("delete")
    expect tab.is_visible("Waiting for results. 1 within tolerance, 1 missing.")
  })
}

test "a typed number can't have a D exponent or be NaN, but can be longer than a loaded one" {
  play(() => {
    dev = yard_in_second_release().dev
    id = release_named(dev, "1.1")
    tab = dev.open_tab("/releases/{id}")
    for text in ["8.002D+03", "NaN"] {
      enter(tab, 1, text)
      expect tab.screen().contains("must be a number such as 8412.5")
      expect saved_results(dev, id) == ["", ""]
      tab.press("escape")
    }

    long = "8002." + "0".repeat(36)
    enter(tab, 1, long)
    expect saved_results(dev, id) == ["8002", ""]
    expect previewing(dev, id, "Hull,{long}").texts(css("[aria-label=Problems] li:not(:empty)"))
      == ["Line 1: Its result is over 40 characters long."]
  })
}

test "Enter opens a case from its name, and only the column of results takes typing" {
  play(() => {
    dev = yard_in_second_release().dev
    id = release_named(dev, "1.1")
    tab = dev.open_tab("/releases/{id}")
    tab.click(result_cell(2))
    for key in ["arrowright", "enter", "arrowright", "5", "enter"] {
      tab.press(key)
      expect tab.count(css("dialog, tbody input")) == 0
    }

    expect saved_results(dev, id) == ["", ""] and tab.address() == "/releases/{id}"
    tab.click(result_cell(2))
    for key in ["arrowleft", "enter"] { tab.press(key) }
    expect tab.address() == "/cases/{case_named(dev, "Tank")}" and tab.title() == "Tank"
  })
}

test "the cursor starts on the first case's result" {
  play(() => {
    dev = small_yard().dev
    id = open_release(dev, "1.0", [])
    tab = dev.open_tab("/releases/{id}")
    tab.press_in(css("[role=grid]"), "8")
    tab.press("enter")
    expect saved_results(dev, id) == ["8", ""]
  })
}

test "on a phone, one tap opens a result for typing" {
  play(() => {
    Yard { dev, .. } = small_yard()
    tank = case_named(dev, "Tank")
    id = open_release(dev, "1.0", [])
    dev.open_tab("/", browser: "phone").close()
    tab = open_blank_tab(browser: "phone")
    tab.add_touch_screen()
    tab.visit("/releases/{id}")
    tab.tap(result_cell(2))
    tab.type(css("tbody input"), "301")
    tab.press("enter")
    expect sheet_of(dev, id).results.get(tank).map(value => "{value}") == "301"
  })
}

test "a result doesn't overwrite one that another developer has just typed" {
  play(() => {
    Yard { dev, hull, .. } = small_yard()
    (id, (bo, _)) = (open_release(dev, "1.0", []), invited("bo", :developer))
    tab = dev.open_tab("/releases/{id}")
    tab.set_network(:late_request(2s))
    enter(tab, 1, "8001")
    bo.send(entering(id, hull, "8002"))
    wait(15s)
    expect tab.has_text(css("body"), "changed by someone else, so yours wasn't saved")
    expect tab.texts(css("td.result-cell")) == ["8002", ""]
  })
}

test "a result doesn't overwrite one that arrived behind the field while it was being typed" {
  play(() => {
    Yard { dev, hull, .. } = small_yard()
    (id, (bo, _)) = (open_release(dev, "1.0", []), invited("bo", :developer))
    tab = dev.open_tab("/releases/{id}")
    tab.double_click(result_cell(1))
    tab.type(css("tbody input"), "8001")
    bo.send(entering(id, hull, "8002"))
    wait(15s)
    tab.press("enter")
    expect tab.has_text(css("body"), "changed by someone else, so yours wasn't saved")
    expect tab.texts(css("td.result-cell")) == ["8002", ""]
  })
}

test "results that are typed quickly on a bad network are saved in order" {
  set_time_limit(120s)
  play(() => {
    dev = small_yard().dev
    id = open_release(dev, "1.0", [])
    tab = dev.open_tab("/releases/{id}")
    tab.set_network(each(:late_request(3s), :lost_reply(1), :lost_request(1)))
    enter(tab, 1, "8100")
    enter(tab, 1, "8001")
    enter(tab, 2, "300")
    tab.click("Record verdict")
    tab.click("Record a pass")
    wait(1m)
    expect shown(dev, id).passed == true
  })
}

test "a result that's still being typed counts when the verdict is asked for" {
  play(() => {
    Yard { dev, hull, .. } = small_yard()
    tank = case_named(dev, "Tank")
    id = open_release(dev, "1.0", [(hull, "8000"), (tank, "300")])
    tab = dev.open_tab("/releases/{id}")
    tab.double_click(result_cell(2))
    tab.type(css("tbody input"), "400")
    tab.click("Record verdict")
    tab.click("Record a fail")
    expect shown(dev, id).passed == false
  })
}

// ## Which result is picked
// These use a real browser's layout. A person aims at a point of the window, and stays there
// whatever the page does meanwhile.

// A developer who has opened release 1.1 from the list of releases.
data Desk { dev: TestClient, id: Text, tab: BrowserTab }

fn desk_at(dev: TestClient, id: Str, width: Int, height: Int) -> Desk {
  tab = dev.open_tab("/releases")
  tab.resize(width, height)
  tab.click("1.1")
  Desk { dev, id, tab }
}

// 1.1 has these results for Tank 1, Tank 2 and so on, which are each 300 ± 10, and a blank is no
// result. The hull is retired, so that the table has only tanks.
fn desk_with_tanks(results: [Text], width: Int, height: Int) -> Desk {
  Yard { ann, dev, hull } = hull_yard()
  ann.send(Server.cases.retire(hull, "Sold"))
  ids = List.filled_by(results.size, i => ann.send(adding_case("Tank {i + 1}", "300", "10")))
  entered = List.filled_by(ids.size, i => (ids[i][..], results[i][..]))
  desk_at(dev, open_release(dev, "1.1", entered.filter(it => not it.1.is_empty())), width, height)
}

fn Desk.saved(self) -> List<Text> { saved_results(@dev, @id) }

fn Desk.forecast(self) -> Text { @tab.texts(css(".notice strong")).join(" ") }

fn Desk.type(self, text: Str) {
  for character in text.chars { @tab.press("{character}") }
}

// From the window's top left corner.
data Spot { x: F64, y: F64 }

fn middle_of(box: BoundingBox) -> Spot {
  Spot { x: box.x + box.width / 2.0, y: box.y + box.height / 2.0 }
}

// The first case's row is 1.
fn Desk.result(self, row: Int) -> Spot { middle_of(@tab.bounding_box(result_cell(row))) }

// A step that's aimed at a cell would scroll it into view first, so these are aimed at the page.
fn Desk.move_to(self, spot: Spot) {
  page = @tab.bounding_box(css("html"))
  @tab.point_at(css("html"), spot.x - page.x, spot.y - page.y)
}

fn Desk.click(self, spot: Spot) {
  @move_to(spot)
  @tab.pointer_down()
  wait(100ms)
  @tab.pointer_up()
}

fn Desk.double_click(self, spot: Spot) {
  @move_to(spot)
  @tab.double_click(css("html"))
}

test "the first click in a long table picks the result that's under it" {
  set_time_limit(2m)
  play(() => {
    var results = List.filled_by(20, i => Text(if i == 3 { "320" } else { "300" }))
    (width, height) = each((1280, 800), (1366, 650), (1920, 950))
    desk = desk_with_tanks(results, width, height)
    if each(true, false) { desk.click(desk.result(3)) } else { desk.double_click(desk.result(3)) }
    desk.type("305")
    desk.tab.press("enter")
    results[2] = "305"
    expect desk.saved() == results and desk.forecast() == "This would fail."
  })
}

test "the click that saves a release's first result picks the result that's under it" {
  play(() => {
    dev = small_yard().dev
    desk = desk_at(dev, open_release(dev, "1.1", []), 1280, 800)
    for (row, text) in [(1, "8001"), (2, "301")] {
      desk.click(desk.result(row))
      desk.type(text)
    }

    desk.tab.press("enter")
    expect desk.saved() == ["8001", "301"] and desk.forecast() == "Ready to pass."
  })
}

test "a tap on the next result saves the one that was typed, or says that it wasn't kept" {
  set_time_limit(2m)
  play(() => {
    dev = small_yard().dev
    dev.open_tab("/", browser: "phone").close()
    desk = Desk { dev, id: open_release(dev, "1.1", []), tab: open_blank_tab(browser: "phone") }
    tab = desk.tab
    tab.add_touch_screen()
    tab.resize(390, 800)
    tab.visit("/releases/{desk.id}")
    for (row, text) in [(1, "8001"), (2, "301")] {
      tab.tap(result_cell(row))
      desk.type(text)
    }

    tab.press("enter")
    expect desk.saved() == ["8001", "301"] and not tab.screen().contains("may not have been saved")

    for text in ["8025", "8,002"] {
      tab.tap(result_cell(1))
      tab.type(css("tbody input"), text)
      tab.tap(result_cell(2))
      expect desk.saved() == ["8025", "301"] and desk.forecast() == "This would fail."
      expect tab.value(css("tbody input")) == "301"
    }

    expect tab.is_visible("“8,002” wasn't kept.")
  })
}

test "going back or reloading saves the result that was being typed" {
  play(() => {
    Yard { dev, hull, .. } = small_yard()
    desk = desk_at(dev, open_release(dev, "1.1", [(hull, "8001")]), 1280, 800)
    desk.click(desk.result(1))
    desk.type("8025")
    if each(true, false) { desk.tab.back() } else { desk.tab.reload() }
    expect desk.saved() == ["8025", ""]
  })
}

// On the narrow ones, the words above the table wrap differently as results come in.
table Screen | width: Int | height: Int {
  laptop     | 1366       | 650
  half       | 580        | 700
  phone      | 390        | 800
  desktop    | 1920       | 950
}

type Scroll = stay | page_down | page_up | table_down | table_up

// Of the results that are in view, the first and the last may only be partly so.
type Aim = top_of_first | bottom_of_last | middle(Int)
type Press = click | shaky_click | double_click | tap

// `fraction` is what follows the number that tells one visit from another.
table Typed | fraction: Str      | is_number: Bool {
  short     | ""                 | true
  long      | ".123456789012345" | true
  failing   | "0"                | true
  comma     | ",5"               | false
}

// With `next_press`, the field is still open when the next visit begins.
type Leaving = next_press | enter | escape | tab | press_outside | back_and_forward

data Visit { scroll: Scroll, aim: Aim, press: Press, typed: Typed, leaving: Leaving }

// The highest and the lowest that a result can be pressed, clear of the bars and messages.
fn Desk.open_stretch(self, screen: Screen) -> (F64, F64) {
  above = @tab.bounding_boxes(css(".shell > header, thead th")).map(foot_of)
  top = above.max() else 0.0
  below =
    @tab.bounding_boxes(css("nav, .toasts, [role=alert]")).map(it => it.y).filter(y => y > top)
  table_foot = min(F64(screen.height), foot_of(@tab.bounding_box(css(".result-grid"))))
  (top + 2.0, min(below.min() else table_foot, table_foot) - 4.0)
}

// A point of some result other than `busy`, and which result that is, from 0.
fn Desk.take_aim(self, screen: Screen, aim: Aim, busy: Int?) -> (Int, Spot) {
  (top, bottom) = @open_stretch(screen)
  cells = @tab.bounding_boxes(css(".result-cell"))
  rows = List
    .filled_by(cells.size, i => Int(i))
    .filter(i => i != busy and foot_of(cells[i]) > top + 4.0 and cells[i].y < bottom - 4.0)
  row = rows[
    match aim {
      :top_of_first => 0
      :bottom_of_last => rows.size - 1
      :middle(n) => n.floor_mod(rows.size)
    }
  ]

  (high, low) = (max(top, cells[row].y + 2.0), min(bottom, foot_of(cells[row]) - 2.0))
  y = match aim {
    :top_of_first => high
    :bottom_of_last => low
    :middle(_) => (high + low) / 2.0
  }

  (row, Spot { ..middle_of(cells[row]), y })
}

fn Desk.scroll(self, scroll: Scroll) {
  (target, pixels) = match scroll {
    :stay => return
    :page_down => (".shell > header", 90.0)
    :page_up => (".shell > header", -70.0)
    :table_down => ("thead th:first-child", 130.0)
    :table_up => ("thead th:first-child", -50.0)
  }

  @tab.scroll_by(css(target), 0.0, pixels)
}

fn Desk.press(self, press: Press, spot: Spot) {
  match press {
    :click => @click(spot)
    :double_click => @double_click(spot)
    :tap => {
      page = @tab.bounding_box(css("html"))
      @tab.finger_down(css("html"), spot.x - page.x, spot.y - page.y)
      @tab.finger_up()

      // A finger has no keys until there's a field, and that opens with the caret at its end.
      expect @tab.is_focused(css("tbody input"))
      @tab.press("ctrl+a")
    }
    :shaky_click => {
      @move_to(spot)
      @tab.pointer_down()
      @move_to(Spot { x: spot.x + 1.0, y: spot.y + 3.0 })
      @tab.pointer_up()
    }
  }
}

// The words have to be in the window, and not just somewhere on the page.
fn Desk.check_refused(self, screen: Screen, text: Str) {
  expect @tab.bounding_boxes(css("body *", text: "“{text}” wasn't kept."))
    .any(it => it.y >= 0.0 and foot_of(it) <= F64(screen.height))

  // A real click on the toast would leave the field that's open.
  if @tab.count(css(".toast")) > 0 { @tab.fire_event(css(".toast button"), "click") }
}

// Each number has to end up under the case that was pressed, unless it's canceled or the screen
// says that it wasn't kept. No other result may change.
fn check_visits(screen: Screen, case_count: Int, visits: [Visit]) {
  var expected = List.filled(case_count, Text(""))
  desk = desk_with_tanks(expected, screen.width, screen.height)
  var busy: Int? = none, refused: Text? = none
  for n, visit in visits {
    desk.scroll(visit.scroll)
    (row, spot) = desk.take_aim(screen, visit.aim, busy)
    desk.press(visit.press, spot)
    expect desk.saved() == expected
    if refused is some(text) { desk.check_refused(screen, text) }

    text = "{301 + n}{visit.typed.fraction}"
    desk.type(text)
    match visit.leaving {
      :next_press => {}
      :enter => desk.tab.press("enter")
      :escape => desk.tab.press("escape")
      :tab => desk.tab.press("tab")
      :press_outside => desk.click(Spot { x: 3.0, y: 300.0 })
      :back_and_forward => {
        desk.tab.back()
        desk.tab.forward()
      }
    }

    is_canceled = visit.leaving is :escape
    if visit.typed.is_number and not is_canceled { expected[row] = text }
    refused = if visit.typed.is_number or is_canceled { none } else { text }
    busy = if visit.leaving is :next_press or refused is not none { row } else { none }
  }

  desk.tab.press("enter")
  expect desk.saved() == expected
}

type Visits = List<Visit> where 1 <= it.size <= 5

test "any number is saved under the case that was pressed, and no other" (
  screen: Screen,
  is_long: Bool,
  visits: Visits,
) {
  set_time_limit(3m)
  play(() => check_visits(screen, if is_long { 20 } else { 3 }, visits))
}

test "a number goes to the case that was pressed, on each screen and where the table moves most" {
  set_time_limit(3m)
  play(() => {
    press = each(Press.all)
    steps: [(Scroll, Aim, Typed)] = [
      (:stay, :middle(1), :short),
      (:stay, :top_of_first, :failing),
      (:stay, :bottom_of_last, :long),
      (:table_down, :top_of_first, :comma),
      (:page_down, :bottom_of_last, :short),
    ]

    check_visits(each(Screen.all), 20, steps.map(((scroll, aim, typed)) => Visit {
      scroll,
      aim,
      press,
      typed,
      leaving: :next_press,
    }))
  })
}

test "a number goes to the case that was pressed, however its field is left" {
  set_time_limit(3m)
  play(() => {
    leaving = each(Leaving.all)
    check_visits(:laptop, 3, [Typed.failing, :comma, :short].map(typed => Visit {
      scroll: :stay,
      aim: :top_of_first,
      press: :click,
      typed,
      leaving,
    }))
  })
}

test "a drag or a click with Shift still selects a block of results" {
  play(() => {
    desk = desk_with_tanks(List.filled(20, Text("300")), 1366, 650)
    if each(true, false) {
      desk.move_to(desk.result(2))
      desk.tab.pointer_down()
      desk.move_to(desk.result(4))
      desk.tab.pointer_up()
    } else {
      desk.click(desk.result(2))
      desk.tab.key_down("shift")
      desk.click(desk.result(4))
      desk.tab.key_up("shift")
    }

    desk.move_to(desk.result(6))
    desk.tab.press("delete")
    expect desk.saved()[..6] == ["300", "", "", "", "300", "300"]
  })
}

test "a case's name in a long table opens at the first click" {
  play(() => {
    desk = desk_with_tanks(List.filled(20, Text("300")), 1366, 650)
    desk.click(middle_of(desk.tab.bounding_box(css("a", text: "Tank 3"))))
    expect desk.tab.title() == "Tank 3"
  })
}

test "a number for a case that has just been retired doesn't go to the next case" {
  play(() => {
    Yard { ann, dev, hull } = small_yard()
    tank = case_named(dev, "Tank")
    desk = desk_at(dev, open_release(dev, "1.1", [(tank, "400")]), 1280, 800)
    desk.click(desk.result(1))
    ann.send(Server.cases.retire(hull, "Sold"))
    wait(15s)
    desk.type("301")
    desk.tab.press("enter")
    expect desk.saved() == ["400"]
    expect desk.tab.is_visible("“Hull” has been retired, so it takes no more results.")
  })
}

test "whichever case goes or comes back, and whenever, a number only goes to the one that was clicked" {
  set_time_limit(2m)
  play(() => {
    Yard { ann, dev, hull } = small_yard()
    tank = case_named(dev, "Tank")
    (trim, mast) =
      (ann.send(adding_case("Trim", "1", "1")), ann.send(adding_case("Mast", "1", "1")))
    ann.send(Server.cases.retire(hull, "Sold"))
    desk = desk_at(dev, open_release(dev, "1.1", []), 1280, 800)
    (row, clicked) = each((2, trim), (3, mast))
    desk.click(desk.result(row))
    (first_keys, last_keys) = each(("", "12"), ("1", "2"))
    desk.type(first_keys)

    changed = each(hull, tank, trim, mast)
    ann.send(
      if changed == hull { restoring(ann, hull) } else { Server.cases.retire(changed, "Sold") }
    )
    wait(15s)
    desk.type(last_keys)
    desk.tab.press("enter")
    saved = sheet_of(dev, desk.id).results.map((case_id, value) => (case_id, "{value}"))
    if changed == clicked {
      expect saved.is_empty() and desk.tab.has_text(css("body"), "has been retired")
    } else {
      expect saved == [(clicked, "12")]
    }
  })
}
