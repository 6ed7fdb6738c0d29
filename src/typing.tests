// Typing results into an open release, as a real browser lays it out. A person aims at a point of
// the window, and stays there whatever the page does meanwhile.
import test_tabs { BoundingBox, BrowserTab, css }
import server/scenarios { TestClient, wait }
import ./cases { adding_case }
import ./main { play }
import ./people { invited }
import ./release_reports { result_cell }
import ./releases { open_release, sheet_of, small_yard }

with scenarios, test_tabs

// A developer with release 1.1 on their screen.
data Desk { dev: TestClient, id: Text, tab: BrowserTab }

fn desk_at(dev: TestClient, id: Str, width: Int, height: Int) -> Desk {
  tab = dev.open_tab("/releases/{id}")
  tab.resize(width, height)
  Desk { dev, id, tab }
}

// Starts 1.1 with these results for Tank 1, Tank 2 and so on, which are each 300 ± 10. A blank is
// no result.
fn tanks_with(results: [Text]) -> (TestClient, Text) {
  ((ann, _), (dev, _)) = (invited("ann", :architect), invited("dev", :developer))
  ids = List.filled_by(results.size, i => ann.send(adding_case("Tank {i + 1}", "300", "10")))
  entered = List.filled_by(ids.size, i => (ids[i][..], results[i][..]))
  (dev, open_release(dev, "1.1", entered.filter(it => not it.1.is_empty())))
}

// What the server has, in the table's order.
fn Desk.saved(self) -> List<Text> {
  sheet = sheet_of(@dev, @id)
  sheet.standards.map(it => sheet.results.get(it.case_id).map(value => "{value}") else "")
}

fn Desk.forecast(self) -> Text { @tab.texts(css(".notice strong")).join(" ") }

fn Desk.type(self, text: Str) {
  for character in text.chars { @tab.press("{character}") }
}

// From the window's top left corner.
data Spot { x: F64, y: F64 }

fn middle_of(box: BoundingBox) -> Spot {
  Spot { x: box.x + box.width / 2.0, y: box.y + box.height / 2.0 }
}

// The first case's row is 1.
fn Desk.result(self, row: Int) -> Spot { middle_of(@tab.bounding_box(result_cell(row))) }

// A step that's aimed at a cell would scroll it into view first, so these are aimed at the page.
fn Desk.move_to(self, spot: Spot) {
  page = @tab.bounding_box(css("html"))
  @tab.point_at(css("html"), spot.x - page.x, spot.y - page.y)
}

fn Desk.click(self, spot: Spot) {
  @move_to(spot)
  @tab.pointer_down()
  wait(100ms)
  @tab.pointer_up()
}

fn Desk.double_click(self, spot: Spot) {
  @move_to(spot)
  @tab.double_click(css("html"))
}

test "the first click in a long table picks the result that's under it" {
  set_time_limit(2m)
  play(() => {
    var results = List.filled_by(20, i => Text(if i == 3 { "320" } else { "300" }))
    (dev, id) = tanks_with(results)
    (width, height) = each((1280, 800), (1366, 650), (1920, 950))
    desk = desk_at(dev, id, width, height)
    if each(true, false) { desk.click(desk.result(3)) } else { desk.double_click(desk.result(3)) }
    desk.type("305")
    desk.tab.press("enter")
    results[2] = "305"
    expect desk.saved() == results and desk.forecast() == "This would fail."
  })
}

test "so does the click that saves a release's first result" {
  play(() => {
    dev = small_yard().dev
    desk = desk_at(dev, open_release(dev, "1.1", []), 1280, 800)
    for (row, text) in [(1, "8001"), (2, "301")] {
      desk.click(desk.result(row))
      desk.type(text)
    }

    desk.tab.press("enter")
    expect desk.saved() == ["8001", "301"] and desk.forecast() == "Ready to pass."
  })
}
