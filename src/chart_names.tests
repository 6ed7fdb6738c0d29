// The releases' names under a chart, as a real browser lays them out.
import test_tabs { BrowserTab, css }
import server/scenarios
import ./cases
import ./helpers/requests { case_named, log_release, revise }
import ./helpers/yards { Yard, small_yard }
import ./main { play }

with scenarios, test_tabs

// Opens the overview and the hull's screen, once the hull alone has results in these releases.
fn tabs_with(names: [Text]) -> List<BrowserTab> {
  Yard { ann, dev, hull } = small_yard()
  tank = case_named(dev, "Tank")
  ann.send(Server.cases.retire(tank, "Scrapped"))
  for i, name in names { _ = log_release(dev, name, [(hull, "{8000 + i % 7}")]) }
  [dev.open_tab("/"), dev.open_tab("/cases/{hull}")]
}

fn check_names_fit(tab: BrowserTab, width: Int) {
  tab.resize(width, 800)
  card = tab.bounding_box(css(".card"))
  names = tab.bounding_boxes(css(".release"))
  expect not names.is_empty()
  for i, name in names {
    expect card.x < name.x and name.x + name.width < card.x + card.width
    expect name.y + name.height < card.y + card.height
    expect not names[..i].any(other => other.overlaps(name))
  }
}

test "a long name stays inside its card on a phone, and its point's tip has it whole" {
  play(() => {
    for tab in tabs_with(["1.0", "1.1", "1.2", "2027.01.08-hotfix-build7"]) {
      check_names_fit(tab, 390)
      expect tab.texts(css(".release")) == ["1.0", "2027.01.08-hotfix-build7"]
      tip = tab.attribute(css("svg > :nth-last-child(1 of .hover)"), "data-tip") else ""
      expect tip.starts_with("2027.01.08-hotfix-build7: 8003 t.")
    }
  })
}

test "a short name is whole, and centered under its point" {
  play(() => {
    for tab in tabs_with(["1.0", "1.1", "1.2", "1.3"]) {
      tab.resize(each(390, 1280), 800)
      (marks, names) = (tab.bounding_boxes(css(".mark")), tab.bounding_boxes(css(".release")))
      expect names.size == 4 and not tab.overflows_horizontally(css(".release"))
      for i, name in names {
        expect (name.x + name.width / 2.0 - marks[i].x - marks[i].width / 2.0).abs() < 1.0
      }
    }
  })
}

test "the words above a new answer stay inside the card too, after many releases" {
  play(() => {
    Yard { ann, dev, hull } = small_yard()
    for n in 0..50 { _ = log_release(dev, "1.{n}", [(hull, "8001")]) }
    revise(ann, hull, "8001", "10")
    tab = dev.open_tab("/cases/{hull}")
    tab.resize(390, 800)
    (card, words) = (tab.bounding_box(css(".card")), tab.bounding_box(css(".revision-name")))
    expect words.x + words.width < card.x + card.width
  })
}

table Letter | text: Str {
  narrow     | "i"
  digit      | "0"
  wide       | "W"
  kanji      | "版"
}

// A drawn number would mostly be small.
table Length | count: Int {
  longest    | 22
  long       | 12
  short      | 3
  bare       | 0
}

type Names = List<(Letter, Length)> where 1 <= it.size <= 40

// Each begins with its number, so that they all differ.
fn spelled(names: [(Letter, Length)]) -> List<Text> {
  List.filled_by(names.size, i => "{i}{names[i].0.text.repeat(names[i].1.count)}")
}

fn check_every_width(names: [Text]) {
  for tab in tabs_with(names) {
    for width in [320, 390, 800, 1280] { check_names_fit(tab, width) }
  }
}

test "any names stay inside the card and clear of each other, on any screen" (names: Names) {
  set_time_limit(3m)
  play(() => check_every_width(spelled(names)))
}

test "however many of the widest names a chart has, they stay inside its card and apart" {
  set_time_limit(2m)
  play(() => check_every_width(spelled(List.filled(each(1, 2, 30), (Letter.wide, Length.longest)))))
}
