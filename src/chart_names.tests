// The releases' names under a chart, as a real browser lays them out.
import test_tabs { BrowserTab, css }
import server/scenarios
import ./main { play }
import ./releases { Yard, log_release, small_yard }
import ./cases

with scenarios, test_tabs

// Opens the overview and the hull's screen, once the hull alone has results in these releases.
fn tabs_with(names: [Text]) -> List<BrowserTab> {
  Yard { ann, dev, hull, tank } = small_yard()
  ann.send(Server.cases.retire(tank, "Scrapped"))
  for i, name in names { _ = log_release(dev, name, [(hull, "{8000 + i % 7}")]) }
  [dev.open_tab("/"), dev.open_tab("/cases/{hull}")]
}

fn check_names_fit(tab: BrowserTab, width: Int) {
  tab.resize(width, 800)
  card = tab.bounding_box(css(".card"))
  names = tab.bounding_boxes(css(".release"))
  expect not names.is_empty()
  for i, name in names {
    expect card.x < name.x and name.x + name.width < card.x + card.width
    expect name.y + name.height < card.y + card.height
    expect not names[..i].any(other => other.overlaps(name))
  }
}

test "a long name stays inside its card on a phone, and its point's tip has it whole" {
  play(() => {
    for tab in tabs_with(["1.0", "1.1", "1.2", "2027.01.08-hotfix-build7"]) {
      check_names_fit(tab, 390)
      tip = tab.attribute(css("svg > :nth-last-child(1 of .hover)"), "data-tip") else ""
      expect tip.starts_with("2027.01.08-hotfix-build7: 8003 t.")
    }
  })
}
