// Reads the page's screens back, and works their controls, for any scene that needs to.
import test_tabs { BoundingBox, BrowserTab, css }
import server/scenarios { TestClient }

// ## Any screen

// Each row of a table, with bars between its cells.
pub fn rows_of(tab: BrowserTab) -> List<Text> {
  width = tab.count(css("thead th"))
  tab.texts(css("tbody td, tbody th")).chunks(width).map(cells => cells.join(" | "))
}

pub fn foot_of(box: BoundingBox) -> F64 { box.y + box.height }

// ## A case

// The lines of each entry in a case's list of retirements.
pub fn retirements_on(tab: BrowserTab) -> List<Text> { tab.texts(css(".retirements li div > *")) }

// One attribute of each element of a kind in a chart, from left to right.
pub fn drawn(tab: BrowserTab, kind: Str, name: Str) -> List<Text> {
  List.filled_by(tab.count(css(kind)), i => {
    tab.attribute(css("svg > :nth-child({i + 1} of {kind})"), name) else "none"
  })
}

// ## A release

// The cell for a case's result in an open release, where the first case is 1.
pub fn result_cell(row: Int) -> Text {
  css("tbody tr:nth-child({row} of :has(.result-cell)) .result-cell")
}

pub fn enter(tab: BrowserTab, row: Int, text: Str) {
  tab.double_click(result_cell(row))
  tab.type(css("tbody input"), text)
  tab.press("enter")
}

// What a verdict's screen says of its outcome, and then of each retired case that it left out.
pub fn verdict_at(reader: TestClient, address: Str) -> List<Text> {
  tab = reader.open_tab(address)
  tab.texts(css(".alert p, .left-out li div > *"))
}

// How many results were loaded and typed, and then each row's mark.
pub fn marks_on(tab: BrowserTab) -> List<Text> { tab.texts(css(".source-counts, td.source-cell")) }

pub fn source_on(tab: BrowserTab, case_name: Str) -> Text {
  tab.click("Loaded: source of {case_name}")
  shown = tab.texts(css("dialog h2, dialog dd")).join(" | ").replace("\u{202f}", " ")
  tab.click("Close")
  shown
}

// ## Loading a run

pub fn previewing(developer: TestClient, id: Str, text: Str) -> BrowserTab {
  tab = developer.open_tab("/releases/{id}/load")
  tab.type("Or paste a run's output", text)
  tab.click("Preview")
  tab
}

pub fn choose(tab: BrowserTab, name: Str, contents: [u8]) {
  tab.add_file(name, "text/csv", contents)
  tab.type(css("input[type=file]"), name)
}
