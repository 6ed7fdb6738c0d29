// Long results on the screens that show them, as a real browser lays them out.
import test_tabs { BrowserTab, css }
import server/scenarios { TestClient }
import ./helpers/requests {
  adding_case, case_named, judging_as_shown, loading_as_shown, log_release, open_release,
  release_named, revise,
}
import ./helpers/screens { rows_of }
import ./helpers/yards { Yard, long_run, small_yard, yard_for_long_run }
import ./main { play }

with scenarios, test_tabs

const next_long_run = """
  Hull,8002.123456789012
  Trim,-0.413418624590787
  Still-water bending moment,413304.5669314209
  Friction,0.001538324309523
  """

// Loads `long_run` into 1.1 and has that judged. It returns the id of 1.2, which has the next run
// and is open.
fn load_long_runs(dev: TestClient) -> Text {
  earlier = release_named(dev, "1.1")
  dev.send(loading_as_shown(dev, earlier, long_run))
  dev.send(judging_as_shown(dev, earlier))
  id = open_release(dev, "1.2", [])
  dev.send(loading_as_shown(dev, id, next_long_run))
  id
}

// Nothing in the table has to be scrolled to, or is cut off by its cell.
fn check_table_fits(tab: BrowserTab) {
  expect not tab.overflows_horizontally(css("html, .results, .results th, .results td"))
  table = tab.bounding_box(css(".results"))
  expect table.x >= 0.0 and table.x + table.width <= 1280.0
  expect tab.bounding_boxes(css(".results .gauge-figure, .results button"))
    .all(it => it.x + it.width <= table.x + table.width)
}

test "at 1280 pixels, a release's table has every digit, each percentage and each button in view" {
  set_time_limit(2m)
  play(() => {
    dev = yard_for_long_run().dev
    id = load_long_runs(dev)
    rows: List<Text> = [
      "Hull | 8002.123456789012 | Loaded | 8002.123456789012 | 0 | 8000 ± 10 t | +2.123456789012 | 21%",
      "Trim | -0.413418624590787 | Loaded | -0.414778831299626 | +0.001360206708839 | -0.42 ± 0.02 m | +0.006581375409213 | 33%",
      "Still-water bending moment | 413304.5669314209 | Loaded | 413239.96255466354 | +64.60437675736 | 412500 kN·m ± 0.5% | +804.5669314209 | 39%",
      "Friction | 0.001538324309523 | Loaded | 0.00153924252271 | -0.000000918213187 | 0.001532 ± 1% | +0.000006324309523 | 41%",
    ]

    tab = dev.open_tab("/releases/{id}")
    tab.resize(1280, 800)
    check_table_fits(tab)
    expect rows_of(tab) == rows

    dev.send(judging_as_shown(dev, id))
    tab.reload()
    check_table_fits(tab)
    expect rows_of(tab) == rows.map(row => "{row} | ") and tab.is_visible("Correct Friction")
  })
}

const longest = "888888888888888.888888888888888"

test "at 1280 pixels, a release's table fits even the longest name, unit and numbers" {
  set_time_limit(2m)
  play(() => {
    Yard { ann, dev, .. } = small_yard()
    (answer, tolerance) = each(("1", "1"), ("-{longest}", longest))
    case_id = ann.send(adding_case("W".repeat(80), answer, tolerance, unit: "W".repeat(12)))
    _ = log_release(dev, "1.1", [(case_id, "-{longest}")])
    id = open_release(dev, "1.2", [(case_id, longest)])
    tab = dev.open_tab("/releases/{id}")
    tab.resize(1280, 800)
    check_table_fits(tab)

    dev.send(judging_as_shown(dev, id))
    revise(ann, case_id, longest, longest)
    tab.reload()
    check_table_fits(tab)
  })
}

// Each figure is on one line, inside its own column and the screen.
fn check_figures_fit(tab: BrowserTab, width: Int) {
  tab.resize(width, 800)
  expect not tab.overflows_horizontally(css("html, .stats, .stats dd"))
  (figures, lines) = (tab.bounding_boxes(css(".stats span")), tab.bounding_boxes(css(".stats dt")))
  for i, figure in figures {
    expect figure.x >= 0.0 and figure.x + figure.width <= F64(width)
    expect figure.height < 2.0 * lines[i].height
  }
}

test "each of a case's figures is whole and on one line, on a phone or any other screen" {
  set_time_limit(2m)
  play(() => {
    dev = yard_for_long_run().dev
    dev.send(judging_as_shown(dev, load_long_runs(dev)))
    tab = dev.open_tab("/cases/{case_named(dev, "Trim")}")
    for width in [320, 390, 800, 1280] { check_figures_fit(tab, width) }
    expect tab.texts(css(".stats dt + dd"))
      == ["-0.42 m", "-0.413418624590787 m", "+0.001360206708839 m", "+0.006581375409213 m"]
  })
}

test "a case's longest figures, with the longest unit, are each whole and on one line" {
  set_time_limit(2m)
  play(() => {
    Yard { ann, dev, .. } = small_yard()
    case_id = ann.send(adding_case("Mast", "-{longest}", longest, unit: "W".repeat(12)))
    _ = log_release(dev, "1.1", [(case_id, "-{longest}")])
    _ = log_release(dev, "1.2", [(case_id, longest)])
    tab = dev.open_tab("/cases/{case_id}")
    for width in [1280, 800, 320, 390] { check_figures_fit(tab, width) }

    // Under Results, 1.2's result and differences are no taller than 1.1's "0" from the answer.
    heights = tab.bounding_boxes(css(".case-results td:nth-child(n + 3):nth-child(-n + 5)"))
      .map(cell => cell.height)
    expect heights.size >= 5 and heights.all(height => height <= heights[heights.size - 1] + 1.0)
  })
}
