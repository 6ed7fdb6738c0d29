import ../../share/number { number }
import ../../share/target { target }
import ../../src/drift { Point }

// Results that were each judged against 100 ± `tolerance`.
fn drift_with(values: [Str], tolerance: Str = "10") -> Drift {
  points = values.map(value => Point {
    release_id: value,
    release: "1.0",
    value: number(value),
    step: none,
    target: target("100", tolerance),
  })

  Drift { condition: :steady, latest: points.last()?.value, points }
}

fn Plot.heights(self) -> List<F64> { @columns.filter_map(it => it.offset()).map(it => @y(it)) }
fn Plot.tick_texts(self) -> Text { @ticks().map(tick => tick.signed()).join(" ") }

test "the tolerance fills the chart while every result is within it" {
  plot = plot_of(drift_with(["100", "105", "90"]), target("100", "10"), :as_judged)
  expect plot.heights() == [50.0, 28.0, 94.0] and plot.tick_texts() == "+10 0 -10"
}

test "an old spike goes off the scale, but the newest result never does" {
  spiked = plot_of(drift_with(["900", "115"]), target("100", "10"), :as_judged)
  expect spiked.heights() == [2.0, 28.0] and spiked.tick_texts() == "+30 +10 0 -10 -30"
  broken = plot_of(drift_with(["100", "900"]), target("100", "10"), :as_judged)
  expect broken.heights() == [50.0, 6.0] and broken.tick_texts() == "+800 0 -800"
}

test "a case with no tolerance can still be drawn" {
  expect plot_of(drift_with(["100"], "0"), target("100", "0"), :as_judged).heights() == [50.0]
  expect plot_of(drift_with(["102", "100"], "0"), target("100", "0"), :today).heights()
    == [6.0, 50.0]
}

test "an earlier band only lengthens the scale if it fits within three of today's tolerances" {
  expect ["30", "31"].map(earlier => {
    plot_of(drift_with(["105"], earlier), target("100", "10"), :as_judged).tick_texts()
  }) == ["+30 +10 0 -10 -30", "+10 0 -10"]
}

test "with no tolerance today and an exact result, the scale fits the results and not their band" {
  plot = plot_of(drift_with(["102", "100"], "1000"), target("100", "0"), :as_judged)
  expect plot.tick_texts() == "+2 0 -2" and plot.heights() == [6.0, 50.0, 50.0]
}

test "after a revision, the chart ends with the latest result against the new answer" {
  plot = plot_of(drift_with(["100", "105"]), target("110", "10"), :as_judged)
  expect plot.heights() == [50.0, 28.0, 72.0]
  expect plot.columns.filter(it => it.is_revised).map(it => it.label) == ["Now"]
  expect plot_of(drift_with(["100", "105"]), target("110", "10"), :today).heights() == [94.0, 72.0]
}

fn slots_for(names: [Str], room: Int) -> List<Text> {
  columns = names.map(label => Column {
    label,
    value: none,
    step: none,
    target: target("1", "1"),
    is_revised: false,
  })

  (Plot { columns, reach: 1 }).name_slots(room)
    .map(it => "{names[it.index]}: {it.left} to {it.right}")
}

test "names share out the chart's width, and a long one displaces only those in its way" {
  expect slots_for(["1.0", "1.1"], 100) == ["1.0: 0 to 49.5", "1.1: 50.5 to 100"]
  expect slots_for(["1.0", "1.1", "1.2", "2027.01.08-hotfix-build7"], 40)
    == ["1.0: 0 to 26.25", "2027.01.08-hotfix-build7: 28.75 to 100"]
  expect slots_for([], 40).is_empty()
}
