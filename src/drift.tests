import ../share/number { number }
import ../share/sheet { Sheet }
import ../share/target { target }

// Releases "1", "2" and so on, each judged against 100 ± 10. A blank is a missing result.
fn releases_with(values: [Str]) -> List<JudgedRelease> {
  standard = Standard {
    case_id: "hull",
    name: "Hull",
    unit: "t",
    answer_number: 1,
    target: target("100", "10"),
  }

  List.filled_by(values.size, i => {
    var sheet = Sheet { standards: [standard], results: Map() }
    if not values[i].is_empty() { sheet.results["hull"] = number(values[i]) }
    JudgedRelease { id: "{i + 1}", name: "{i + 1}", notes: "", sheet }
  })
}

fn drift_with(values: [Str], answer: Str = "100", tolerance: Str = "10") -> Drift {
  drift_of(points_by_case(releases_with(values))["hull"], target(answer, tolerance))
}

fn Drift.share_texts(self) -> List<Text> { @shares.map(it => "{it.release}: {it.amount.plain()}") }

test "the largest shares come first, and the fewest that make most of the drift are marked" {
  drift = drift_with(["99", "97", "97", "93", "91", "89"])
  expect drift.offset.signed() == "-11" and drift.condition == :outside
  expect drift.share_texts() == ["4: 4", "6: 2", "5: 2", "2: 2", "1: 1"]
  expect drift.main_count == 2
  expect drift.shares.filter(share => share.is_first).map(share => share.release) == ["1"]
}

test "exactly half of a drift isn't most of it, and a hair more is" {
  expect drift_with(["100.4", "100.7", "100.8"]).main_count == 2
  expect drift_with(["1100.000000000000001", "2100.000000000000001"]).main_count == 1
}

test "a step is from the last release that had a result" {
  drift = drift_with(["", "101", "", "104"])
  expect drift.points.map(point => point.step?.signed() else "none")
    == ["none", "none", "none", "+3"]
  expect drift.share_texts() == ["4: 3", "2: 1"]
}

test "drift is from today's answer, and each point keeps the answer of its day" {
  drift = drift_with(["100", "104"], answer: "90")
  expect drift.offset.signed() == "+14" and drift.condition == :outside
  expect drift.share_texts() == ["1: 10", "2: 4"]
  expect drift.points.all(point => point.target == target("100", "10"))
}

test "a case is near its limit from 80% of its tolerance" {
  expect drift_with([each("108", "110", "92", "90")]).condition == :near_limit
  expect drift_with([each("107.99", "92.01", "100")]).condition == :steady
  expect drift_with(["100"], tolerance: "0").condition == :steady
}

test "a case is creeping after three changes away from the answer, once they matter" {
  expect drift_with(["100", "101", "102", "102", "102.5"]).condition == :creeping
  expect drift_with(["100", "99", "98", "97"]).condition == :creeping
  expect drift_with(["100", "101", "102", "102.4"]).condition == :steady
  expect drift_with(["100", "103", "106"]).condition == :steady
  expect drift_with(["107", "106", "105", "104"]).condition == :steady
  expect drift_with(["100", "103", "102", "104", "105"]).condition == :steady
}

test "a change goes away from the answer if it ends further from it, on whichever side" {
  expect drift_with(["91", "95", "99", "103"]).condition == :steady
  expect drift_with(["95", "101", "102", "103"]).condition == :steady
  expect drift_with(["99", "101", "102", "103"]).condition == :steady
  expect drift_with(["99", "102", "103", "104"]).condition == :creeping
  expect drift_with(["101", "98", "103", "96"]).condition == :creeping
}

test "a case that the newest release left out is missing, and one that none has had is untested" {
  drift = drift_with(["103", ""])
  expect drift.condition == :missing and drift.latest == number("103")
  expect drift_with([""]).condition == :missing
  expect drift_of([], target("1", "1")).condition == :untested
}
