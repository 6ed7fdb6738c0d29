// The first screen, read back against figures that were worked out by hand.
import test_tabs { BrowserTab, css, open_tab }
import server/scenarios { becomes_true }
import ./account { sign_in_by_form }
import ./cases
import ./helpers/requests { adding_case, case_named, log_release, revise }
import ./helpers/yards { Yard, drifting_yard, hull_yard, small_yard }
import ./main { play }
import ./people { invited }
import ./roles { Role }

with scenarios, test_tabs

test "the overview has the newest verdict, and each case's drift and chart" {
  play(() => {
    tab = drifting_yard().ann.open_tab("/")
    expect tab.texts(css("hgroup > *")) == ["Release 1.3 failed", "1 within tolerance, 1 outside."]
    expect tab.texts(css(".conditions dd")) == ["1", "0", "1"]
    expect tab.texts(css(".recent .success")) == ["1.0", "1.2"]
    expect tab.texts(css(".recent .danger")) == ["1.1", "1.3"]
    expect tab.texts(css(".case-card p")) == [
      "+11 t from the answer, 110% of the tolerance",
      "1.1 and 1.3 account for 64% of the drift.",
      "-0.6 m³ from the answer, 20% of the tolerance",
      "1.3 accounts for 100% of the drift.",
    ]

    // The tank's jump in 1.1 is off the scale, so it's an arrow and not a dot.
    expect tab.count(css(".step")) == 6 and tab.count(css(".mark")) == 7
    expect tab.texts(css(".symbol")) == ["▲"]
  })
}

test "releases are ranked by the tolerances that they used up, over the cases in use" {
  play(() => {
    Yard { ann, hull, .. } = drifting_yard()
    tab = ann.open_tab("/")

    // The hull began 0.1 tolerances out and gained 0.4, 0.3 and 0.3. 1.3 has 0.2 more from the
    // tank.
    expect tab.texts(css(".share a")) == ["1.3", "1.1", "1.2"]
    expect tab.texts(css(".share-figure")) == ["2 cases · 42%", "1 case · 33%", "1 case · 25%"]
    expect tab.is_visible("1.3 and 1.1 account for 75% of the drift that releases added.")
    expect tab.is_visible("8% of all the drift was already there in first results.")

    ann.send(Server.cases.retire(hull, "Sold"))
    expect becomes_true(15s, () => tab.texts(css(".share-figure")) == ["1 case · 100%"])
    expect tab.texts(css(".case-card h3")) == ["Tank"]
  })
}

test "a release with exactly half of the added drift doesn't have most of it" {
  play(() => {
    Yard { dev, hull, .. } = small_yard()
    tank = case_named(dev, "Tank")
    for i, value in ["8000", "8007", "8011", "8014"] {
      _ = log_release(dev, "1.{i}", [(hull, value), (tank, "300")])
    }

    expect dev.open_tab("/")
      .is_visible("1.1 and 1.2 account for 79% of the drift that releases added.")
  })
}

test "of two releases with equal parts of the drift, the later comes first" {
  play(() => {
    Yard { ann, dev, hull } = small_yard()
    tank = case_named(dev, "Tank")
    revise(ann, tank, "300", "10")

    _ = log_release(dev, "0.9", [(hull, "8000"), (tank, "300")])

    // In floats, 0.1 + 0.2 is more than 0.3.
    _ = log_release(dev, "1.0", [(hull, "8001"), (tank, "302")])
    _ = log_release(dev, "1.1", [(hull, "8004"), (tank, "302")])
    expect dev.open_tab("/").texts(css(".share.main a")) == ["1.1", "1.0"]
  })
}

// Each row of "Releases behind the drift", or of a case's "Where the drift came from".
fn blamed(tab: BrowserTab) -> List<Text> {
  tab.texts(css(".share a, .share-figure")).chunks(2).map(cells => cells.join(": "))
}

// The sentences of "Releases behind the drift".
fn blame_words(tab: BrowserTab) -> List<Text> {
  tab.texts(css(".columns > section:last-child > p:not(.footnote)"))
}

test "a release isn't blamed for what was already there in a new case's first result" {
  play(() => {
    Yard { ann, dev, hull } = hull_yard()
    _ = log_release(dev, "1.0", [(hull, "8000")])
    _ = log_release(dev, "1.1", [(hull, "8002")])
    gm = ann.send(adding_case("GM", "1.2", "0.01", unit: "m"))
    _ = log_release(dev, "1.2", [(hull, "8002"), (gm, "1.207")])
    tab = dev.open_tab("/")
    expect blamed(tab) == ["1.1: 1 case · 100%"]
    expect blame_words(tab) == [
      "1.1 accounts for 100% of the drift that releases added.",
      "78% of all the drift was already there in first results.",
    ]
    expect dev.open_tab("/cases/{gm}").is_visible("100% of the drift was already there in 1.2.")

    _ = log_release(dev, "1.3", [(hull, "8002"), (gm, "1.208")])
    tab.reload()
    expect blamed(tab) == ["1.1: 1 case · 67%", "1.3: 1 case · 33%"]
    expect blame_words(tab) == [
      "1.1 accounts for 67% of the drift that releases added.",
      "70% of all the drift was already there in first results.",
    ]

    _ = log_release(dev, "1.4", [(hull, "8002"), (gm, "1.197")])
    tab.reload()
    expect blamed(tab) == ["1.4: 1 case · 60%", "1.1: 1 case · 40%"]
    expect blame_words(tab) == ["1.4 accounts for 60% of the drift that releases added."]
  })
}

test "no release is listed unless one has added some drift, however little" {
  (first, second, rows, words): (Str, Str, List<Text>, List<Text>) = each(
    ("8000", "8000", [], ["Nothing has drifted from its checked answer."]),
    (
      "8004",
      "8004",
      [],
      [
        "No release has added any drift.",
        "100% of all the drift was already there in first results.",
      ],
    ),
    (
      "8004",
      "8004.001",
      ["1.1: 1 case · 100%"],
      [
        "1.1 accounts for 100% of the drift that releases added.",
        ">99% of all the drift was already there in first results.",
      ],
    ),
  )

  play(() => {
    Yard { dev, hull, .. } = hull_yard()
    for i, value in [first, second] { _ = log_release(dev, "1.{i}", [(hull, value)]) }
    tab = dev.open_tab("/")
    expect blamed(tab) == rows and blame_words(tab) == words
  })
}

test "more than four main releases are counted and not named, and the rest are shown on request" {
  play(() => {
    Yard { dev, hull, .. } = hull_yard()
    for n in 0..=8 { _ = log_release(dev, "1.{n}", [(hull, "{8000 + n}")]) }
    main: [Str] = ["1.8", "1.7", "1.6", "1.5", "1.4"]
    tab = dev.open_tab("/")
    expect blame_words(tab) == ["5 releases account for 63% of the drift that releases added."]
    expect blamed(tab) == main.map(name => "{name}: 1 case · 13%")
    expect tab.texts(css(".case-card .footnote")) == ["5 releases account for 63% of the drift."]

    tab.click("Hull")
    expect tab.is_visible("5 releases account for 63% of the drift.")
    expect blamed(tab) == main.map(name => "{name}: +1 t · 13%")
    tab.click("Show all 8")
    expect blamed(tab) == (main + ["1.3", "1.2", "1.1"]).map(name => "{name}: +1 t · 13%")
  })
}

// The overview's parts are floats and a case's are exact, so they could differ on a half.
test "the overview and a case's screen round half a percent of the drift alike" {
  (second, shares): (Str, [(Str, Str)]) = each(
    ("8001.13", [("+1.13", "57%"), ("+0.87", "44%")]),
    ("8001.99", [("+1.99", ">99%"), ("+0.01", "1%")]),
    ("8001.9899", [("+1.9899", "99%"), ("+0.0101", "1%")]),
    ("8001.9901", [("+1.9901", ">99%"), ("+0.0099", "<1%")]),
  )

  play(() => {
    Yard { dev, hull, .. } = hull_yard()
    for n, value in ["8000", second, "8002"] { _ = log_release(dev, "1.{n}", [(hull, value)]) }
    tab = dev.open_tab("/")
    expect blamed(tab) == ["1.1: 1 case · {shares[0].1}", "1.2: 1 case · {shares[1].1}"]
    tab.click("Hull")
    expect blamed(tab)
      == ["1.1: {shares[0].0} t · {shares[0].1}", "1.2: {shares[1].0} t · {shares[1].1}"]
  })
}

test "a part of the drift only reads 100% if it's all of it" {
  (second, card, shares): (Str, Str, List<Text>) = each(
    ("8002.13", ">99%", ["+2.126 t · >99%", "+0.004 t · <1%"]),
    ("8002.126", "100%", ["+2.126 t · 100%"]),
  )

  play(() => {
    Yard { dev, hull, .. } = hull_yard()
    for i, value in ["8002.126", second] { _ = log_release(dev, "1.{i + 1}", [(hull, value)]) }
    tab = dev.open_tab("/")
    expect tab.texts(css(".case-card .footnote"))
      == ["{card} of the drift was already there in 1.1."]
    tab.click("Hull")
    expect tab.texts(css(".share-figure")) == shares
  })
}

// How many of these texts call something 100%.
fn wholes_in(tab: BrowserTab, selector: Str) -> Int {
  tab.texts(css(selector)).count(text => text.contains("100%"))
}

// If these shares make one whole, it's in a row and in the sentence about most of the drift. Two
// equal ones are both needed for most of it, so there it's only in the sentence.
fn wholes_among(amounts: [Int]) -> Int {
  match amounts.filter(amount => amount > 0) {
    [_] => 2
    [one, other] if one == other => 1
    else => 0
  }
}

test "no figure about drift reads 100% unless it's all of it, whatever each release adds" {
  set_time_limit(2m)
  play(() => {
    Yard { dev, hull, .. } = hull_yard()

    // In thousandths of a tonne. The drift stays well within the tolerance.
    amounts: [Int] = [each(0, 1, 2_000), each(0, 1, 2_000), each(0, 2_000), each(0, 1)]
    for i in 0..amounts.size {
      _ = log_release(dev, "1.{i}", [(hull, "{8_000_000 + amounts[..i + 1].sum()}e-3")])
    }

    tab = dev.open_tab("/")
    (first, added) = (amounts[0], amounts[1..])
    was_all_there = first > 0 and added.sum() == 0
    expect wholes_in(tab, ".columns p, .share-figure") == wholes_among(added) + Int(was_all_there)

    // A card has only the sentence, and gives a first result its own figure.
    is_whole_on_card = was_all_there or first == 0 and wholes_among(added) > 0
    expect wholes_in(tab, ".case-card p") == Int(is_whole_on_card)
    tab.click("Hull")
    expect wholes_in(tab, ".columns p, .share-figure") == wholes_among(amounts)
  })
}

test "a percentage of a tolerance is rounded up to 100%, unlike a part of the drift" {
  play(() => {
    Yard { dev, hull, .. } = hull_yard()
    for i, value in ["8002.126", "8009.99"] { _ = log_release(dev, "1.{i + 1}", [(hull, value)]) }
    expect dev.open_tab("/").texts(css(".case-drift"))
      == ["+9.99 t from the answer, 100% of the tolerance"]
  })
}

test "a case with no tolerance is weighed against its whole drift, its first result included" {
  play(() => {
    Yard { ann, dev, hull } = hull_yard()
    frames = ann.send(adding_case("Frames", "12", "0", unit: ""))
    for i, (weight, count) in [("8000", "15"), ("8005", "15"), ("8005", "16")] {
      _ = log_release(dev, "1.{i}", [(hull, weight), (frames, count)])
    }

    tab = dev.open_tab("/")
    expect blamed(tab) == ["1.1: 1 case · 67%", "1.2: 1 case · 33%"]
    expect tab.is_visible("50% of all the drift was already there in first results.")
  })
}

test "a case's card doesn't say that a release accounts for its first result" {
  play(() => {
    Yard { dev, hull, .. } = hull_yard()
    for i, value in ["8004", "8007", "8009"] { _ = log_release(dev, "1.{i}", [(hull, value)]) }
    expect dev.open_tab("/").texts(css(".case-card .footnote"))
      == ["44% of the drift was already there in 1.0, and 1.1 accounts for 33%."]

    // The case's own screen has a row for each share, which says what the first one is.
    tab = dev.open_tab("/cases/{hull}")
    expect tab.is_visible("1.0 and 1.1 account for 78% of the drift.")
    expect tab.texts(css(".share small"))[0] == "Already there in the first result"
  })
}

test "a revised answer changes today's drift, but not the verdict" {
  play(() => {
    Yard { ann, dev, hull } = small_yard()
    tank = case_named(dev, "Tank")
    _ = log_release(dev, "1.0", [(hull, "8009"), (tank, "300")])
    revise(ann, tank, "301", "0")
    _ = ann.send(adding_case("Trim", "1", "0.1"))
    tab = dev.open_tab("/")
    expect tab.is_visible("Release 1.0 passed")
    expect tab.texts(css(".case-card h3")) == ["Tank", "Hull", "Trim"]
    expect tab.texts(css(".case-card .badge"))
      == ["Out of tolerance", "Near the limit", "No results yet"]
    expect tab.texts(css(".conditions dd")) == ["1", "1", "0"]
  })
}

test "cases with one status are ordered by how much of their tolerance is used" {
  play(() => {
    Yard { ann, dev, hull } = small_yard()
    tank = case_named(dev, "Tank")
    trim = ann.send(adding_case("Trim", "1", "0.1"))
    _ = log_release(dev, "1.0", [(hull, "8002"), (tank, "298.5"), (trim, "1.03")])
    expect dev.open_tab("/").texts(css(".case-card h3")) == ["Tank", "Trim", "Hull"]
  })
}

test "a long history is cut short in a card's chart, but not in its figures" {
  play(() => {
    Yard { ann, dev, hull } = small_yard()
    tank = case_named(dev, "Tank")
    ann.send(Server.cases.retire(tank, "Scrapped"))
    for n in 1..=14 {
      _ = log_release(dev, "v{n}", [(hull, if n == 1 { "8000" } else { "8004" })])
    }

    tab = dev.open_tab("/")
    expect tab.count(css(".mark")) == 12 and tab.is_visible("v2 accounts for 100% of the drift.")
    points = dev.send(Server.overview.get()).cases[0].drift.points
    expect (points[0].release, points[11].release) == ("v3", "v14")
  })
}

test "a new log offers each person their own first step" {
  play(() => {
    (role, offered) = each(
      (Role.admin, "Add people"),
      (Role.architect, "New case"),
      (Role.developer, "Log a release"),
    )
    tab = invited("ann", role).0.open_tab("/")
    expect tab.texts(css("main .primary")) == [offered]
  })
}

test "a visitor who follows a link signs in, and is then shown what it led to" {
  play(() => {
    hull = small_yard().hull
    tab = open_tab("/cases/{hull}")
    expect not tab.screen().contains("Hull")
    sign_in_by_form(tab, "dev", "a-password")
    expect tab.title() == "Hull"
  })
}
