// A chart whose case once had a much looser tolerance, on the overview and on the case's screen.
import test_tabs { css }
import server/scenarios
import ./helpers/requests { log_release, revise }
import ./helpers/screens { drawn, foot_of }
import ./helpers/yards { Yard, hull_yard }
import ./main { play }
import ./release_reports

with scenarios, test_tabs

// 1.0 passes with `first` at 8000 ± 1000. Hull is then tightened to ± 10, and creeps to 12 t out.
fn tightened_after(first: Str) -> Yard {
  yard = hull_yard(tolerance: "1000")
  Yard { ann, dev, hull } = yard
  _ = log_release(dev, "1.0", [(hull, first)])
  revise(ann, hull, "8000", "10")
  for i, value in ["8002", "8005", "8008", "8012"] {
    _ = log_release(dev, "1.{i + 1}", [(hull, value)])
  }

  yard
}

test "an earlier, wider band is cut off, so the creep since can be seen" {
  play(() => {
    Yard { dev, hull, .. } = tightened_after("8000")
    tab = dev.open_tab(each("/", "/cases/{hull}"))

    // 1.4's 12 t sets the scale, so a tonne is 3.67% of the height.
    expect tab.texts(css(".tick")) == ["+10", "0", "-10"]
    expect drawn(tab, ".mark", "cy") == ["50%", "42.67%", "31.67%", "20.67%", "6%"]

    (bands, marks) = (tab.bounding_boxes(css(".band")), tab.bounding_boxes(css(".mark")))
    chart = tab.bounding_box(css(".chart svg"))
    expect bands[0].y == chart.y and bands[0].height == chart.height
    expect marks[3].y > bands[3].y and foot_of(marks[4]) < bands[4].y

    // Only today's bands have their limits drawn.
    expect tab.count(css(".limit")) == 8
    expect dev.send(Server.release_reports.list()).map(it => it.passed)
      == [false, true, true, true, true]
  })
}

test "a result beyond the scale is only a failure if it's outside the band that it's drawn against" {
  play(() => {
    Yard { dev, hull, .. } = tightened_after("8500")
    tab = dev.open_tab(each("/", "/cases/{hull}"))
    expect tab.texts(css(".tick")) == ["+30", "+10", "0", "-10", "-30"]
    expect tab.texts(css(".symbol")) == ["▲"] and drawn(tab, ".symbol", "y") == ["2%"]
    expect tab.count(css(".symbol.outside")) == 0

    _ = log_release(dev, "1.5", [(hull, "8100")])
    tab.reload()
    expect tab.texts(css(".tick")) == ["+100", "0", "-100"]
    expect tab.texts(css(".symbol")) == ["▲"] and drawn(tab, ".mark", "cy").last() == "6%"

    tab.visit("/cases/{hull}")
    tab.click("Today's answer")
    expect tab.texts(css(".symbol.outside")) == ["▲"]
  })
}
