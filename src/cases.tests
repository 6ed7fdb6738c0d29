import test_tabs { css }
import server/scenarios
import ./main { play }
import ./people { invited }

with scenarios

test "an architect adds a case, and a reader sees it" with test_tabs {
  play(() => {
    tab = invited("ann", :architect).0.open_tab("/")
    tab.type("Name", "Displacement")
    tab.click("Add case")
    reader = invited("bo").0.open_tab("/")
    expect reader.texts(css("main li")) == ["Displacement"]
    expect not reader.is_visible("Add case")
  })
}

test "two cases can't have one name, however it's spelled" {
  play(() => {
    (ann, _) = invited("ann", :architect)
    _ = ann.send(Server.cases.add(Details { name: "Displacement" }))
    expect ann.send(Server.cases.add(Details { name: " displacement" })) fails e
      and e.message == "Another case already has that name."
  })
}
