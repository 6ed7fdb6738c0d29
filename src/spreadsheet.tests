import test_tabs
import server/scenarios
import ./helpers/requests { adding_case, case_named, correcting, log_release, open_release, revise }
import ./helpers/yards { Yard, small_yard }
import ./main { play }
import ./people { invited }

test "the download has every verdict, with the answers of its day" with scenarios, test_tabs {
  play(() => {
    Yard { ann, dev, hull } = small_yard()
    tank = case_named(dev, "Tank")
    dev.send(correcting(log_release(dev, "4.10", [(hull, "8000.5")]), 1, tank, "304"))
    revise(ann, hull, "9000", "1")
    _ = open_release(dev, "4.11", [(hull, "9000")])
    tab = ann.open_tab("/releases")
    tab.click("Download CSV")
    rows = csv.rows(tab.downloads()[0].text(), ',')
    expect rows.all(row => row.size == headings.size) and rows[1][3].starts_with("2027-03-01T09:")
    expect rows[1..].map(row => (row[..3] + row[4..]).join(",")) == [
      "'4.10,1,failed,dev,Hull,t,8000,10,8000.5,yes",
      "'4.10,1,failed,dev,Tank,m³,300,3,,missing",
      "'4.10,2,failed,dev,Hull,t,8000,10,8000.5,yes",
      "'4.10,2,failed,dev,Tank,m³,300,3,304,no",
    ]
  })
}

test "a spreadsheet changes no name in the download, and can still add up its numbers"
    with scenarios {
  play(() => {
    ((ann, _), (dev, _)) = (invited("ann", :architect), invited("007", :developer))
    ids = ["3.10", "3-4", "Hull 2"].map(name => ann.send(adding_case(name, "-1.5", "0.5", "1e3")))
    _ = log_release(dev, "4.10", ids.map(id => (id[..], "-1.25")))
    rows = csv.rows(ann.send(Server.spreadsheet.csv_text()), ',')
    expect rows[1..].map(row => row[4..].join(",")) == [
      "'007,'3.10,'1e3,-1.5,0.5,-1.25,yes",
      "'007,'3-4,'1e3,-1.5,0.5,-1.25,yes",
      "'007,Hull 2,'1e3,-1.5,0.5,-1.25,yes",
    ]
  })
}
