import test_tabs
import server/scenarios
import ./cases { revise }
import ./judging { correcting }
import ./main { play }
import ./releases { Yard, log_release, open_release, small_yard }

test "the download has every verdict, with the answers of its day" with scenarios, test_tabs {
  play(() => {
    Yard { ann, dev, hull, tank } = small_yard()
    dev.send(correcting(log_release(dev, "4.10", [(hull, "8000.5")]), 1, tank, "304"))
    revise(ann, hull, "9000", "1")
    _ = open_release(dev, "4.11", [(hull, "9000")])
    tab = ann.open_tab("/releases")
    tab.click("Download CSV")
    rows = csv.rows(tab.downloads()[0].text(), ',')
    expect rows.all(row => row.size == headings.size) and rows[1][3].starts_with("2027-03-01T09:")
    expect rows[1..].map(row => (row[..3] + row[4..]).join(",")) == [
      "'4.10,1,failed,dev,Hull,t,8000,10,8000.5,yes",
      "'4.10,1,failed,dev,Tank,m³,300,3,,missing",
      "'4.10,2,failed,dev,Hull,t,8000,10,8000.5,yes",
      "'4.10,2,failed,dev,Tank,m³,300,3,304,no",
    ]
  })
}
