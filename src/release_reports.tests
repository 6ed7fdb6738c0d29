// The screens about releases, read back against figures that were worked out by hand.
import test_tabs { css }
import server/scenarios
import ./case_reports { drifting_yard, rows_of }
import ./judging { correcting }
import ./main { play }
import ./releases { Yard, log_release, small_yard }

with scenarios, test_tabs

test "the table has each release's standing verdict, newest first" {
  play(() => {
    Yard { ann, dev, tank, .. } = drifting_yard()
    dev.send(correcting(dev.send(Server.release_reports.list())[3].id, 1, tank, "303"))
    tab = ann.open_tab("/releases")
    expect rows_of(tab).map(row => row.replace(" |  | dev, Mar 1, 2027", "")) == [
      "1.4 | Open | 1 within tolerance, 1 missing",
      "1.3 | Failed | 1 within tolerance, 1 outside",
      "1.2 | Passed | 2 within tolerance",
      "1.1 | Passed Verdict 2 | 2 within tolerance",
      "1.0 | Passed | 2 within tolerance",
    ]
    expect not tab.is_visible("Continue 1.4")
      and dev.open_tab("/releases").is_visible("Continue 1.4")
  })
}

test "a developer starts a release, but not under a name that's taken" {
  play(() => {
    dev = small_yard().dev
    _ = log_release(dev, "1.0", [])
    tab = dev.open_tab("/releases")
    tab.click("Log a release")
    tab.type("Version", "1.0")
    tab.type("What changed", "A finer mesh")
    tab.click("Enter results")
    expect tab.texts(css(".field-error")) == ["1.0 is already in the log."]
    tab.type("Version", "1.1")
    tab.click("Enter results")
    tab.visit("/releases")
    expect rows_of(tab)[0] == "1.1 | Open | 2 missing | A finer mesh | dev, Mar 1, 2027"
  })
}
