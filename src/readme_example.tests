// The example in README.md, step by step. If a word here has to change, change it there too.
import test_tabs { BrowserTab, css, open_tab }
import server/scenarios { checkpoint }
import ./account { mailed_code, sign_in_by_form }
import ./helpers/screens { result_cell }
import ./main { play }

with scenarios, test_tabs

fn invite(tab: BrowserTab, name: Str, role: Str) -> Text {
  since = checkpoint()
  tab.click("Invite someone")
  tab.type("Their name", name)
  tab.type("Their email", "{name.lower_ascii()}@example.com")
  tab.type("Their role", role)
  tab.click("Invite")
  mailed_code(name, since)
}

fn accept_invitation(tab: BrowserTab, name: Str, code: Str) {
  tab.visit("/reset#{code}")
  tab.type("Password", "a-long-password")
  tab.click("Set password")
  tab.click("Sign in with it")
  sign_in_by_form(tab, name, "a-long-password")
}

fn start_release(tab: BrowserTab, version: Str) {
  tab.click("Releases")
  tab.click("Log a release")
  tab.type("Version", version)
  tab.click("Enter results")
}

test "the example in README.md leads from an empty log to the release behind a drift" {
  set_time_limit(2m)
  play(() => {
    tab = open_tab("/")
    sign_in_by_form(tab, "admin", "a-password")
    tab.click("People")
    (anns_code, devs_code) = (invite(tab, "Ann", "architect"), invite(tab, "Dev", "developer"))

    accept_invitation(tab, "ann", anns_code)
    tab.click("New case")
    tab.type("Name", "Hull")
    tab.type("Unit", "t")
    tab.type("Checked answer", "8000")
    tab.type("Tolerance", "10")
    tab.type("How it was checked", "By hand")
    tab.click("Add case")

    accept_invitation(tab, "dev", devs_code)
    for (version, result) in [("1.0", "8000"), ("1.1", "8002"), ("1.2", "8009")] {
      start_release(tab, version)
      tab.click(result_cell(1))
      for key in result.chars { tab.press("{key}") }
      tab.press("enter")
      for button in ["Record verdict", "Record a pass"] { tab.click(button) }
    }

    start_release(tab, "1.3")
    tab.click("Load results")
    tab.type("Or paste a run's output", "Hull,8011,t")
    tab.click("Preview")
    expect tab.texts(css(".notice strong")) == ["1.3 wouldn't pass."]
    for button in ["Save results", "Record verdict", "Record a fail"] { tab.click(button) }

    tab.click("Overview")
    expect tab.is_visible("Release 1.3 failed")
    expect tab.is_visible("1.2 accounts for 64% of the drift that releases added.")
    tab.click("Hull")
    expect tab.texts(css(".share a")) == ["1.2", "1.3", "1.1"]
    expect tab.texts(css(".share-figure")) == ["+7 t · 64%", "+2 t · 18%", "+2 t · 18%"]
  })
}
