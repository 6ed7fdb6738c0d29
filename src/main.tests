// Scenes run the real main on a simulated network, disk and clock.
import test_tabs
import server/scenarios { TestClient, anonymous, checkpoint }
import ./account { joined }  // so that stet eval has it
import ./account { mailed_code, signed_in }
import ./case_reports
import ./helpers/requests { correcting, loading_as_shown, open_release, shown }
import ./helpers/screens { marks_on, retirements_on, verdict_at }
import ./release_reports
import ./reset

// Starts the server and runs a scene.
pub fn play(scene: fn()) { play_with_files([], scene) }

fn play_with_files(files: [(Str, [u8])], scene: fn()) {
  settings: [Str] = [
    "ADMIN_EMAIL=admin@example.com",
    "ADMIN_PASSWORD=a-password",
    "SMTP={scenarios.mail_relay_address("smtp")}",
    "MAIL_FROM=app@example.com",
    "SITE_URL=https://app.example",
  ]

  scenarios.run(main, settings: settings, files: files, scene)
}

// The server saved these before it kept past retirements. Ann added Hull and GM, and retired Hull.
// Dev then had 1.0 judged. Bea is another architect.
const older_header: [u8] = embed "../test/older_log/state.0"
const older_rows: [u8] = embed "../test/older_log/state.1"
const older_end: [u8] = embed "../test/older_log/state.end"

// A password that the real server hashed doesn't work in a scene, so they choose a new one.
fn signed_in_again(name: Str) -> TestClient {
  since = checkpoint()
  anonymous().send(Server.reset.send_link("{name}@example.com"))
  anonymous().send(Server.reset.set_password(mailed_code(name, since), "a-password"))
  signed_in(name)
}

fn play_on_older_log(scene: fn()) {
  files: [(Str, [u8])] = [
    ("data/state.0", older_header),
    ("data/state.1", older_rows),
    ("data/state.end", older_end),
  ]
  play_with_files(files, scene)
}

test "an older log keeps the retirement that stands, and its verdicts name no left-out case"
    with scenarios, test_tabs {
  play_on_older_log(() => {
    (bea, dev) = (signed_in_again("bea"), signed_in_again("dev"))
    [hull, gm] =
      bea.send(Server.case_reports.list()).map(it => it.id) else panic("it has two cases")
    id = copy bea.send(Server.release_reports.list())[0].id
    expect verdict_at(bea, "/releases/{id}")
      == ["Passed. 1 within tolerance. Recorded by dev, Jan 8, 2027."]
    dev.send(correcting(id, 1, gm, "1.201"))
    expect verdict_at(bea, "/releases/{id}")
      == ["Passed. 1 within tolerance. Recorded by dev, Mar 1, 2027."]

    tab = bea.open_tab("/cases/{hull}")
    anns: List<Text> = ["Retired", "Superseded", "ann, Jan 8, 2027"]
    expect retirements_on(tab) == anns
    tab.click("Bring it back")
    expect retirements_on(tab) == ["Brought back", "bea, Mar 1, 2027"] + anns
  })
}

test "an older log's results are typed, its cases have no output names, and it takes a load"
    with scenarios, test_tabs {
  play_on_older_log(() => {
    dev = signed_in_again("dev")
    expect dev.send(Server.case_reports.list()).map(it => it.details.output_name) == ["", ""]
    tab = dev.open_tab("/releases/{dev.send(Server.release_reports.list())[0].id}")
    expect marks_on(tab) == ["Results: 0 loaded, 1 typed.", "Typed"]

    id = open_release(dev, "1.1", [])
    dev.send(loading_as_shown(dev, id, "Hull,8000\ngm,1.2D0"))
    expect shown(dev, id).sources.values().map(it => it.written) == ["1.2D0"]
  })
}
