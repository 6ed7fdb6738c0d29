import calls { Edit }
import server/access_test { Customer }
import server/scenarios { anonymous }
import server/two_worlds
import ../share/target { target }
import ./account { joined, signed_in }
import ./case_reports
import ./cases
import ./helpers/requests {
  adding_case, correcting, discarding_as_shown, entering, judging_again_as_shown, judging_as_shown,
  loading_as_shown, log_release, open_release,
}
import ./helpers/yards { small_yard }
import ./loading
import ./main { play }
import ./people { invited }
import ./release_reports

// Everyone who is let in shares one log, so this tests the roles. It finds each export by itself.
test "each role is refused whatever isn't its to do" with scenarios {
  set_time_limit(5m)
  access_test.run(play_with_releases, set_up_users, [:shared("/*")])
}

// These two play a scene twice, changing only a secret, and fail if any route then sends an
// outsider something different.
test "only an admin can tell what a member's email address is" with scenarios {
  set_time_limit(5m)
  two_worlds.run(play, worlds => {
    (admin, (bo, _)) = (signed_in("admin"), invited("bo"))
    _ = worlds.secretly_either(
      owner: admin,
      outsiders: [bo, anonymous()],
      () => admin.post_call(Server.people.invite("Ann", "ann@example.com", :reader)),
      () => admin.post_call(Server.people.invite("Ann", "amy@example.com", :reader)),
    )

    for outsider in [bo, anonymous()] {
      _ = outsider.post_call(entering("a-release", "a-case", "1"))
    }
  })
}

test "someone who hasn't been let in can't tell what's in the log" with scenarios {
  set_time_limit(5m)
  two_worlds.run(play, worlds => {
    (yard, stranger) = (small_yard(), joined("mal"))
    id = open_release(yard.dev, "1.0", [])
    deciding = [
      judging_as_shown(yard.dev, id),
      discarding_as_shown(yard.dev, id),
      judging_again_as_shown(yard.dev, id),
      loading_as_shown(yard.dev, id, "Hull,8002\nTrim,1"),
    ]
    _ = worlds.secretly(owner: yard.dev, outsiders: [stranger, anonymous()], () => {
      _ = yard.ann.post_call(adding_case("Trim", "1", "0.1"))
      yard.dev.send(entering(id, yard.hull, "8001"))
      yard.dev.post_call(judging_as_shown(yard.dev, id))
    })

    looser = Edit.of(target("8000", "10"), target("8000", "20"))
    for outsider in [stranger, anonymous()] {
      _ = outsider.post_call(entering(id, yard.hull, "8002"))
      for call in deciding { _ = outsider.post_call(call) }
      for shorten in [false, true] {
        _ = outsider.post_call(Server.loading.try_out(id, "Hull,8002\nTrim,1", shorten: shorten))
      }

      _ = outsider.post_call(correcting(id, 1, yard.hull, "8002"))
      _ = outsider.post_call(Server.cases.revise_answer(yard.hull, looser, "Why not"))
    }
  })
}

test "someone whose role is taken away is shut out at once, in a session that's already open"
    with scenarios {
  play(() => {
    (hull, (bo, bo_id)) = (small_yard().hull, invited("bo", :architect))
    expect bo.send(Server.case_reports.one(hull)).summary.details.name == "Hull"
    signed_in("admin").send(Server.people.set_role(bo_id, :waiting))
    expect bo.send(Server.case_reports.one(hull)) fails e and e.kind is :forbidden
    expect bo.send(Server.cases.retire(hull, "Spite")) fails e and e.kind is :forbidden
  })
}

// Each role is refused every route but those after `except`, so a route that's added later is
// tested too.
const own_account = "/_calls/account/* /_calls/reset/* /_calls/session /_calls/sign_out"

const reading =
  "/_calls/overview/* /_calls/spreadsheet/* /_calls/case_reports/* /_calls/release_reports/*"

fn all_except(allowed: Str) -> Text { "/_calls/* except {own_account} {allowed}" }

fn play_with_releases(scene: fn()) {
  play(() => {
    yard = small_yard()
    _ = log_release(yard.dev, "1.0", [(yard.hull, "8001")])
    _ = open_release(yard.dev, "1.1", [(yard.hull, "8002")])
    scene()
  })
}

// This is called twice, with different names, on one server.
fn set_up_users(name: Str) -> Customer {
  (architect, _) = invited("architect-{name}", :architect)
  (developer, _) = invited("developer-{name}", :developer)
  (reader, _) = invited("reader-{name}")
  (leaver, leaver_id) = invited("left-{name}", :architect)
  (waiting, admin) = (joined("waiting-{name}"), signed_in("admin"))
  admin.send(Server.people.set_disabled(leaver_id, true))
  case_id = architect.send(adding_case(name, "8000", "10"))
  developer.send(entering(developer.send(Server.release_reports.list())[0].id, case_id, "8001"))
  Customer {
    people: [copy architect, copy developer, copy reader],
    staff: [copy admin],
    staff_only: ["/_calls/people/*"],
    refused: [
      (leaver, all_except("")),
      (waiting, all_except("")),
      (reader, all_except(reading)),
      (developer, all_except("{reading} /_calls/releases/* /_calls/judging/* /_calls/loading/*")),
      (architect, all_except("{reading} /_calls/cases/*")),
      (admin, all_except("{reading} /_calls/people/*")),
    ],
  }
}
