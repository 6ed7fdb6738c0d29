import tasks
import test_tabs { css, open_tab }
import server/scenarios { TestClient, anonymous, becomes_true, checkpoint }
import ./account { joined, mailed_code, sign_in_by_form, signed_in }
import ./main { play }
import ./people
import ./reset
import ./roles { Role }

// Returns someone whom the admin has invited, and their account's id.
pub fn invited(name: Str, role: Role = :reader) -> (TestClient, Text) {
  (admin, since) = (signed_in("admin"), checkpoint())
  admin.send(Server.people.invite(name, "{name}@example.com", role))
  anonymous().send(Server.reset.set_password(mailed_code(name, since), "a-password"))
  (signed_in(name), id_of(admin, name))
}

pub fn id_of(staff: TestClient, name: Str) -> Text {
  everyone = staff.send(Server.people.list())
  copy (everyone.first_where(it => it.email == "{name}@example.com") else panic("not listed")).id
}

test "an admin invites someone as an admin, demotes them, and disables them"
    with scenarios, test_tabs {
  play(() => {
    (office, since) = (signed_in("admin").open_tab("/"), checkpoint())
    office.click("People")
    office.click("Invite someone")
    office.type("Their name", "ann")
    office.type("Their email", "ann@example.com")
    office.type("Their role", "admin")
    office.click("Invite")
    anonymous().send(Server.reset.set_password(mailed_code("ann", since), "a-password"))

    ann = signed_in("ann")
    expect ann.send(Server.people.list()).size == 2
    office.click("Role of ann@example.com")
    office.click("Make reader")
    expect ann.send(Server.people.list()) fails e and e.kind is :forbidden
    office.click("Account of ann@example.com")
    office.click("Disable account")
    expect ann.send(Server.people.list()) fails e and e.kind is :signed_out
  })
}

test "an invitation that's withdrawn leaves the list, and its link stops working"
    with scenarios, test_tabs {
  play(() => {
    (admin, since) = (signed_in("admin"), checkpoint())
    admin.send(Server.people.invite("Cy", "cy@example.com", :reader))
    code = mailed_code("cy", since)
    office = admin.open_tab("/people")
    office.click("Account of cy@example.com")
    office.click("Withdraw invitation")
    expect office.count(css("tbody .person")) == 1
      and not office.screen().contains("cy@example.com")

    tab = open_tab("/reset#{code}")
    tab.type("Password", "a-password")
    tab.click("Set password")
    expect tab.is_visible("This link has been used or has expired.")
  })
}

test "a disabled account can't sign in, and has its role again once it's enabled"
    with scenarios, test_tabs {
  play(() => {
    _ = invited("dev", :developer)
    (office, tab) = (signed_in("admin").open_tab("/people"), open_tab("/"))
    office.click("Account of dev@example.com")
    office.click("Disable account")
    expect office.texts(css("tbody .badge")) == ["Disabled", "Active"]
    sign_in_by_form(tab, "dev", "a-password")
    expect tab.is_visible("That account has been disabled.")

    office.click("Account of dev@example.com")
    office.click("Enable account")
    expect office.texts(css("tbody .badge")) == ["Active", "Active"]
    sign_in_by_form(tab, "dev", "a-password")
    expect tab.texts(css(".account-link small")) == ["developer"]
      and tab.is_visible("Log a release")
  })
}

test "only an admin can invite someone, give a role or disable an account" with scenarios {
  play(() => {
    ((ann, ann_id), (_, bo_id)) = (invited("ann", each(:developer, :architect)), invited("bo"))
    inviting = Server.people.invite("cy", "cy@example.com", :architect)
    expect ann.send(inviting) fails e and e.kind is :forbidden
    expect ann.send(Server.people.set_role(ann_id, :admin)) fails e and e.kind is :forbidden
    expect ann.send(Server.people.set_disabled(bo_id, true)) fails e and e.kind is :forbidden
  })
}

test "an admin can't make themselves an architect" with scenarios {
  play(() => {
    admin = signed_in("admin")
    expect admin.send(Server.people.set_role(id_of(admin, "admin"), :architect)) fails e
      and e.kind is :forbidden
  })
}

test "someone who joins sees the log only once an admin has let them in" with scenarios, test_tabs {
  play(() => {
    (tab, admin) = (joined("ann").open_tab("/"), signed_in("admin"))
    expect tab.has_text(css("main"), "An admin has to give you a role")
    office = admin.open_tab("/people")
    expect office.texts(css("header nav .badge")) == ["1 waiting"]
    expect office.texts(css("tbody .badge")) == ["Needs a role", "Active"]
    office.click("Role of ann@example.com")
    office.click("Make developer")
    expect office.count(css("header nav .badge")) == 0
    expect becomes_true(30s, () => tab.is_visible("No release has been judged yet"))
  })
}

test "an admin can disable another, even the first, but not themselves" with scenarios {
  play(() => {
    ((ann, ann_id), first) = (invited("ann", :admin), signed_in("admin"))
    ann.send(Server.people.set_disabled(id_of(ann, "admin"), true))
    expect first.send(Server.people.list()) fails e and e.kind is :signed_out
    expect ann.send(Server.people.set_disabled(ann_id, true)) fails e and e.kind is :forbidden
  })
}

test "of two admins who remove each other at once, one is left" with scenarios {
  play(() => {
    ((ann, ann_id), first) = (invited("ann", :admin), signed_in("admin"))
    (admins, targets) = ([ann, first], [id_of(ann, "admin"), ann_id])
    removals = each(
      targets.map(id => Server.people.set_role(id, :reader)),
      targets.map(id => Server.people.set_disabled(id, true)),
    )

    saved = simulate(only: [], () => {
      tasks.map_index(2, i => admins[i].post_call(removals[i]).status() == 200)
    })

    expect saved[0] != saved[1]
    expect admins.map(admin => admin.post_call(Server.people.list()).status() == 200) == saved
  })
}
