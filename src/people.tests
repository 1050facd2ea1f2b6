import tasks
import test_tabs { css, open_tab }
import server/scenarios { TestClient, anonymous, checkpoint, kill, start }
import ./account { mailed_code, sign_in_by_form, signed_in }
import ./main { play }
import ./people
import ./reset
import ./roles { Role }

// Returns someone whom the admin has invited, and their account's id.
pub fn invited(name: Str, role: Role = :scientist) -> (TestClient, Text) {
  (admin, since) = (signed_in("admin"), checkpoint())
  admin.send(Server.people.invite(name, "{name}@example.com", role))
  anonymous().send(Server.reset.set_password(mailed_code(name, since), "a-password"))
  (signed_in(name), id_of(admin, name))
}

pub fn id_of(staff: TestClient, name: Str) -> Text {
  everyone = staff.send(Server.people.list())
  copy (everyone.first_where(it => it.email == "{name}@example.com") else panic("not listed")).id
}

test "an admin invites someone as a leader, demotes them, and disables them"
    with scenarios, test_tabs {
  play(() => {
    (office, since) = (signed_in("admin").open_tab("/account"), checkpoint())
    office.click("People")
    office.type("Their name", "ann")
    office.type("Their email", "ann@example.com")
    office.type("Their role", "leader")
    office.click("Invite")
    anonymous().send(Server.reset.set_password(mailed_code("ann", since), "a-password"))

    ann = signed_in("ann")
    expect ann.send(Server.people.list()).size == 2
    office.click("Make ann@example.com scientist")
    expect ann.send(Server.people.list()) fails e and e.kind is :forbidden
    office.click("Disable ann@example.com")
    office.click("Disable account")
    expect ann.send(Server.people.list()) fails e and e.kind is :signed_out
  })
}

test "a leader can't give a role, or change their equals or an admin" with scenarios {
  play(() => {
    ((ann, _), _) = (invited("ann", :leader), invited("bo", :leader))
    inviting = Server.people.invite("cy", "cy@example.com", :leader)
    expect ann.send(inviting) fails e and e.kind is :forbidden
    for person in ann.send(Server.people.list()) {
      expect ann.send(Server.people.set_disabled(person.id, true)) fails e and e.kind is :forbidden
    }
  })
}

test "an admin can disable another, even the first, but not themselves" with scenarios {
  play(() => {
    ((ann, ann_id), first) = (invited("ann", :admin), signed_in("admin"))
    ann.send(Server.people.set_disabled(id_of(ann, "admin"), true))
    expect first.send(Server.people.list()) fails e and e.kind is :signed_out
    expect ann.send(Server.people.set_disabled(ann_id, true)) fails e and e.kind is :forbidden
  })
}

test "an invitation can be sent again, and frees its name once it's withdrawn" with scenarios {
  play(() => {
    admin = signed_in("admin")
    for name in ["Di Wu", "Di Wu", "DI  WU"] {
      since = checkpoint()
      admin.send(Server.people.invite(name, "di@example.com", :scientist))
      _ = mailed_code("di", since)
    }

    expect admin.send(Server.people.list()).map(it => it.name).sorted() == ["Admin", "DI  WU"]
    admin.send(Server.people.withdraw(id_of(admin, "di")))
    admin.send(Server.people.invite("Di Wu", "wu@example.com", :scientist))
  })
}

test "an admin who is added at start-up gets a name that nobody has" {
  var db = state.empty_state()
  name_admin(edit db, "first")
  db.names.put("squatter", " admin  2")
  name_admin(edit db, "second")
  expect db.names.get("first") == "Admin" and db.names.get("second") == "Admin 3"
}

// ## With no mail

fn play_without_mail(scene: fn()) { play_with(["SITE_URL=http://ship.lan:8080"], scene) }

fn play_with(settings: List<Str>, scene: fn()) {
  admin: List<Str> = ["ADMIN_EMAIL=admin@example.com", "ADMIN_PASSWORD=a-password"]
  scenarios.run(main.main, settings: admin + settings, scene)
}

test "on a ship with no mail, a leader invites someone with a link that works once"
    with scenarios, test_tabs {
  play_without_mail(() => {
    office = signed_in("admin").open_tab("/people")
    office.type("Their name", "Dee")
    office.type("Their email", "dee@example.com")
    office.click("Invite")
    expect office.count(css(".person")) == 2
    address = office.texts(css(".handover code"))[0].strip_prefix("http://ship.lan:8080")
      else panic("it leads to the ship")

    tab = open_tab(address)
    tab.type("Password", "a-password")
    tab.click("Set password")
    tab.click("Sign in with it")
    sign_in_by_form(tab, "dee", "a-password")
    expect tab.is_visible("Sign out") and not tab.is_visible("People")

    again = open_tab(address, browser: "leader's phone")
    again.type("Password", "the leader's choice")
    again.click("Set password")
    expect again.count(css(".form-error")) == 1
    expect signed_in("dee").send(Server.account.my_name()) == "Dee"
  })
}

// Returns the link's code.
fn by_hand(staff: TestClient, name: Str, role: Role = :scientist) -> Text {
  staff.send(Server.people.invite_by_hand(name, "{name}@example.com", role))
}

fn use_link(code: Str, password: Str = "a-password") {
  anonymous().send(Server.reset.set_password(code, password))
}

fn joined_by_hand(name: Str, role: Role = :scientist) -> TestClient {
  use_link(by_hand(signed_in("admin"), name, role))
  signed_in(name)
}

test "nobody gets a link for an account that has been used, and no earlier link opens it"
    with scenarios {
  play_without_mail(() => {
    (admin, leader) = (signed_in("admin"), joined_by_hand("lee", :leader))
    codes = [by_hand(leader, "dee"), by_hand(leader, "dee")]
    expect use_link(codes[0]) fails e and e.code == "bad-link"
    use_link(codes[1])
    dee_id = id_of(leader, "dee")

    // Nothing that staff can do to an account makes it an invitation again.
    for is_disabled in [false, true, false] {
      leader.send(Server.people.set_disabled(dee_id, is_disabled))
      expect leader.send(Server.people.withdraw(dee_id)) fails e and e.code == "in_use"
      for staff in [leader, admin] {
        for email in [
          "dee@example.com", "DEE@Example.com", "lee@example.com", "admin@example.com",
        ] {
          expect staff.send(Server.people.invite_by_hand("New", email, :scientist)) fails e
            and e.code == "taken"
        }
      }

      for code in codes {
        expect use_link(code, "the leader's choice") fails e and e.code == "bad-link"
      }
    }

    expect signed_in("dee").send(Server.account.my_name()) == "dee"
  })
}

test "a link outlasts a restart, but not its account's being disabled or deleted" with scenarios {
  play_without_mail(() => {
    leader = joined_by_hand("lee", :leader)
    code = by_hand(leader, "dee")
    kill()
    start([])
    use_link(code)
    expect signed_in("dee").send(Server.account.my_name()) == "dee"

    codes = [by_hand(leader, "fay"), by_hand(leader, "gus")]
    leader.send(Server.people.set_disabled(id_of(leader, "fay"), true))
    leader.send(Server.people.withdraw(id_of(leader, "gus")))
    for ended in codes {
      expect use_link(ended) fails e and e.message == "This link has been used or has expired."
    }
  })
}

test "with no SITE_URL, the People screen says so and invites nobody" with scenarios, test_tabs {
  play_with(["HOSTS=ship.lan", "STET_BEHIND_PROXY=none"], () => {
    admin = signed_in("admin")
    office = admin.open_tab("/people")
    office.type("Their name", "Dee")
    office.type("Their email", "dee@example.com")
    office.click("Invite")
    expect office.is_visible(
      "Whoever runs this site has to set SITE_URL before it can give a link."
    )
    expect admin.send(Server.people.list()).map(it => it.name) == ["Admin"]
  })
}

test "a link that's sent again with its first password doesn't bring that password back"
    with scenarios {
  play_without_mail(() => {
    code = by_hand(signed_in("admin"), "dee")
    use_link(code)
    (earlier, dee) = (signed_in("dee"), signed_in("dee"))
    dee.send(Server.account.change_password("a-password", "known only to her"))
    expect use_link(code) fails e and e.code == "bad-link"
    expect anonymous().send(Server.account.sign_in("dee@example.com", "a-password")) fails _
    expect earlier.send(Server.account.my_name()) fails e and e.kind is :signed_out
  })
}

test "if a link is used while the leader asks for another, only one of them opens the account"
    with scenarios {
  play_without_mail(() => {
    admin = signed_in("admin")
    code = by_hand(admin, "dee")
    simulate(only: [], () => {
      statuses = tasks.map_index(2, n => if n == 0 {
        anonymous().post_call(Server.reset.set_password(code, "a-password")).status()
      } else {
        admin.post_call(Server.people.invite_by_hand("dee", "dee@example.com", :scientist)).status()
      })

      expect statuses.count(status => status == 200) == 1
    })
  })
}

test "a scientist gets no link, and a leader gets none with a role" with scenarios {
  play_without_mail(() => {
    (cy, leader) = (joined_by_hand("cy"), joined_by_hand("lee", :leader))
    expect by_hand(cy, "dee") fails e and e.kind is :forbidden
    role = each(Role.leader, :admin)
    expect by_hand(leader, "dee", role) fails e and e.kind is :forbidden
    _ = by_hand(signed_in("admin"), "dee", role)
    expect by_hand(leader, "dee") fails e and e.kind is :forbidden
  })
}

test "a server that has mail shows no link to anyone" with scenarios {
  play(() => {
    expect by_hand(signed_in("admin"), "dee") fails e
      and e.message == "This site sends its invitations by email."
  })
}

test "with no mail, the page says that nobody can join unasked or reset a password"
    with scenarios, test_tabs {
  play_without_mail(() => {
    tab = open_tab("/")
    expect tab.screen().contains("This site has no mail, so you can't create your own account.")
    expect not tab.is_visible("Create an account")
    tab.click("Forgot your password?")
    expect tab.is_visible("This site has no mail, so a password can't be reset.")
    expect not tab.is_visible("Send a link")
  })
}
