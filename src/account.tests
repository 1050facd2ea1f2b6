// Scenes get their users from `joined`, `signed_in` and `join_by_form`, and from people.tests.
import tasks
import test_tabs { BrowserTab, css, open_tab }
import server/scenarios {
  Checkpoint, Reply, TestClient, anonymous, as_user, becomes_true, checkpoint, last_as_reply,
}
import ./main { play }
import ./people { invited }

// `Server.FILE.NAME(…)` makes the call that the page would. A client's `send` sends it and returns
// the result, or fails as it would on the page. `post_call` returns the whole reply.
pub fn joined(name: Str) -> TestClient {
  since = checkpoint()
  _ = post_join(name, none)
  as_user(name).with_login(post_join(name, mailed_code(name, since)))
}

fn post_join(name: Str, code: Text?) -> Reply { post_join_as(name, name, code) }

fn post_join_as(name: Str, mailbox: Str, code: Text?) -> Reply {
  anonymous().post_call(Server.account.join(name, "{mailbox}@example.com", "a-password", code))
}

// Returns the code in the newest mail to them, which starts with that or with a link that ends in
// it.
pub fn mailed_code(name: Str, since: Checkpoint) -> Text {
  to_them: Text = "MAIL {name.lower_ascii()}@example.com"
  expect becomes_true(20s, () => not since.outgoing_calls(to_them).is_empty())
  line = copy last_as_reply(since.outgoing_calls(to_them)).body.lines()[0]
  Text(line.cut('#').1 else line)
}

// The settings in `play` add an admin, who is `signed_in("admin")`.
pub fn signed_in(name: Str) -> TestClient {
  signing_in = Server.account.sign_in("{name}@example.com", "a-password")
  as_user(name).with_login(anonymous().post_call(signing_in))
}

pub fn join_by_form(tab: BrowserTab, name: Str) {
  tab.click("Create an account")
  tab.type("Email", "{name}@example.com")
  tab.type("Name", name)
  tab.type("Password", "a-password")
  since = checkpoint()
  tab.click("Join")
  tab.type("Code", mailed_code(name, since))
  tab.click("Join")
}

pub fn sign_in_by_form(tab: BrowserTab, name: Str, password: Str) {
  tab.type("Email", "{name}@example.com")
  tab.type("Password", password)
  tab.click("Sign in")
}

test "signing in takes the right password, which its owner can change" with scenarios, test_tabs {
  play(() => {
    (_, tab) = (joined("ann"), open_tab("/"))
    sign_in_by_form(tab, "ann", "a-wrong-one")
    expect tab.is_visible("Those details don't match an account.")
    sign_in_by_form(tab, "ann", "a-password")
    tab.visit("/account")
    tab.type("Current password", "a-password")
    tab.type("New password", "another-password")
    tab.click("Change password")
    expect tab.is_visible("Your password has been changed.")
  })
}

test "nobody joins without the code that was mailed to their address" with scenarios {
  play(() => {
    since = checkpoint()
    _ = post_join("ann", none)
    expect post_join("bo", mailed_code("ann", since)).contains("That code is wrong")
    expect anonymous().send(Server.account.sign_in("bo@example.com", "a-password")) fails _
  })
}

test "the first admin can give themselves a name" with scenarios, test_tabs {
  play(() => {
    tab = signed_in("admin").open_tab("/account")
    tab.type("Your name", "Ruth Turner")
    tab.click("Change name")
    expect tab.has_text(css(".account-link"), "Ruth Turner")
  })
}

// ## Names

const name_is_taken = "Someone else has that name. Try adding an initial."

fn post_rename(client: TestClient, name: Str) -> Reply {
  client.post_call(Server.account.rename(Edit.of(client.send(Server.account.my_name()), name)))
}

test "each form refuses a colleague's name, and takes it with an initial"
    with scenarios, test_tabs {
  set_time_limit(2m)
  play(() => {
    ((bo, _), (cy, _)) = (invited("bo"), invited("cy"))
    expect post_rename(bo, "Bo").status() == 200

    tab = cy.open_tab("/account")
    tab.type("Your name", " bo ")
    tab.click("Change name")
    expect tab.is_visible("Name: {name_is_taken}") and cy.send(Server.account.my_name()) == "cy"
    tab.type("Your name", "Bo K")
    tab.click("Change name")
    expect cy.send(Server.account.my_name()) == "Bo K"

    office = signed_in("admin").open_tab("/people")
    office.type("Their name", "BO")
    office.type("Their email", "di@example.com")
    office.click("Invite")
    expect office.is_visible(name_is_taken) and office.count(css(".person")) == 3

    (door, since) = (open_tab("/"), checkpoint())
    door.click("Create an account")
    door.type("Email", "eve@example.com")
    door.type("Name", "Bo")
    door.type("Password", "a-password")
    door.click("Join")
    door.type("Code", mailed_code("eve", since))
    door.click("Join")
    expect door.is_visible(name_is_taken)
    door.type("Name", "Bo E")
    door.click("Join")
    expect door.has_text(css(".account-link"), "Bo E")

    expect post_rename(bo, "BO").status() == 200 and bo.send(Server.account.my_name()) == "BO"
  })
}

type Holder = active | invited | disabled

test "no spelling of another account's name can be had by joining, inviting or renaming"
    with scenarios {
  set_time_limit(2m)
  spellings: [Str] = [
    "Zoë Li",
    " zoë  li ",
    "ZOË\tLI",
    "Zoe\u{308}\u{a0}Li",
    "Zoë \u{200b} L\u{ad}i",
  ]
  (held, holder) = (spellings[each(0..spellings.size)], each(Holder.active, :invited, :disabled))
  play(() => {
    (admin, (cy, _)) = (signed_in("admin"), invited("cy"))
    if holder == :invited {
      admin.send(Server.people.invite(held, "zoe@example.com", :scientist))
    } else {
      (zoe, id) = invited("zoe")
      expect post_rename(zoe, held).status() == 200
      admin.send(Server.people.set_disabled(id, holder == :disabled))
    }

    admin.send(Server.people.invite("Di", "di@example.com", :scientist))
    everyone = admin.send(Server.people.list())
    for at, name in spellings {
      var replies: List<Reply> = [
        post_rename(cy, name),
        post_rename(admin, name),
        admin.post_call(Server.people.invite(name, "new@example.com", :scientist)),
        admin.post_call(Server.people.invite(name, "di@example.com", :scientist)),
      ]

      since = checkpoint()
      _ = post_join_as(name, "eve{at}", none)
      replies.push(post_join_as(name, "eve{at}", mailed_code("eve{at}", since)))

      for reply in replies {
        expect reply.status() == 400 and reply.contains(name_is_taken)
      }
    }

    expect admin.send(Server.people.list()) == everyone
  })
}

test "two accounts that already share a name can each respell it or change it" {
  var db = state.empty_state()
  for id in ["one", "other"] { db.names.put(id, "Bo") }
  set_name(edit db, "one", " BO ")
  set_name(edit db, "other", "Bo K")
  expect db.names.all().values() == [" BO ", "Bo K"]
  expect set_name(edit db, "other", "Bo") fails e and e.status == 400
}

test "if three people ask for one name at once, one of them gets it" with scenarios {
  play(() => {
    (admin, team) = (signed_in("admin"), ["ann", "cy"].map(name => invited(name).0))
    simulate(only: [], () => {
      replies = tasks.map_index(3, n => if n < 2 {
        post_rename(team[n], "Bo")
      } else {
        admin.post_call(Server.people.invite("bo", "bo@example.com", :scientist))
      })

      expect replies.map(reply => reply.status()).sorted() == [200, 400, 400]
    })
  })
}
