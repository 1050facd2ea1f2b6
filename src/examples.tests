import test_tabs { BrowserTab, css, open_tab }
import server/scenarios
import ./account { join_by_form, joined, sign_in_by_form, signed_in }
import ./expedition { headline, planned }
import ./main { play }

test "a leader can start an empty expedition from the examples" with scenarios, test_tabs {
  play(() => {
    leader = signed_in("admin")
    expect joined("ann").send(Server.examples.load()) fails e and e.kind is :forbidden

    tab = leader.open_tab("/setup")
    tab.click("Load the examples")
    expect tab.is_visible("Lucky Strike") and not tab.is_visible("Load the examples")
    expect leader.send(Server.examples.load()) fails e and e.message.contains("already has")
    expect leader.send(Server.sites.list()).size == 4
    expect leader.send(Server.standard_tasks.list()).size == 10
  })
}

test "README.md's example leads to an agreed dive" with scenarios, test_tabs {
  set_time_limit(2m)
  play(() => {
    tab = open_tab("/")
    sign_in_by_form(tab, "admin", "a-password")
    for target in ["Setup", "Load the examples", "Sign out"] { tab.click(target) }

    join_and_choose(tab, "ann", ["Vent survey: essential", "Rock samples: optional"])
    tab.click("Sign out")

    join_and_choose(tab, "bo", ["Vent survey: essential", "Sediment cores: essential"])
    expect tab.texts(css(".partner :is(h3, .saving)")) == ["ann", "60 min saved"]
    tab.click("See the plan with ann")
    expect planned(tab) == "Vent survey, Sediment cores, Rock samples"
    expect tab.texts(css(".stats dd")) == ["60 min", "2 h 5 min", "1 h 55 min", "4 h"]
    for target in ["Accept this plan", "Sign out"] { tab.click(target) }

    sign_in_by_form(tab, "ann", "a-password")
    expect tab.is_visible("bo has accepted a plan with you at Rainbow.")
    for target in ["Open Rainbow with bo", "Accept this plan"] { tab.click(target) }
    expect headline(tab) == "This dive is agreed"
    tab.click("Dives")
    expect tab.texts(css(".dive h3")) == ["ann and bo"]
  })
}

fn join_and_choose(tab: BrowserTab, name: Str, marks: [Str]) {
  join_by_form(tab, name)
  for target in ["Rainbow", "Choose your tasks"] { tab.click(target) }
  for mark in marks { tab.click(mark) }
  tab.click("Save and find partners")
}
