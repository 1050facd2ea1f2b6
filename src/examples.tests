import test_tabs
import server/scenarios
import ./account { joined, signed_in }
import ./main { play }

test "a leader can start an empty expedition from the examples" with scenarios, test_tabs {
  play(() => {
    leader = signed_in("admin")
    expect joined("ann").send(Server.examples.load()) fails e and e.kind is :forbidden

    tab = leader.open_tab("/setup")
    tab.click("Load the examples")
    expect tab.is_visible("Lucky Strike") and not tab.is_visible("Load the examples")
    expect leader.send(Server.examples.load()) fails e and e.message.contains("already has")
    expect leader.send(Server.sites.list()).size == 4
    expect leader.send(Server.standard_tasks.list()).size == 10
  })
}
