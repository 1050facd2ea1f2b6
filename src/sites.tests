import test_tabs { css }
import server/scenarios { anonymous, becomes_true }
import ../share/catalog { TaskDetails }
import ./account { joined, signed_in }
import ./expedition { agree, ann_and_bo, open_plan, set_up }
import ./main { play }
import ./standard_tasks

with scenarios

fn details(name: Str, depth: Int = 1_700, bottom_minutes: Int = 240) -> SiteDetails {
  SiteDetails { name, description: "", depth, bottom_minutes }
}

test "a leader adds, edits and removes a site" with test_tabs {
  play(() => {
    tab = signed_in("admin").open_tab("/setup")
    tab.click("Add a site")
    tab.type("Name", "Lucky Strike")
    tab.type("Depth in meters", "1700")
    tab.type("Minutes on the bottom", "5")
    tab.click("Save")
    expect tab.is_visible("Enter from 30 to 720 minutes.")
    tab.type("Minutes on the bottom", "270")
    tab.click("Save")
    expect tab.texts(css("#sites td"))[..3] == ["Lucky Strike", "1,700 m", "4 h 30 min"]

    tab.click("Edit Lucky Strike")
    tab.type("Minutes on the bottom", "240")
    tab.click("Save")
    expect tab.texts(css("#sites td"))[..3] == ["Lucky Strike", "1,700 m", "4 h"]

    tab.click("Remove Lucky Strike")
    tab.click("Remove site")
    expect not tab.is_visible("Lucky Strike")
  })
}

test "scientists see the sites, shallowest first" with test_tabs {
  play(() => {
    (leader, tab) = (signed_in("admin"), joined("ann").open_tab("/"))
    expect tab.is_visible("The expedition leader hasn't listed any dive sites yet.")
    _ = leader.send(Server.sites.add(details("Rainbow", depth: 2_300, bottom_minutes: 200)))
    _ = leader.send(Server.sites.add(details("Menez Gwen", depth: 850)))
    tab.reload()
    expect tab.texts(css(".site-card h2")) == ["Menez Gwen", "Rainbow"]
    expect tab.texts(css(".site-card .facts span"))
      == ["850 m deep", "4 h on the bottom", "2,300 m deep", "3 h 20 min on the bottom"]
  })
}

test "a scientist can't change the sites, and a visitor can't see them" {
  play(() => {
    (id, ann) = (signed_in("admin").send(Server.sites.add(details("Rainbow"))), joined("ann"))
    change = Edit.of(details("Rainbow"), details("Mine"))
    seen = Seen.of(Site { id, details: details("Rainbow") })
    expect ann.send(Server.sites.add(details("Mine"))) fails e and e.kind is :forbidden
    expect ann.send(Server.sites.update(id, change)) fails e and e.kind is :forbidden
    expect ann.send(Server.sites.remove(seen)) fails e and e.kind is :forbidden
    expect anonymous().send(Server.sites.list()) fails e and e.kind is :signed_out
  })
}

test "two sites can't share a name, and one that has changed isn't removed unseen" {
  play(() => {
    leader = signed_in("admin")
    id = leader.send(Server.sites.add(details("Rainbow")))
    expect leader.send(Server.sites.add(details(" rainbow"))) fails e
      and e.message == "There's already a site with that name."

    seen = Seen.of(leader.send(Server.sites.list())[0])
    _ = leader.send(Server.sites.update(id, Edit.of(details("Rainbow"), details("Snake Pit"))))
    expect leader.send(Server.sites.remove(seen)) fails e and e.code == "changed_elsewhere"
  })
}

test "a site can be removed with an agreed dive at it, whose scientists are told" with test_tabs {
  play(() => {
    (trip, ann, bo) = ann_and_bo()
    agree(ann, bo)
    tab = open_plan(ann, bo)
    trip.remove_site()
    expect becomes_true(20s, () => tab.is_visible("That dive site isn't on the list any more."))
  })
}

test "no site or task is added or renamed so that it reads the same as another" {
  gaps: [Str] = [" ", "  ", "\t", "\u{a0}", " \u{2003}", " \u{200b}"]
  taken: Text = "Snake{gaps[each(0..gaps.size)]}Pit"
  play(() => {
    trip = set_up()
    (leader, rocks) = (copy trip.leader, trip.standard("Rocks"))
    rainbow = leader.send(Server.sites.one(trip.site_id)).details
    _ = leader.send(Server.sites.add(details(taken)))
    _ = leader.send(Server.standard_tasks.add(TaskDetails { name: taken, minutes: 5 }))
    for gap in gaps {
      name: Text = " snake{gap}PIT"
      task = TaskDetails { name, minutes: 5 }
      for reply in [
        leader.post_call(Server.sites.add(details(name))),
        leader.post_call(Server.sites.update(trip.site_id, Edit.of(rainbow, details(name)))),
        leader.post_call(Server.standard_tasks.add(task)),
        leader.post_call(Server.standard_tasks.update(rocks.id, Edit.of(rocks.details, task))),
      ] {
        expect reply.status() == 400 and reply.contains("with that name")
      }
    }

    _ = leader.send(Server.sites.add(details("Snakepit")))
  })
}
