import test_tabs { css }
import server/scenarios { becomes_true, wait }
import ../share/catalog { TaskDetails }
import ./account { signed_in }
import ./expedition { Diver, Expedition, agree, ann_and_bo, booked_beside_cy, set_up }
import ./main { play }

with scenarios

test "a scientist marks tasks, sees what they add up to, and saves them" with test_tabs {
  play(() => {
    trip = set_up()
    _ = trip.diver("bo", essential: ["Survey"], optional: ["Probe"])
    tab = trip.diver("ann").client.open_tab("/")
    tab.click("Rainbow")
    tab.click("Choose your tasks")
    expect tab.texts(css(".choice-text small"))[..2] == ["1 h · wanted by 1 other", "1 h 10 min"]

    for choice in ["Survey: essential", "Cores: essential", "Probe: optional"] { tab.click(choice) }
    expect tab.texts(css(".budget dd")) == ["1 h 35 min", "15 min", "3 h"]
    expect tab.is_visible("That leaves 1 h 25 min for a partner's other essentials.")

    tab.click("Save and find partners")
    expect tab.texts(css(".marked h3")) == ["Essential · 1 h 35 min", "Optional · 15 min"]
    expect tab.texts(css(".marked li")) == ["Survey 1 h", "Cores 35 min", "Probe 15 min"]

    tab.click("Edit your tasks")
    expect tab.is_checked("Cores: essential") and tab.is_checked("Rocks: skip")
    expect tab.texts(css(".choice-text small"))[0] == "1 h · wanted by 1 other"
    tab.click("Leave this site")
    tab.click("Leave")
    tab.click("Rainbow")
    expect tab.is_visible("Choose your tasks")
  })
}

test "a list that's empty or can't fit in a dive is refused, with the reason" with test_tabs {
  play(() => {
    ann = set_up().diver("ann")
    tab = ann.client.open_tab("/sites/{ann.site_id}/list")
    tab.click("Save and find partners")
    expect tab.is_visible("Mark at least one task as essential or optional.")

    for name in ["Survey", "Mosaic", "Cores", "Rocks"] { tab.click("{name}: essential") }
    expect tab.is_visible("Your essentials are 15 min too long for one dive.")
    tab.click("Save and find partners")
    expect tab.has_text(css("form"), "take 3 h 15 min, and a dive here has only 3 h.")

    ann.mark(["Survey", "Mosaic", "Cores", "Probe"], optional: ["Rocks"])  // exactly 3 h
  })
}

test "a list can't name a task or a site that doesn't exist" {
  play(() => {
    ann = set_up().diver("ann")
    made_up = Wishes { marks: [Mark { task_id: "treasure", need: :optional }] }
    expect ann.client.send(
      Server.lists.save(each(ann.site_id, "atlantis"), Edit.of(ann.wishes(), made_up))
    ) fails e and e.kind is :not_found
  })
}

test "a list that was changed on another device isn't overwritten or deleted unseen" {
  play(() => {
    ann = set_up().diver("ann", essential: ["Survey"])
    earlier = ann.wishes()
    ann.mark(["Cores"])
    late = Edit.of(earlier, Wishes { ..earlier, goal: "Shrimp" })
    expect ann.client.send(Server.lists.save(ann.site_id, late)) fails _
    expect ann.client.send(Server.lists.leave(ann.site_id, Seen.of(earlier))) fails e
      and e.code == "changed_elsewhere"
    expect ann.wishes().marks.count(mark => mark.need != :skip) == 1 and ann.wishes() != earlier
  })
}

test "a task can't be removed while it's on a list, which goes with its site or its owner" {
  play(() => {
    trip = set_up()
    ann = trip.diver("ann", optional: ["Cores"])
    removal = Server.standard_tasks.remove(Seen.of(trip.standard("Cores")))
    expect trip.leader.send(removal) fails e
      and e.message
        == "Cores can't be removed while someone wants it. Ask ann to take it off their list."

    if each(true, false) { trip.set_disabled(ann.id, true) } else { trip.remove_site() }
    trip.leader.send(removal)
  })
}

test "a task that the leader adds or removes while a list is open doesn't get in the way of saving it"
    with test_tabs {
  play(() => {
    trip = set_up()
    tab = trip.diver("ann").client.open_tab("/sites/{trip.site_id}/list")
    tab.click("Cores: essential")
    tab.click("Rocks: essential")
    trip.leader.send(Server.standard_tasks.remove(Seen.of(trip.standard("Rocks"))))
    _ = trip.leader.send(Server.standard_tasks.add(TaskDetails { name: "Sonar", minutes: 20 }))
    expect becomes_true(20s, () => tab.is_visible("Sonar"))
    tab.click("Sonar: optional")
    tab.click("Save and find partners")
    expect tab.texts(css(".marked li")) == ["Cores 35 min", "Sonar 20 min"]
  })
}

test "a mark that was changed on another device is only replaced when its owner says so"
    with test_tabs {
  play(() => {
    ann = set_up().diver("ann", essential: ["Survey"])
    tab = ann.client.open_tab("/sites/{ann.site_id}/list")
    tab.click("Probe: optional")
    ann.mark(["Cores", "Probe"])
    tab.click("Save and find partners")
    tab.click("Keep mine")
    tab.click("Save and find partners")
    expect tab.texts(css(".marked"))
      == ["Essential · 35 min Cores 35 min", "Optional · 15 min Probe 15 min"]
  })
}

test "a task that's marked but not yet saved isn't lost by a look at another screen"
    with test_tabs {
  play(() => {
    ann = set_up().diver("ann")
    tab = ann.client.open_tab("/sites/{ann.site_id}/list")
    tab.click("Cores: essential")
    tab.click("Dives")
    tab.back()
    expect tab.is_checked("Cores: essential")
  })
}

test "unsaved marks outlast another device's taking one of their tasks off, and saving asks about it"
    with test_tabs {
  play(() => {
    cy = booked_beside_cy().3
    tab = cy.client.open_tab("/sites/{cy.site_id}/list")
    for target in ["Cores: essential", "Water: essential", "Dives"] { tab.click(target) }
    phone = cy.client.open_tab("/sites/{cy.site_id}/list", browser: "phone")
    for target in ["Cores: skip", "Save and find partners"] { phone.click(target) }

    tab.back()
    expect tab.is_checked("Water: essential") and tab.is_checked("Cores: essential")
    tab.click("Save and find partners")
    expect tab.screen().contains("Cores: This changed to “Skip” while you were editing.")
    for target in ["Keep mine", "Save and find partners"] { tab.click(target) }
    expect tab.texts(css(".marked"))
      == ["Essential · 2 h 10 min Survey 1 h Cores 40 min Water 30 min"]
  })
}

test "unsaved marks and a goal outlast taking the done tasks off" with test_tabs {
  play(() => {
    (trip, ann, _, _) = booked_beside_cy()
    trip.log(3, ["Survey", "Cores"])
    tab = ann.client.open_tab("/sites/{ann.site_id}/list")
    for target in ["Survey: optional", "Water: essential"] { tab.click(target) }
    tab.type("Your goal", "Shrimp")
    for target in [
      "Sites",
      "Take off the tasks done on March 3, 2027",
      "Rainbow",
      "Edit your tasks",
    ] {
      tab.click(target)
    }

    expect tab.is_checked("Water: essential") and tab.value("Your goal") == "Shrimp"
    tab.click("Save and find partners")
    expect tab.screen().contains("Survey: This changed to “Skip” while you were editing.")
    for target in ["Use theirs", "Save and find partners"] { tab.click(target) }
    expect tab.texts(css(".my-list > p, .marked")) == ["Shrimp", "Essential · 30 min Water 30 min"]
  })
}

type Unsaved = new_mark | changed_mark | cleared_mark | goal
type Exit = link | back | reload | closed_tab

test "whatever is changed on a list, and however it's left, the change is there to be saved"
    with test_tabs {
  set_time_limit(2m)
  play(() => {
    ann = set_up().diver("ann", essential: ["Survey"], optional: ["Probe"])
    var tab = ann.client.open_tab("/sites/{ann.site_id}")
    tab.click("Edit your tasks")
    expected = match each(Unsaved.new_mark, :changed_mark, :cleared_mark, :goal) {
      :new_mark => {
        tab.click("Cores: optional")
        "Essential · 1 h | Optional · 50 min"
      }
      :changed_mark => {
        tab.click("Probe: essential")
        "Essential · 1 h 15 min"
      }
      :cleared_mark => {
        tab.click("Survey: skip")
        "Optional · 15 min"
      }
      :goal => {
        tab.type("Your goal", "Shrimp")
        "Shrimp | Essential · 1 h | Optional · 15 min"
      }
    }

    match each(Exit.link, :back, :reload, :closed_tab) {
      :link => for target in ["Rainbow", "Edit your tasks"] { tab.click(target) }
      :back => {
        tab.back()
        tab.click("Edit your tasks")
      }
      :reload => tab.reload()
      :closed_tab => {
        tab.close()
        tab = ann.client.open_tab("/sites/{ann.site_id}/list")
      }
    }

    tab.click("Save and find partners")
    expect tab.texts(css(".my-list > p, .marked h3")).join(" | ") == expected
  })
}

// What may happen to Cores on the saved list, while a change to it is waiting on another device.
type Meanwhile = skipped | optional | essential | done | left | disabled | task_removed

test "whatever happens to a saved list, its unsaved marks come back and can be saved"
    with test_tabs {
  set_time_limit(5m)
  saved = Need.all[each(0..3)]
  unsaved = Need.all[(Int(saved) + each(1, 2)) % 3]
  meanwhile = Meanwhile.all[each(0..Meanwhile.all.size)]
  stays = meanwhile != :disabled and each(false, true)
  play(() => {
    trip = set_up()
    var ann = trip.diver("ann")
    mark_cores(ann, saved)
    tab = ann.client.open_tab("/sites/{ann.site_id}/list")
    for target in ["Cores: {unsaved.name}", "Probe: optional"] { tab.click(target) }
    if not stays { tab.close() }
    theirs = happen(meanwhile, trip, edit ann)

    wait(20s)
    again = if stays { tab } else { ann.client.open_tab("/sites/{ann.site_id}/list") }
    expect again.is_checked("Probe: optional")
    expect meanwhile == :task_removed or again.is_checked("Cores: {unsaved.name}")

    // She's asked exactly if the two changes differ, and keeps hers.
    again.click("Save and find partners")
    is_asked = again.is_visible("Keep mine")
    expect is_asked == (meanwhile != :task_removed and theirs != saved and theirs != unsaved)
    if is_asked { again.click("Keep mine") }
    if again.is_visible("Save and find partners") { again.click("Save and find partners") }
    expect need_of(ann, "Probe") == :optional
    expect meanwhile == :task_removed or need_of(ann, "Cores") == unsaved
  })
}

// Returns how Cores is then marked on her saved list.
fn happen(meanwhile: Meanwhile, trip: Expedition, edit ann: Diver) -> Need {
  match meanwhile {
    :skipped => mark_cores(ann, :skip)
    :optional => mark_cores(ann, :optional)
    :essential => mark_cores(ann, :essential)
    :done => {
      bo = trip.diver("bo", essential: ["Cores"])
      agree(ann, bo)
      trip.add_day(3)
      trip.book(3, ann, bo)
      trip.log(3, ["Cores"])
      for offer in ann.offers() { ann.take_off(offer) }
    }
    :left => ann.leave()
    :disabled => {
      for is_disabled in [true, false] { trip.set_disabled(ann.id, is_disabled) }
      ann.client = signed_in("ann")
    }
    :task_removed => {
      mark_cores(ann, :skip)
      trip.leader.send(Server.standard_tasks.remove(Seen.of(trip.standard("Cores"))))
    }
  }

  need_of(ann, "Cores")
}

fn mark_cores(diver: Diver, need: Need) {
  match need {
    :skip => diver.mark(["Survey"])
    :optional => diver.mark(["Survey"], optional: ["Cores"])
    :essential => diver.mark(["Survey", "Cores"])
  }
}

fn need_of(diver: Diver, name: Str) -> Need {
  list = diver.client.send(Server.lists.mine(diver.site_id))
  id = list.choices.first_where(it => it.details.name == name)?.id
  list.wishes.marks.first_where(it => it.task_id == id)?.need else :skip
}

test "a mark that's canceled is gone, and one that's put back leaves a dive agreed" with test_tabs {
  play(() => {
    (_, ann, bo) = ann_and_bo()
    agree(ann, bo)
    tab = ann.client.open_tab("/sites/{ann.site_id}/list")
    for target in ["Probe: optional", "Cancel", "Edit your tasks"] { tab.click(target) }
    expect tab.is_checked("Probe: skip")

    for target in ["Survey: skip", "Survey: essential", "Save and find partners"] {
      tab.click(target)
    }

    expect tab.is_visible("Your dive") and ann.answers(bo) == (:accepted, :accepted)
  })
}

test "a task that's out of service stays on a list, with the mark, and can still be chosen"
    with test_tabs {
  play(() => {
    trip = set_up()
    ann = trip.diver("ann", essential: ["Survey"], optional: ["Cores"])
    was = ann.wishes()
    for name in ["Cores", "Probe"] { trip.set_out_of_service(name, true) }
    expect ann.wishes() == was

    tab = ann.client.open_tab("/sites/{ann.site_id}/list")
    expect tab.texts(css(".choices li:has(.service-mark) strong")) == ["Cores", "Probe"]
    warning = "You'll have no plan here until it's back, or isn't essential."
    tab.click("Probe: essential")
    expect tab.is_visible(warning)
    tab.click("Probe: optional")
    expect not tab.is_visible(warning)
    tab.click("Save and find partners")
    expect tab.texts(css(".marked li"))
      == ["Survey 1 h", "Cores Out of service 35 min", "Probe Out of service 15 min"]
  })
}
