import tasks
import test_tabs { css }
import server/scenarios { becomes_true }
import ./expedition {
  agree, ann_and_bo, headline, names_in, open_plan, planned, ranking, set_up, three_alike,
}
import ./main { play }

with scenarios

test "a scientist swaps one optional task for another, and then goes back to the suggestion"
    with test_tabs {
  play(() => {
    trip = set_up()
    ann = trip.diver("ann", essential: ["Survey"], optional: ["Mosaic", "Cores"])
    bo = trip.diver("bo", essential: ["Fluids"], optional: ["Mosaic"])
    tab = open_plan(ann, bo)
    expect planned(tab) == "Survey, Fluids, Mosaic" and not tab.is_visible("Add Cores")
    expect not tab.is_visible("Remove Fluids") and not tab.is_visible("Remove Survey")

    tab.click("Remove Mosaic")
    tab.click("Add Cores")
    expect planned(tab) == "Survey, Fluids, Cores"
      and names_in(bo.plan(ann)) == "Survey, Fluids, Cores"
    expect tab.texts(css(".stats dd")) == ["0 min", "2 h 20 min", "40 min", "3 h"]

    tab.click("Back to the suggestion")
    expect planned(tab) == "Survey, Fluids, Mosaic" and not tab.is_visible("Back to the suggestion")
  })
}

test "a task that exactly fills the spare time can be added" with test_tabs {
  play(() => {
    (trip, ann, bo) = ann_and_bo()
    trip.set_bottom_minutes(170)
    tab = open_plan(ann, bo)
    tab.click("Remove Rocks")
    tab.click("Add Rocks")
    expect tab.texts(css(".stats dd")) == ["60 min", "2 h 50 min", "0 min", "2 h 50 min"]
  })
}

test "an agreed plan is locked until someone chooses to change it" with test_tabs {
  play(() => {
    (_, ann, bo) = ann_and_bo()
    agree(ann, bo)
    (anns, bos) = (open_plan(ann, bo), open_plan(bo, ann))
    expect not anns.is_visible("Remove Rocks")
    anns.click("Change the plan")
    anns.click("Remove Rocks")
    expect becomes_true(20s, () => headline(bos) == "The plan has changed")

    anns.click("Add Rocks")
    expect ann.answers(bo) == (:outdated, :outdated)
    anns.click("Accept this plan")
    bo.accept(ann)
    expect becomes_true(20s, () => headline(anns) == "This dive is agreed")
    expect anns.is_visible("Change the plan")
  })
}

test "moving a task changes the times, and needs accepting again" with test_tabs {
  play(() => {
    (_, ann, bo) = ann_and_bo()
    bo.accept(ann)
    tab = open_plan(ann, bo)
    tab.press_in(css(".planned li:last-child button[aria-label*=Rocks]:not(.remove)"), "space")
    tab.press("up")
    tab.press("up")
    tab.press("space")
    expect planned(tab) == "Survey, Rocks, Fluids, Cores" and names_in(bo.plan(ann)) == planned(tab)
    expect tab.texts(css(".planned time")) == ["0:00", "1:00", "1:30", "2:15"]
    expect bo.answers(ann).0 == :outdated
  })
}

test "the server refuses to remove an essential, or to add what doesn't fit or isn't wanted" {
  play(() => {
    (trip, ann, bo) = ann_and_bo()
    agree(ann, bo)
    for (name, message) in [
      ("Fluids", "Fluids is essential to bo, so you can't remove it."),
      ("Survey", "Survey is essential to bo, so you can't remove it."),
      ("Cores", "Cores is one of your essentials. To drop it, edit your tasks."),
    ] {
      removal = Server.edits.remove_task(trip.site_id, bo.id, trip.standard(name).id)
      expect ann.client.send(removal) fails e and e.message == message
    }

    for (name, message) in [
      ("Mosaic", "Mosaic takes 1 h 10 min, and there's only 10 min spare."),
      ("Probe", "Neither of you has that task on your list."),
    ] {
      addition = Server.edits.add_task(trip.site_id, bo.id, trip.standard(name).id)
      expect ann.client.send(addition) fails e and e.message.starts_with(message)
    }

    expect ann.answers(bo) == (:accepted, :accepted)
  })
}

test "an edit that changes nothing leaves a dive agreed" {
  play(() => {
    (trip, ann, bo) = ann_and_bo()
    agree(ann, bo)
    (rocks, mosaic) = (trip.standard("Rocks").id, trip.standard("Mosaic").id)
    ann.client.send(Server.edits.add_task(trip.site_id, bo.id, rocks))
    ann.client.send(Server.edits.remove_task(trip.site_id, bo.id, mosaic))
    ann.client.send(
      Server.edits.move_task(trip.site_id, bo.id, rocks, each(none, some(mosaic), some(rocks)))
    )
    ann.start_over(bo)
    expect ann.answers(bo) == (:accepted, :accepted)
  })
}

test "if both add a task at once and only one fits, one of them is refused" {
  play(() => {
    trip = set_up()
    ann = trip.diver("ann", essential: ["Survey"], optional: ["Cores"])
    bo = trip.diver("bo", essential: ["Mosaic"], optional: ["Rocks"])
    (cores, rocks) = (trip.standard("Cores").id, trip.standard("Rocks").id)
    ann.remove_task(bo, "Cores")
    simulate(only: [], () => {
      replies = tasks.map_index(2, n => if n == 0 {
        ann.client.post_call(Server.edits.add_task(trip.site_id, bo.id, cores))
      } else {
        bo.client.post_call(Server.edits.add_task(trip.site_id, ann.id, rocks))
      })

      expect replies.count(reply => reply.status() == 200) == 1
    })

    expect ann.plan(bo).steps.size == 3
  })
}

test "edits last through a leader's change, but a new list brings a fresh suggestion" {
  play(() => {
    (trip, ann, bo) = ann_and_bo()
    stale = Seen.of(bo.plan(ann))
    ann.reorder(bo)
    expect bo.client.send(Server.edits.start_over(trip.site_id, ann.id, stale)) fails e
      and e.code == "changed_elsewhere"

    trip.set_minutes("Cores", 50)
    expect names_in(ann.plan(bo)) == "Fluids, Cores, Survey"
    bo.mark(["Survey"], optional: ["Mosaic"])
    expect names_in(ann.plan(bo)) == "Survey, Cores, Mosaic"
  })
}

// ## How long a plan keeps its tasks

const both_have_it_all: List<Text> = [
  "bo: Survey, Cores, Water, saving 130",
  "cy: Survey, Cores, Water, saving 130",
]

test "once no acceptance counts, a plan that nobody has edited is today's suggestion" {
  play(() => {
    (trip, ann, bo, cy) = three_alike(bottom_minutes: 60)
    ann.accept(bo)
    expect names_in(ann.plan(bo)) == "Survey"
    had_agreed = each(false, true)
    if had_agreed { bo.accept(ann) } else { ann.withdraw(bo) }
    trip.set_bottom_minutes(130)
    expect ranking(ann) == both_have_it_all
    expect names_in(ann.plan(bo)) == "Survey, Cores, Water"
      and names_in(ann.plan(cy)) == names_in(ann.plan(bo))
    expect ann.answers(bo) == if had_agreed { (:outdated, :outdated) } else { (:not_yet, :not_yet) }
  })
}

test "an edited plan keeps its tasks, until it goes back to the suggestion" with test_tabs {
  play(() => {
    (trip, ann, bo, _) = three_alike(bottom_minutes: 100)
    ann.remove_task(bo, "Cores")
    trip.set_bottom_minutes(130)
    expect ranking(ann) == ["cy: Survey, Cores, Water, saving 130", "bo: Survey, saving 60"]
    open_plan(ann, bo).click("Back to the suggestion")
    expect ranking(ann) == both_have_it_all
    trip.set_bottom_minutes(90)
    expect ranking(ann) == ["bo: Survey, Water, saving 90", "cy: Survey, Water, saving 90"]
    expect names_in(ann.plan(bo)) == "Survey, Water"
    trip.set_bottom_minutes(130)
    expect ranking(ann) == both_have_it_all
    trip.set_bottom_minutes(100)
    trip.set_minutes("Water", 35)
    trip.set_minutes("Cores", 20)
    expect names_in(ann.plan(bo)) == "Survey, Water"
  })
}

test "a plan keeps its tasks for as long as either's acceptance counts" {
  play(() => {
    (trip, ann, bo, _) = three_alike(bottom_minutes: 110)
    agree(ann, bo)
    trip.set_minutes("Water", 50)
    expect ann.answers(bo) == (:accepted, :accepted) and names_in(ann.plan(bo)) == "Survey, Cores"
    ann.withdraw(bo)
    expect names_in(ann.plan(bo)) == "Survey, Cores" and names_in(bo.plan(ann)) == "Survey, Cores"
    bo.withdraw(ann)
    expect names_in(ann.plan(bo)) == "Survey, Water" and names_in(bo.plan(ann)) == "Survey, Water"
  })
}

test "accepting an edited plan doesn't lose a picked task that there was no time for" {
  play(() => {
    (trip, ann, bo, _) = three_alike()
    ann.reorder(bo)
    trip.set_bottom_minutes(100)
    ann.accept(bo)
    expect names_in(bo.plan(ann)) == "Cores, Survey"
    trip.set_bottom_minutes(130)
    expect names_in(bo.plan(ann)) == "Cores, Water, Survey"
  })
}

test "an acceptance stops fixing the tasks once its partner has agreed another dive" {
  play(() => {
    (trip, ann, bo, cy) = three_alike(bottom_minutes: 110)
    ann.accept(bo)
    trip.set_minutes("Water", 50)
    agree(bo, cy)
    cy.withdraw(bo)
    expect names_in(ann.plan(bo)) == "Survey, Water" and ann.answers(bo).0 == :outdated
  })
}

test "going back to the suggestion makes a plan unedited, even if its tasks are already those" {
  play(() => {
    (trip, ann, bo, _) = three_alike(bottom_minutes: 100)
    ann.remove_task(bo, "Cores")
    ann.add_task(bo, "Cores")
    agree(ann, bo)
    ann.start_over(bo)
    expect ann.answers(bo) == (:accepted, :accepted)
    trip.set_bottom_minutes(130)
    expect ranking(ann) == both_have_it_all
  })
}

test "going back to the suggestion from a plan that was only accepted needs accepting again" {
  play(() => {
    (trip, ann, bo, _) = three_alike(bottom_minutes: 110)
    agree(ann, bo)
    trip.set_minutes("Water", 50)
    ann.start_over(bo)
    expect names_in(ann.plan(bo)) == "Survey, Water"
    trip.set_minutes("Water", 30)
    expect names_in(ann.plan(bo)) == "Survey, Cores" and ann.answers(bo) == (:outdated, :outdated)
  })
}
