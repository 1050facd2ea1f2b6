// What becomes of plans when a task is out of service.
import calls { Seen }
import test_tabs { css }
import server/scenarios { kill, start }
import ./answers
import ./edits
import ./expedition {
  Diver, agree, booked_beside_cy, cores_or_water, names_in, notices_for, open_plan, planned,
  ranking,
}
import ./main { play }

with scenarios, test_tabs

test "a task that's out of service saves nothing, and its time goes to another until it's back" {
  play(() => {
    (trip, ann, bo, cy) = cores_or_water()
    at_first = (ranking(ann), ann.plan_view(bo), ann.plan_view(cy))
    expect at_first.0 == ["bo: Survey, Cores, saving 100", "cy: Survey, Water, saving 90"]
    trip.set_out_of_service("Cores", true)
    if each(false, true) {
      kill()
      start([])
    }

    expect ranking(ann) == ["cy: Survey, Water, saving 90", "bo: Survey, Water, saving 60"]
    tab = open_plan(ann, bo)
    expect planned(tab) == "Survey, Water" and not tab.is_visible("Back to the suggestion")
    expect tab.texts(css(".left-out strong")) == ["Cores"]
    expect tab.texts(css(".left-out .badge")) == ["Out of service"]
    expect tab.count(css(".shortfall")) == 0
    for diver in [copy ann, copy bo] {
      expect diver.client.open_tab("/sites/{trip.site_id}").texts(css(".marked li"))[1]
        == "Cores Out of service 40 min"
    }

    trip.set_out_of_service("Cores", false)
    expect (ranking(ann), ann.plan_view(bo), ann.plan_view(cy)) == at_first
  })
}

test "a task can't be added while it's out of service, even with time to spare" {
  play(() => {
    (trip, ann, bo, _) = cores_or_water()
    trip.set_out_of_service("Cores", true)
    ann.remove_task(bo, "Water")
    expect ann.plan(bo).spare_minutes() == 40
    tab = open_plan(ann, bo)
    expect tab.is_visible("Add Water") and not tab.is_visible("Add Cores")
    expect ann.add_task(bo, "Cores") fails e
      and e.message == "Cores is out of service, so it can't be added."

    trip.set_out_of_service("Cores", false)
    tab.reload()
    expect planned(tab) == "Survey"
    tab.click("Add Cores")
    expect planned(tab) == "Survey, Cores"
  })
}

const has_changed = "Your plan with bo at Rainbow has changed, and needs accepting again."

test "a booked dive that loses a task is held, and once agreed again isn't disturbed by its return" {
  play(() => {
    (trip, ann, bo, _) = cores_or_water()
    agree(ann, bo)
    trip.book(3, ann, bo)
    trip.set_out_of_service("Cores", true)
    expect notices_for(ann)[0] == has_changed
    expect notices_for(bo)[0] == has_changed.replace("with bo", "with ann")
    expect ann.plan_view(bo).changes == ["Taken out: Cores", "Added: Water"]
    expect trip.schedule() == ["3 held ann and bo: Survey, Cores"]

    agree(ann, bo)
    expect trip.schedule() == ["3 booked ann and bo: Survey, Water"]
    trip.set_out_of_service("Cores", false)
    expect trip.schedule() == ["3 booked ann and bo: Survey, Water"]
  })
}

test "a plan that lost a task needs accepting again even once it's back" {
  play(() => {
    (trip, ann, bo, _) = cores_or_water()
    agree(ann, bo)
    for is_out in [true, false] { trip.set_out_of_service("Cores", is_out) }
    expect names_in(ann.plan(bo)) == "Survey, Cores" and notices_for(ann) == [has_changed]
    expect ann.answers(bo) == (:outdated, :outdated)

    // A second leader's screen still offers to put it back.
    agree(ann, bo)
    trip.set_out_of_service("Cores", false)
    expect ann.answers(bo) == (:accepted, :accepted)
  })
}

test "a dive that doesn't have the task stays agreed, and nobody is told" {
  play(() => {
    (trip, ann, _, cy) = cores_or_water()
    agree(ann, cy)
    for is_out in [true, false] {
      trip.set_out_of_service("Cores", is_out)
      expect ann.answers(cy) == (:accepted, :accepted)
      expect notices_for(ann).is_empty() and notices_for(cy).is_empty()
    }
  })
}

test "an edited plan goes without the task, and has it in the same place once it's back" {
  play(() => {
    (trip, ann, bo, _) = cores_or_water()
    ann.reorder(bo)
    trip.set_out_of_service("Cores", true)
    expect names_in(ann.plan(bo)) == "Survey"
    trip.set_out_of_service("Cores", false)
    expect names_in(ann.plan(bo)) == "Cores, Survey"
  })
}

test "a logged dive keeps the task, and a list that gains it plans it once it's back" {
  play(() => {
    (trip, ann, bo, cy) = cores_or_water()
    agree(ann, bo)
    trip.book(3, ann, bo)
    trip.log(3, ["Survey", "Cores"])
    for diver in [copy ann, copy bo] {
      diver.client.open_tab("/").click("Keep the tasks done on March 3, 2027")
    }

    logged = trip.entries()
    trip.set_out_of_service("Cores", true)
    expect trip.entries() == logged and names_in(logged[0].plan) == "Survey, Cores"
    cy.mark(["Survey"], optional: ["Cores", "Water"])
    expect cy.wishes().marks.count(mark => mark.need != :skip) == 3
      and names_in(cy.plan(ann)) == "Survey, Water"
    trip.set_out_of_service("Cores", false)
    expect names_in(cy.plan(ann)) == "Survey, Cores" and cy.plan(ann).saved_minutes() == 100
    expect trip.entries() == logged
  })
}

test "a dive on which the task broke can still be logged as it was agreed" {
  play(() => {
    (trip, ann, bo, _) = cores_or_water()
    agree(ann, bo)
    trip.book(3, ann, bo)
    trip.set_out_of_service("Cores", true)
    trip.log(3, ["Survey", "Cores"])
    expect trip.schedule() == ["3 made ann and bo: Survey, Cores"]
  })
}

test "a pair has no plan while an essential is out of service, and is told why" {
  play(() => {
    (trip, ann, bo, _) = cores_or_water()
    bo.mark(["Survey", "Cores"])
    agree(ann, bo)
    trip.book(3, ann, bo)
    late = Server.answers.accept(trip.site_id, bo.id, Seen.of(ann.plan(bo)))
    trip.set_out_of_service("Cores", true)
    why = "Essential, but out of service: Cores."
    expect trip.schedule() == ["3 held ann and bo: Survey, Cores"]
    expect ranking(ann) == ["cy: Survey, Water, saving 90"] and ranking(bo).is_empty()
    expect ann.client.send(late) fails e and e.message == "There's no plan. {why}"

    tab = ann.client.open_tab("/sites/{trip.site_id}")
    expect tab.texts(css(".notices p"))[0] == "You no longer have a plan with bo at Rainbow. {why}"
    expect tab.is_visible("Drop Rainbow with bo")
      and tab.texts(css(".others span + small")) == [why]
    tab.click("See why bo doesn't fit")
    expect tab.texts(css(".blocked .want")) == ["You: optional", "bo: essential"]
    expect tab.texts(css(".blocked strong")) == ["Cores"] and tab.is_visible("Out of service")
    expect not tab.is_visible("Accept this plan")

    if each(true, false) {
      trip.set_out_of_service("Cores", false)
      expect names_in(ann.plan(bo)) == "Survey, Cores"
    } else {
      bo.mark(["Survey"], optional: ["Cores"])
      expect names_in(ann.plan(bo)) == "Survey, Water"
    }

    expect notices_for(ann)[0] == has_changed
  })
}

test "if the essentials are too long as well, the reason that's given is the one out of service" {
  set_time_limit(2m)
  play(() => {
    (trip, ann, bo, _) = booked_beside_cy()
    bo.mark(["Survey", "Cores", "Water"])
    agree(ann, bo)
    late = Server.edits.move_task(trip.site_id, bo.id, trip.standard("Survey").id, none)
    trip.set_bottom_minutes(100)
    too_long: List<Text> = [
      "Your essentials and bo's no longer fit in one dive at Rainbow.",
      "Your essentials and theirs are 30 min too long for one dive.",
      "Your essentials and theirs don't fit in one dive",
    ]
    expect reasons_shown(ann, bo) == too_long

    trip.set_out_of_service("Cores", true)
    why = "Essential, but out of service: Cores."
    expect reasons_shown(ann, bo) == [
      "You no longer have a plan with bo at Rainbow. {why}",
      why,
      "An essential task is out of service",
    ]
    expect ann.client.send(late) fails e and e.message == "There's no plan. {why}"

    trip.set_out_of_service("Cores", false)
    expect reasons_shown(ann, bo) == too_long
  })
}

// What their notice, the site's screen and the plan's screen each give for having no plan.
fn reasons_shown(diver: Diver, partner: Diver) -> List<Text> {
  [notices_for(diver)[0]]
    + diver.client.open_tab("/sites/{diver.site_id}").texts(css(".others span + small"))
    + open_plan(diver, partner).texts(css(":is(.blocked, .too-long) h2"))
}
