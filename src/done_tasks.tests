import test_tabs { css }
import server/scenarios
import ./expedition { Diver, agree, march, notices_for, one_booked_dive, one_logged_dive }
import ./main { play }

with scenarios, test_tabs

fn listed_tasks(diver: Diver) -> List<Text> {
  list = diver.client.send(Server.lists.mine(diver.site_id))
  list.choices
    .filter(
      choice => list.wishes.marks.any(mark => mark.task_id == choice.id and mark.need != :skip)
    )
    .map(choice => choice.details.name)
}

test "one takes the done tasks off and the other keeps them, and they can then agree a second dive" {
  play(() => {
    (trip, ann, bo, cy, _) = one_logged_dive()
    expect notices_for(ann)[1]
      == "Done at Rainbow on March 3, 2027: Survey, Cores. Take the done tasks off your list? Any plan there would need accepting again."
    expect cy.offers().is_empty()
    ann.client.open_tab("/").click("Take off the tasks done on March 3, 2027")
    expect listed_tasks(ann) == ["Water"] and ann.offers().is_empty() and bo.offers().size == 1
    bo.client.open_tab("/sites/{trip.site_id}").click("Keep the tasks done on March 3, 2027")
    expect listed_tasks(bo) == ["Survey", "Cores", "Water"] and bo.offers().is_empty()

    expect ann.plan(bo).steps.map(step => step.name) == ["Survey", "Water", "Cores"]
    expect ann.plan(bo).saved_minutes() == 30
    ann.accept(bo)
    expect trip.book(4, ann, bo) fails e and e.kind is :invalid
    bo.accept(ann)
    trip.book(4, ann, bo)
    expect cy.schedule()[1] == "4 booked ann and bo: Survey, Water, Cores"
  })
}

test "someone who takes off all of their list leaves the site" {
  play(() => {
    (trip, ann, _, _, _) = one_booked_dive()
    ann.mark([], optional: ["Water"])
    trip.log(3, ["Survey", "Cores", "Water"])
    tab = ann.client.open_tab("/sites/{trip.site_id}")
    expect tab.texts(css(".notices p"))[1]
      == "Done at Rainbow on March 3, 2027: Water. That's all of your list, so if you take the done tasks off, you leave the site."
    tab.click("Take off the tasks done on March 3, 2027")
    expect tab.is_visible("Choose your tasks") and ann.offers().is_empty()
  })
}

test "there's no offer for someone whose list has no done task" {
  play(() => {
    (trip, ann, bo, _, _) = one_booked_dive()
    ann.mark([], optional: ["Water"])
    trip.log(3, ["Survey"])
    ann.mark(["Survey"])
    expect ann.offers().is_empty() and bo.offers().map(it => it.task_names) == [["Survey"]]
  })
}

test "an offer that has nothing left to take off doesn't come back" {
  play(() => {
    (_, ann, _, _, _) = one_logged_dive()
    offer = copy ann.offers()[0]
    if each(true, false) { ann.leave() } else { ann.mark(["Water"]) }
    ann.mark(["Survey"], optional: ["Cores", "Water"])
    expect ann.offers().is_empty()
    expect ann.take_off(offer) fails e and e.kind is :not_found
  })
}

test "an old screen can't take someone off a site without having warned them" {
  play(() => {
    (_, ann, _, _, _) = one_logged_dive()
    offer = copy ann.offers()[0]
    ann.mark(["Survey"], optional: ["Cores"])
    expect ann.take_off(offer) fails e and e.code == "changed_elsewhere"
  })
}

test "taking tasks off is a change to the list, so their next day is held, or freed if they leave" {
  play(() => {
    (trip, ann, bo, cy, _) = one_booked_dive()
    (done, status) = each((1, "4 held"), (3, "4 free"))
    trip.log(3, ["Survey", "Cores", "Water"][..done])
    agree(ann, bo)
    trip.book(4, ann, bo)
    ann.take_off(ann.offers()[0])
    expect cy.schedule()[1].starts_with(status)
  })
}

test "each dive has its own offer, which works even if the essentials no longer fit" {
  play(() => {
    (trip, ann, bo, _, _) = one_booked_dive()
    trip.log(3, ["Cores"])
    agree(ann, bo)
    trip.book(4, ann, bo)
    trip.log(4, ["Water"])
    trip.set_minutes("Survey", 200)
    tab = ann.client.open_tab("/")
    tab.click("Take off the tasks done on March 4, 2027")
    expect listed_tasks(ann) == ["Survey", "Cores"]
    expect ann.offers().map(it => it.date) == [march(3)]
  })
}
