import tasks
import test_tabs { css }
import server/scenarios
import ./account { signed_in }
import ./expedition { agree, march, notices_for, one_booked_dive, open_plan, two_agreed_dives }
import ./main { play }
import ./days
import ./notices

with scenarios, test_tabs

const booked = "3 booked ann and bo: Survey, Cores, Water"
const held = "3 held ann and bo: Survey, Cores, Water"

test "a waiting dive is booked on a free day at its site, and stays agreed" {
  play(() => {
    (trip, ann, bo, cy, dee) = one_booked_dive()
    expect cy.schedule() == [booked, "4 free", "5 free"] and cy.waiting_dives() == ["cy and dee"]
    expect ann.answers(bo) == (:accepted, :accepted)

    expect trip.book(3, cy, dee) fails e and e.message == "That day isn't free."
    expect trip.book(5, cy, dee) fails e and e.message == "That day is at another site."
    expect trip.book(6, cy, dee) fails e and e.kind is :not_found
    expect trip.book(4, ann, cy) fails e and e.message == "That dive isn't agreed at the moment."
    expect trip.book(4, ann, bo) fails e and e.message == "That dive already has a day."
    expect trip.book(4, bo, ann) fails e and e.message == "That dive already has a day."
    expect trip.leader.send(Server.days.remove(trip.seen_day(3))) fails e
      and e.message == "Only a free day can be removed."
    expect cy.client.send(Server.bookings.book(march(4), trip.site_id, cy.id, dee.id)) fails e
      and e.kind is :forbidden
  })
}

test "a day is held with the plan that was last agreed, and booked again with the next" {
  play(() => {
    (trip, ann, bo, cy, dee) = one_booked_dive()
    ann.remove_task(bo, "Water")
    tab = cy.client.open_tab("/schedule")
    expect tab.texts(css("#days .badge")) == ["Held", "Free", "Free"]
    expect tab.is_visible("No longer agreed") and tab.texts(css("#days .names")) == ["ann and bo"]
    expect tab.texts(css("#days .tasks")) == ["Survey, Cores, Water · 2 h 10 min"]
    expect trip.book(3, cy, dee) fails e and e.message == "That day isn't free."

    (one, other) = if each(true, false) { (ann, bo) } else { (bo, ann) }
    one.accept(other)
    expect cy.schedule()[0] == held
    other.accept(one)
    expect cy.schedule()[0] == "3 booked ann and bo: Survey, Cores"
    expect cy.waiting_dives() == ["cy and dee"]
  })
}

test "a leader's change holds a day, even if it's undone" {
  play(() => {
    (trip, _, _, cy, _) = one_booked_dive()
    seen = trip.seen_day(3).value
    trip.set_minutes("Survey", 90)
    expect cy.schedule()[0] == held and trip.seen_day(3).value == seen
    trip.set_minutes("Survey", 60)
    expect cy.schedule()[0] == held
  })
}

test "agreeing with someone else frees a day, and undoing that doesn't bring the booking back" {
  play(() => {
    (trip, ann, bo, cy, dee) = one_booked_dive()
    if each(false, true) { trip.book(4, cy, dee) }
    bo.withdraw(ann)
    cy.withdraw(dee)
    bo.accept(cy)
    expect cy.schedule()[0] == held
    cy.accept(bo)
    expect cy.schedule() == ["3 free", "4 free", "5 free"]
    bo.withdraw(cy)
    agree(bo, ann)
    expect cy.schedule()[0] == "3 free" and cy.waiting_dives() == ["ann and bo"]
  })
}

test "leaving or being disabled frees a day for good" {
  play(() => {
    (trip, ann, bo, cy, _) = one_booked_dive()
    var one = copy ann, other = copy bo
    if each(false, true) { swap(edit one, edit other) }
    if each(true, false) {
      one.leave()
    } else {
      name = one.client.send(Server.account.my_name())
      for is_off in [true, false] { trip.set_disabled(one.id, is_off) }

      one.client = signed_in(name)
    }

    expect cy.schedule()[0] == "3 free"
    one.mark(["Survey"], optional: ["Cores", "Water"])
    agree(one, other)
    expect cy.schedule()[0] == "3 free" and cy.waiting_dives() == ["ann and bo", "cy and dee"]
  })
}

test "what someone does at another site leaves their day alone" {
  play(() => {
    (trip, ann, _, cy, _) = one_booked_dive()
    pit = trip.at("Snake Pit")
    for diver in [ann, cy] { diver.at(pit).mark(["Survey"]) }
    agree(ann.at(pit), cy.at(pit))
    pit.book(5, ann, cy)
    expect cy.schedule() == [booked, "4 free", "5 booked ann and cy: Survey"]
    ann.at(pit).leave()
    expect cy.schedule() == [booked, "4 free", "5 free"]
  })
}

test "a leader books, moves and frees a dive from the schedule" {
  play(() => {
    (trip, ann, bo, cy, _) = two_agreed_dives()
    tab = trip.leader.open_tab("/schedule")
    tab.click("Book ann and bo at Rainbow")
    expect tab.texts(css(".free-days button")) == ["March 3, 2027", "March 4, 2027"]
    tab.click(css(".free-days button", text: "March 3, 2027"))
    expect tab.texts(css("#days .badge")) == ["Booked", "Free", "Free"]
    expect tab.texts(css("#waiting .names")) == ["cy and dee"]
      and tab.count(css("dialog[open]")) == 0

    tab.click("Move March 3, 2027")
    expect tab.texts(css(".free-days button")) == ["March 4, 2027"]
    tab.click(css(".free-days button"))
    expect cy.schedule() == ["3 free", "4 booked ann and bo: Survey, Cores, Water", "5 free"]

    tab.click("Book cy and dee at Rainbow")
    tab.click(css(".free-days button"))
    tab.click("Move March 4, 2027")
    expect tab.is_visible("There's no free day at this site. Add one first.")
    tab.click("Cancel")

    tab.click("Free March 4, 2027")
    tab.click("Free the day")
    expect tab.texts(css("#days .badge")) == ["Booked", "Free", "Free"]
    expect cy.waiting_dives() == ["ann and bo"]
    expect ann.answers(bo) == (:accepted, :accepted)
  })
}

test "a held booking moves with its plan, but only to a free day at its site" {
  play(() => {
    (trip, ann, bo, cy, dee) = one_booked_dive()
    ann.remove_task(bo, "Water")
    expect trip.move(3, 5) fails e and e.message == "That day is at another site."
    expect trip.move(3, 3) fails e and e.message == "That day isn't free."
    expect trip.move(4, 3) fails e and e.message == "No dive is booked on that day."
    trip.move(3, 4)
    expect cy.schedule() == ["3 free", "4 held ann and bo: Survey, Cores, Water", "5 free"]
    trip.book(3, cy, dee)
    expect trip.move(4, 3) fails e and e.message == "That day isn't free."
    trip.free(4)
    expect cy.schedule()[1] == "4 free" and cy.waiting_dives().is_empty()
  })
}

test "an old screen can't move or free the dive that has since been given the day" {
  play(() => {
    (trip, _, _, cy, dee) = one_booked_dive()
    seen = trip.seen_day(3)
    trip.free(3)
    trip.book(3, cy, dee)
    expect trip.leader.send(Server.bookings.free(seen)) fails e and e.code == "changed_elsewhere"
    expect trip.leader.send(Server.bookings.move(seen, march(4))) fails e
      and e.code == "changed_elsewhere"
  })
}

test "when both dives are booked on both days at once, each gets a day of its own" {
  play(() => {
    (trip, ann, bo, cy, dee) = two_agreed_dives()
    simulate(only: [], () => {
      replies = tasks.map_index(4, n => {
        (first, second) = if n < 2 { (ann, bo) } else { (cy, dee) }
        trip.leader.post_call(
          Server.bookings.book(march(3 + n % 2), trip.site_id, first.id, second.id)
        )
      })

      expect replies.map(reply => reply.status()).sorted() == [200, 200, 400, 400]
    })

    expect cy.waiting_dives().is_empty()
  })
}

test "the board, the sheet and their plan show the date" {
  play(() => {
    (trip, ann, bo, cy, _) = one_booked_dive()
    board = cy.client.open_tab("/dives")
    expect board.texts(css(".dive-date")) == ["Booked for March 3, 2027", "Waiting for a day"]
    board.click("Dive sheet for ann and bo")
    expect board.texts(css(".dive-date")) == ["Booked for March 3, 2027"]
    expect open_plan(bo, ann).texts(css(".dive-date")) == ["Booked for March 3, 2027"]
    expect ann.plan_view(cy).date is none and cy.plan_view(ann).date is none

    trip.set_bottom_minutes(each(120, 30))  // With 30, they have no plan at all.
    expect open_plan(ann, bo).texts(css(".dive-date"))
      == ["No longer agreed March 3, 2027 is held for you both."]
  })
}

test "both are told of a booking, a move and a freed day, each until they dismiss it" {
  play(() => {
    (trip, ann, bo, cy, _) = one_booked_dive()
    expect notices_for(ann) == ["Your dive with bo at Rainbow was booked for March 3, 2027."]
    expect notices_for(cy).is_empty()
    ann.client.open_tab("/sites/{trip.site_id}").click("Dismiss Rainbow with bo")
    expect notices_for(ann).is_empty()
    expect notices_for(bo) == ["Your dive with ann at Rainbow was booked for March 3, 2027."]

    trip.move(3, 4)
    bo.client.send(Server.notices.dismiss(trip.site_id, ann.id, :booked(march(3))))
    expect notices_for(bo)
      == ["Your dive with ann at Rainbow was moved from March 3, 2027 to March 4, 2027."]
    expect notices_for(ann).size == 1

    trip.free(4)
    expect notices_for(ann) == ["Your dive with bo at Rainbow is no longer on March 4, 2027."]
    expect notices_for(bo).size == 1
    trip.remove_site()
    expect notices_for(ann).is_empty()
  })
}

test "someone whose partner has left isn't still told that they're booked" {
  play(() => {
    (_, ann, bo, _, _) = one_booked_dive()
    bo.leave()
    expect notices_for(ann) == [
      "bo is no longer planning to dive at Rainbow.",
      "Your dive with bo at Rainbow is no longer on March 3, 2027.",
    ]
  })
}
