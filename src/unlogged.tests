import test_tabs { BrowserTab, css }
import server/scenarios { wait }
import ./days
import ./expedition { Diver, Expedition, agree, booked_beside_cy, notices_for, one_booked_dive }
import ./main { play }
import ./partners
import ./sites

with scenarios, test_tabs

const take_off = "Take off the tasks done on March 3, 2027"

fn question(tab: BrowserTab) -> Text { tab.texts(css("dialog p")).join(" ") }

test "taking off a whole list warns of the day that it frees, if there is one" {
  play(() => {
    (trip, ann, bo, cy) = booked_beside_cy()
    trip.log(3, ["Survey", "Cores", "Water"])
    tab = bo.client.open_tab("/")
    agree(bo, cy)
    trip.book(4, bo, cy)
    wait(each(0s, 20s))  // The page may or may not have heard.
    was = (bo.wishes(), notices_for(bo), trip.schedule())

    tab.click(take_off)
    expect question(tab)
      == "Going on frees March 4, 2027. If that dive was made, it should be logged first."
    tab.click("Cancel")
    expect (bo.wishes(), notices_for(bo), trip.schedule()) == was
    for target in [take_off, "Leave"] { tab.click(target) }
    expect trip.schedule()[1] == "4 free"

    anns = ann.client.open_tab("/sites/{trip.site_id}")
    anns.click(take_off)
    expect anns.is_visible("Choose your tasks") and anns.count(css("dialog")) == 0
  })
}

test "disabling an account and removing a site warn of a booked or held day, until it's logged" {
  set_time_limit(2m)
  play(() => {
    (trip, ann, bo, _) = booked_beside_cy()
    if each(false, true) { ann.withdraw(bo) }
    was = (bo.wishes(), trip.schedule())
    advice = "March 3, 2027. If that dive was made, it should be logged first."

    people = trip.leader.open_tab("/people")
    people.click("Disable bo@example.com")
    disabling =
      "They'll be signed out, their task lists will be deleted, and their dives will be off."
    expect question(people) == "{disabling} Going on frees {advice}"
    people.click("Cancel")

    setup = trip.leader.open_tab("/setup")
    setup.click("Remove Rainbow")
    removing = "Its dive days, and everyone's lists and plans for it, go with it. Dives that are already logged stay in the log."
    expect question(setup) == "{removing} Going on removes the booking for {advice}"
    setup.click("Cancel")
    expect (bo.wishes(), trip.schedule()) == was

    people.click("Disable cy@example.com")
    expect question(people) == disabling
    trip.log(3, ["Survey"])
    setup.click("Remove Rainbow")
    expect question(setup) == removing
    setup.click("Remove site")
    expect not setup.is_visible("Rainbow") and trip.entries().size == 1
  })
}

test "removing a site names a booked day and a held one together" {
  play(() => {
    (trip, _, _, cy, dee) = one_booked_dive()
    trip.book(4, cy, dee)
    cy.withdraw(dee)
    setup = trip.leader.open_tab("/setup")
    setup.click("Remove Rainbow")
    expect question(setup).ends_with(
      "Going on removes the booking for March 3, 2027; March 4, 2027. If any of those dives was made, it should be logged first."
    )
  })
}

test "leaving a site warns that its day is freed, and the partner is then told" {
  play(() => {
    (trip, ann, bo, _) = booked_beside_cy()
    tab = bo.client.open_tab("/sites/{trip.site_id}/list")
    tab.click("Leave this site")
    expect question(tab)
      == "Your list here is deleted, any dive that you've agreed here is off, and its day is freed. If you've made that dive, have it logged first."
    tab.click("Leave")
    expect trip.schedule() == ["3 free", "4 free"]
    expect notices_for(ann) == [
      "bo is no longer planning to dive at Rainbow.",
      "Your dive with bo at Rainbow is no longer on March 3, 2027.",
    ]
  })
}

// ## Whatever is booked, and whenever

type Way = taking_off | disabling | removing
type Timing = before_opening | before_pressing | while_asked

// Bo has a list that's all done at Rainbow, and an agreed dive with Cy there and at Snake Pit.
// Ann and Dee have a day too.
test "no booked or held day is lost unless the last question named it, and no other is named" {
  set_time_limit(5m)
  (way, timing) = (Way.all[each(0..3)], Timing.all[each(0..3)])
  (is_held, had_one) = (each(false, true), each(false, true))
  play(() => {
    (trip, ann, bo, cy) = booked_beside_cy()
    trip.log(3, ["Survey", "Cores", "Water"])
    pit = trip.with_site("Snake Pit")
    for diver in [bo, cy] { diver.at(pit).mark(["Survey"]) }
    pit.add_day(5)
    for day in [6, 7] { trip.add_day(day) }
    agree(bo.at(pit), cy.at(pit))
    pit.book(5, bo, cy)
    dee = trip.diver("dee", essential: ["Survey"])
    agree(ann, dee)
    trip.book(7, ann, dee)
    agree(bo, cy)
    if had_one { trip.book(6, bo, cy) }

    if timing == :before_opening { give_the_fourth(trip, bo, cy, had_one, is_held) }
    (tab, button, accept) = match way {
      :taking_off => (bo.client.open_tab("/"), take_off, "Leave")
      :disabling => (trip.leader.open_tab("/people"), "Disable bo@example.com", "Disable account")
      :removing => (trip.leader.open_tab("/setup"), "Remove Rainbow", "Remove site")
    }

    if timing == :before_pressing { give_the_fourth(trip, bo, cy, had_one, is_held) }
    for attempt in 0..2 {
      var had = taken_days(trip)
      tab.click(button)
      (asked, is_asked) = (question(tab), tab.count(css("dialog")) == 1)
      if is_asked and attempt == 0 and timing == :while_asked {
        give_the_fourth(trip, bo, cy, had_one, is_held)
        had = taken_days(trip)
      }

      if is_asked { tab.click(accept) }
      lost = had.filter(day => not taken_days(trip).has(day))
      if not has_chosen(trip, bo) {
        expect [3, 4, 5, 6, 7].filter(day => asked.contains("March {day}, 2027")) == lost
        return
      }

      expect lost.is_empty()
    }

    panic("a second try goes through")
  })
}

fn give_the_fourth(trip: Expedition, bo: Diver, cy: Diver, had_one: Bool, is_held: Bool) {
  if had_one { trip.move(6, 4) } else { trip.book(4, bo, cy) }
  if is_held { cy.withdraw(bo) }
}

fn taken_days(trip: Expedition) -> List<Int> {
  trip.leader.send(Server.days.schedule())
    .filter(day => day.status is :booked | :held)
    .map(day => day.slot.date.day)
}

fn has_chosen(trip: Expedition, diver: Diver) -> Bool {
  if trip.leader.send(Server.sites.list()).all(site => site.id != trip.site_id) { return false }
  trip.leader.send(Server.partners.at_site(trip.site_id)).others.any(it => it.id == diver.id)
}
