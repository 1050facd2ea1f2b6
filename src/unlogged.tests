import test_tabs { BrowserTab, css }
import server/scenarios { wait }
import ./answers { agree }
import ./bookings { booked_beside_cy }
import ./main { play }
import ./notices { notices_for }

with scenarios, test_tabs

const take_off = "Take off the tasks done on March 3, 2027"

fn question(tab: BrowserTab) -> Text { tab.texts(css("dialog p")).join(" ") }

test "taking off a whole list warns of the day that it frees, if there is one" {
  play(() => {
    (trip, ann, bo, cy) = booked_beside_cy()
    trip.log(3, ["Survey", "Cores", "Water"])
    tab = bo.client.open_tab("/")
    agree(bo, cy)
    trip.book(4, bo, cy)
    wait(each(0s, 20s))  // The page may or may not have heard.
    was = (bo.wishes(), notices_for(bo), trip.schedule())

    tab.click(take_off)
    expect question(tab)
      == "That frees March 4, 2027. If that dive was made, it should be logged first."
    tab.click("Cancel")
    expect (bo.wishes(), notices_for(bo), trip.schedule()) == was
    for target in [take_off, "Leave"] { tab.click(target) }
    expect trip.schedule()[1] == "4 free"

    anns = ann.client.open_tab("/sites/{trip.site_id}")
    anns.click(take_off)
    expect anns.is_visible("Choose your tasks") and anns.count(css("dialog")) == 0
  })
}

test "disabling an account and removing a site warn of a booked or held day, until it's logged" {
  set_time_limit(2m)
  play(() => {
    (trip, ann, bo, _) = booked_beside_cy()
    if each(false, true) { ann.withdraw(bo) }
    was = (bo.wishes(), trip.schedule())
    advice = "March 3, 2027. If that dive was made, it should be logged first."

    people = trip.leader.open_tab("/people")
    people.click("Disable bo@example.com")
    disabling =
      "They'll be signed out, their task lists will be deleted, and their dives will be off."
    expect question(people) == "{disabling} That frees {advice}"
    people.click("Cancel")

    setup = trip.leader.open_tab("/setup")
    setup.click("Remove Rainbow")
    removing = "Its dive days, and everyone's lists and plans for it, go with it. Dives that are already logged stay in the log."
    expect question(setup) == "{removing} That removes the booking for {advice}"
    setup.click("Cancel")
    expect (bo.wishes(), trip.schedule()) == was

    people.click("Disable cy@example.com")
    expect question(people) == disabling
    trip.log(3, ["Survey"])
    setup.click("Remove Rainbow")
    expect question(setup) == removing
    setup.click("Remove site")
    expect not setup.is_visible("Rainbow") and trip.entries().size == 1
  })
}
