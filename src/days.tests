import test_tabs { css }
import server/scenarios { anonymous }
import ./expedition { march, two_agreed_dives }
import ./main { play }

with scenarios, test_tabs

test "a leader adds and removes days, which are listed in date order" {
  play(() => {
    (trip, _, _, cy, _) = two_agreed_dives()
    tab = trip.leader.open_tab("/schedule")
    tab.type("Date", "2027-03-03")
    tab.type("Site", "Snake Pit")
    tab.click("Add a day")
    expect tab.is_visible("There's already a dive day on that date.")
    tab.type("Date", "2027-03-02")
    tab.click("Add a day")
    expect tab.is_visible("March 2, 2027 was added.")
    expect tab.texts(css("#days td:nth-child(1) strong"))
      == ["March 2, 2027", "March 3, 2027", "March 4, 2027", "March 5, 2027"]
    expect tab.texts(css("#days td:nth-child(2)"))
      == ["Snake Pit", "Rainbow", "Rainbow", "Snake Pit"]

    tab.click("Remove March 4, 2027")
    expect cy.schedule() == ["2 free", "3 free", "5 free"]
  })
}

test "any real date can be a day, however long ago, and no other" {
  play(() => {
    trip = two_agreed_dives().0
    for (date, status) in [("2027-02-30", 400), ("0000-01-01", 200), ("9999-12-31", 200)] {
      body = "\{\"date\": \"{date}\", \"site_id\": \"{trip.site_id}\"}"
      expect trip.leader.post("/_calls/days/add", body).status() == status
    }

    expect trip.leader.open_tab("/schedule").count(css("#days .badge")) == 5
    expect trip.leader.send(Server.days.add(march(9), "atlantis")) fails e and e.kind is :not_found
  })
}

test "a scientist sees the days and the waiting dives but can't change them, and a visitor can't see them" {
  play(() => {
    (trip, ann, _, _, _) = two_agreed_dives()
    trip.add_day(2)
    tab = ann.client.open_tab("/schedule")
    expect tab.texts(css("#days .badge")) == ["Free", "Free", "Free", "Free"]
    expect tab.texts(css("#waiting .names")) == ["ann and bo", "cy and dee"]
    expect tab.texts(css("#waiting .tasks"))[0] == "Survey, Cores, Water · 2 h 10 min"
    expect tab.texts(css("main button")) == ["Print"] and tab.count(css("main form")) == 0
    expect ann.client.send(Server.days.add(march(9), trip.site_id)) fails e and e.kind is :forbidden
    expect ann.client.send(Server.days.remove(trip.seen_day(3))) fails e and e.kind is :forbidden

    expect anonymous().send(Server.days.schedule()) fails e and e.kind is :signed_out
    expect anonymous().send(Server.days.waiting()) fails e and e.kind is :signed_out
    expect not anonymous().open_tab("/schedule").screen().contains("Rainbow")
  })
}

test "a new expedition's schedule is empty" {
  play(() => {
    tab = expedition.set_up().leader.open_tab("/schedule")
    expect tab.is_visible("There are no dive days yet.")
    expect tab.is_visible("No agreed dive is waiting for a day.")
  })
}

test "an old screen can't remove a day that has since taken the date" {
  play(() => {
    trip = two_agreed_dives().0
    late = Server.days.remove(trip.seen_day(3))
    trip.leader.send(late)
    trip.at("Snake Pit").add_day(3)
    expect trip.leader.send(late) fails e and e.code == "changed_elsewhere"
  })
}

test "a site's days are removed with it" {
  play(() => {
    (trip, _, _, cy, _) = two_agreed_dives()
    trip.remove_site()
    expect cy.schedule() == ["5 free"] and cy.waiting_dives().is_empty()
  })
}

test "a printout has every day and waiting dive, and no controls" {
  set_time_limit(2m)
  play(() => {
    trip = two_agreed_dives().0
    for later in 3..100 {
      trip.leader.send(
        Server.days.add(march(3).plus_days(later) else panic("it's soon"), trip.site_id)
      )
    }

    tab = trip.leader.open_tab("/schedule")
    tab.set_printing(true)
    expect tab.count(css("#days .badge")) == 100 and tab.count(css("#waiting .names")) == 2
    expect not tab.is_visible("Add a day") and not tab.is_visible("Remove March 3, 2027")
  })
}
