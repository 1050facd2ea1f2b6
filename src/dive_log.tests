import tasks
import test_tabs { BrowserTab, css }
import server/scenarios { anonymous, becomes_true, kill, start, wait }
import ../share/catalog { SiteDetails, TaskDetails }
import ./expedition {
  Diver, agree, board, booked_beside_cy, march, one_booked_dive, one_logged_dive,
}
import ./main { play }
import ./notices
import ./people
import ./sites
import ./standard_tasks
import ./days

with scenarios

fn tasks_of(entry: LogEntry) -> List<Text> {
  entry.plan.steps.map(step => {
    "{step.name} {step.minutes} {step.first.name} {step.second.name} {entry.done_ids.has(step.task_id)}"
  })
}

fn tallies_for(viewer: Diver) -> Text {
  viewer.client.send(Server.dive_log.tallies()).map(it => "{it.name} {it.dives}").join(", ")
}

test "logging a dive takes it off the board, changes no list, edit or message, and happens once" {
  play(() => {
    (trip, ann, bo, cy, _) = one_booked_dive()
    ann.reorder(bo)
    agree(ann, bo)
    ann.write(bo, "See you on deck")
    bo.write(ann, "See you")
    before = (ann.wishes(), bo.wishes(), ann.plan(bo), ann.lines(bo))
    done_ids = [trip.standard("Survey").id, trip.standard("Cores").id]
    logging = Server.dive_log.record(trip.seen_day(3), done_ids, "Pump failed")
    trip.leader.send(logging)
    expect trip.leader.send(logging) fails e
      and e.message == "That day's dive is already in the log."

    expect trip.entries().map(entry => entry.note) == ["Pump failed"]
    expect cy.schedule()[0] == "3 made ann and bo: Cores, Water, Survey"
    expect board(cy) == ["cy and dee"] and tallies_for(cy) == "ann 1, bo 1, cy 0, dee 0"
    expect (ann.wishes(), bo.wishes(), ann.plan(bo), ann.lines(bo)) == before
    expect ann.answers(bo) == (:not_yet, :not_yet)
  })
}

test "neither is told that a logged dive fell through, and both can dive there again" {
  play(() => {
    (trip, ann, bo, cy, dee) = one_booked_dive()
    if each(false, true) { bo.withdraw(ann) }
    trip.log(3, [])
    for diver in [ann, bo] {
      expect diver.client.send(Server.notices.mine()).map(it => it.news)
        == [:scheduled(:booked(march(3)))]
    }

    cy.withdraw(dee)
    agree(ann, cy)
    trip.book(4, ann, cy)
    trip.log(4, ["Water"])
    expect trip.entries().map(entry => entry.date.day) == [4, 3]
    expect tallies_for(cy) == "ann 2, bo 1, cy 1, dee 0"
  })
}

test "logging a held day uses up the pair's acceptances, and leaves one of a plan with someone else" {
  play(() => {
    (trip, ann, bo, _, _) = one_booked_dive()
    ed = trip.diver("ed", essential: ["Survey"])
    ann.remove_task(bo, "Water")
    ann.accept(bo)
    bo.accept(ed)
    trip.log(3, [])
    expect ann.answers(bo) == (:not_yet, :not_yet) and bo.answers(ed) == (:accepted, :not_yet)
  })
}

test "a held day is logged with the plan that it shows" {
  play(() => {
    (trip, ann, _, _, _) = one_booked_dive()
    seen = trip.seen_day(3)
    ann.mark([], optional: ["Water"])
    trip.set_bottom_minutes(200)
    ann.rename("Zoe")
    trip.leader.send(Server.dive_log.record(seen, seen.value.booking?.plan.task_ids() else [], ""))
    expect trip.entries()[0].plan.bottom_minutes == 130
    expect tasks_of(trip.entries()[0]) == [
      "Survey 60 essential essential true",
      "Cores 40 optional optional true",
      "Water 30 optional optional true",
    ]
  })
}

test "an entry outlasts its site, its tasks, its people and a restart" {
  play(() => {
    (trip, ann, bo, cy, _) = one_logged_dive()
    trip.set_minutes("Survey", 90)
    (cores, rainbow) = (trip.standard("Cores"), trip.leader.send(Server.sites.one(trip.site_id)))
    renamed = TaskDetails { ..cores.details, name: "Mud" }
    _ = trip.leader.send(Server.standard_tasks.update(cores.id, Edit.of(cores.details, renamed)))
    moved = SiteDetails { ..rainbow.details, name: "Arc", depth: 10 }
    _ = trip.leader.send(Server.sites.update(rainbow.id, Edit.of(rainbow.details, moved)))
    trip.set_disabled(bo.id, true)
    expect trip.leader.send(Server.people.withdraw(bo.id)) fails _
    trip.remove_site()
    trip.leader.send(Server.standard_tasks.remove(Seen.of(trip.standard("Water"))))
    ann.rename("Ann K")
    kill()
    start([])

    [entry] = trip.entries() else panic("there's one")
    expect (entry.date, entry.site_name, entry.depth) == (march(3), "Rainbow", 2_300)
    expect (entry.plan.bottom_minutes, entry.first.name, entry.second.name) == (130, "Ann K", "bo")
    expect tasks_of(entry) == [
      "Survey 60 essential essential true",
      "Cores 40 optional optional true",
      "Water 30 optional optional false",
    ]

    expect cy.schedule() == ["3 made Ann K and bo: Survey, Cores, Water", "5 free"]
    expect tallies_for(cy) == "Ann K 1, bo 1"
    expect trip.at("Snake Pit").add_day(3) fails e
      and e.message == "There's already a dive day on that date."
  })
}

test "a day that was made can't be removed, freed, moved or booked" {
  play(() => {
    (trip, _, _, cy, dee) = one_logged_dive()
    refusal = "That day's dive is already in the log."
    expect trip.leader.send(Server.days.remove(trip.seen_day(3))) fails e and e.message == refusal
    expect trip.free(3) fails e and e.message == refusal
    expect trip.move(3, 4) fails e and e.message == refusal
    expect trip.book(3, cy, dee) fails e and e.message == refusal
    trip.book(4, cy, dee)
    expect trip.move(4, 3) fails e and e.message == refusal
  })
}

test "logging is refused for a free day, another pair or plan, or a task that wasn't planned" {
  play(() => {
    (trip, ann, bo, cy, dee) = one_booked_dive()
    expect trip.log(4, []) fails e and e.message == "No dive is booked on that day."
    late = Server.dive_log.record(trip.seen_day(3), [], "")
    ann.remove_task(bo, "Water")
    agree(ann, bo)
    expect trip.leader.send(late) fails e and e.code == "changed_elsewhere"
    expect trip.log(3, ["Water"]) fails e and e.kind is :invalid
    trip.free(3)
    trip.book(3, cy, dee)
    expect trip.leader.send(late) fails e and e.code == "changed_elsewhere"
    expect trip.entries().is_empty()
  })
}

test "only a leader writes in the log, and a visitor can't read it" {
  play(() => {
    (trip, ann, _, cy, dee) = one_logged_dive()
    trip.book(4, cy, dee)
    expect cy.client.send(Server.dive_log.record(trip.seen_day(4), [], "")) fails e
      and e.kind is :forbidden
    correction = Server.dive_log.correct_note(march(3), Edit.of("Pump failed", "Pump jammed"))
    expect ann.client.send(correction) fails e and e.kind is :forbidden
    expect trip.leader.send(correction) == "Pump jammed"
    expect trip.leader.send(correction) fails e and e.code == "changed_elsewhere"
    expect anonymous().send(Server.dive_log.entries()) fails e and e.kind is :signed_out
    expect anonymous().send(Server.dive_log.tallies()) fails e and e.kind is :signed_out
  })
}

test "logging that races with a new agreement or another leader makes one entry, of the plan seen" {
  play(() => {
    (trip, ann, bo, cy, _) = one_booked_dive()
    ann.remove_task(bo, "Water")
    ann.accept(bo)
    (seen, plan) = (trip.seen_day(3), Seen.of(bo.plan(ann)))
    simulate(only: [], () => {
      statuses = tasks.map_index(3, n => if n == 0 {
        bo.client.post_call(Server.answers.accept(trip.site_id, ann.id, plan)).status()
      } else {
        trip.leader.post_call(Server.dive_log.record(seen, [], "")).status()
      })

      if statuses[1..].has(200) {
        expect statuses.sorted() == [200, 200, 400] and bo.answers(ann) == (:accepted, :not_yet)
        expect cy.schedule()[0] == "3 made ann and bo: Survey, Cores, Water"
      } else {
        expect cy.schedule()[0] == "3 booked ann and bo: Survey, Cores"
      }
    })
  })
}

// ## On the page

fn log_as_made(tab: BrowserTab) {
  for target in ["Log as made", "Log the dive"] { tab.click(target) }
}

test "a leader ticks what was done and confirms, and everyone can then read the entry"
    with test_tabs {
  play(() => {
    (trip, _, _, cy, _) = one_booked_dive()
    reader = cy.client.open_tab("/log")
    expect reader.is_visible("No dive has been logged yet.")
    tab = trip.leader.open_tab("/schedule")
    tab.click("Log March 3, 2027")
    for task in ["Survey, 1 h", "Cores, 40 min"] { tab.click(task) }
    tab.type("Note", "é".repeat(501))
    tab.click("Log as made")
    expect tab.is_visible("Keep the note to 500 characters.")
    tab.type("Note", "Pump failed")
    tab.set_network(each(:ok, :lost_reply(1)))
    log_as_made(tab)
    expect becomes_true(20s, () => tab.address() == "/log")

    reader.reload()
    expect reader.texts(css(".entry hgroup :is(h2, .names, span)"))
      == ["March 3, 2027: Rainbow", "ann and bo", "2,300 m deep", "2 h 10 min on the bottom"]
    expect reader.texts(css(".entry li p:first-child"))
      == ["Survey 1 h", "Cores 40 min", "Water 30 min"]
    expect reader.texts(css(".entry .want"))[..3]
      == ["ann: essential", "bo: essential", "ann: optional"]
    expect reader.texts(css(".outcome")) == ["Done", "Done", "Not done"]
    expect reader.texts(css(".note")) == ["Pump failed"] and reader.count(css(".entry button")) == 0
    expect reader.texts(css("#tallies td")) == ["ann", "1", "bo", "1", "cy", "0", "dee", "0"]
    reader.visit("/schedule")
    expect reader.texts(css("#days .badge")) == ["Made", "Free", "Free"]
  })
}

test "Enter on a tick logs nothing, and backing out of the question keeps the ticks and the note"
    with test_tabs {
  play(() => {
    trip = booked_beside_cy().0
    tab = trip.leader.open_tab("/schedule/2027-03-03/log")
    tab.click("Survey, 1 h")
    tab.type("Note", "Pump failed")
    tab.press_in("Cores, 40 min", "enter")
    expect trip.entries().is_empty()

    tab.click("Log as made")
    expect tab.texts(css("dialog :is(h2, p)")) == [
      "Log March 3, 2027 as made?",
      "ann and bo at Rainbow. Done: Survey. Not done: Cores, Water. Only the note can be corrected afterward.",
    ]

    tab.click("Go back")
    expect trip.entries().is_empty()
    expect tab.is_checked("Survey, 1 h") and tab.value("Note") == "Pump failed"

    for target in ["Cores, 40 min", "Log as made", "Log the dive"] { tab.click(target) }
    [entry] = trip.entries() else panic("there's one")
    expect entry.done_ids == ["Survey", "Cores"].map(name => trip.standard(name).id)
    expect entry.note == "Pump failed"
  })
}

test "no key logs a dive, wherever it's pressed and however often" with test_tabs {
  set_time_limit(2m)
  (control, key) = (each("Survey, 1 h", "Note", "Log as made"), each("enter", "space"))
  play(() => {
    trip = booked_beside_cy().0
    tab = trip.leader.open_tab("/schedule/2027-03-03/log")
    tab.focus(control)
    for _ in 0..4 {
      tab.press(key)
      wait(2s)
      expect trip.entries().is_empty()
    }
  })
}

test "a leader corrects a note, or clears it" with test_tabs {
  play(() => {
    trip = one_logged_dive().0
    (tab, note) = (trip.leader.open_tab("/log"), each("é".repeat(500), ""))
    tab.click("Correct the note for March 3, 2027")
    tab.type("Note", note)
    tab.click("Save")
    expect trip.entries()[0].note == note and tab.texts(css(".note")).join("") == note
  })
}

test "confirming is refused if the plan or the pair has changed, and the note stays"
    with test_tabs {
  set_time_limit(2m)
  play(() => {
    (trip, ann, bo, cy, dee) = one_booked_dive()
    tab = trip.leader.open_tab("/schedule/2027-03-03/log")
    tab.click("Water, 30 min")
    tab.type("Note", "Pump failed")
    if each(true, false) {
      ann.remove_task(bo, "Water")
      agree(ann, bo)
    } else {
      trip.free(3)
      wait(each(0s, 20s))
      trip.book(3, cy, dee)
    }

    wait(each(0s, 20s))  // The page may or may not have heard.
    log_as_made(tab)
    expect trip.entries().is_empty() and tab.value("Note") == "Pump failed"
    expect tab.count(css(".form-error")) == 1

    // They've now been shown the change, and can go on.
    log_as_made(tab)
    expect trip.entries().map(entry => (entry.note, entry.done_ids.size)) == [("Pump failed", 0)]
  })
}

test "a plan that changes while the leader is being asked isn't logged" with test_tabs {
  play(() => {
    (trip, ann, bo, _) = booked_beside_cy()
    tab = trip.leader.open_tab("/schedule/2027-03-03/log")
    tab.click("Log as made")
    ann.remove_task(bo, "Water")
    agree(ann, bo)
    wait(each(0s, 20s))  // The page may or may not have heard.
    tab.click("Log the dive")
    expect trip.entries().is_empty() and tab.count(css(".form-error")) == 1
    tab.click("Log as made")
    expect tab.texts(css("dialog p"))[0].contains("Done: none. Not done: Survey, Cores.")
  })
}

test "a held day can be logged from its screen, but not a free one, nor by a scientist"
    with test_tabs {
  play(() => {
    (trip, ann, _, _, _) = one_booked_dive()
    expect ann.client.open_tab("/schedule/2027-03-03/log")
      .is_visible("Only an expedition leader can log a dive.")
    tab = trip.leader.open_tab("/schedule/2027-03-04/log")
    tab.click("Log as made")
    expect tab.is_visible("No dive is booked on that day.")

    tab.visit("/schedule/2027-03-03/log")
    ann.mark([], optional: ["Water"])
    expect becomes_true(20s, () => tab.screen().contains("No longer agreed"))
    log_as_made(tab)
    expect tab.texts(css(".outcome")) == ["Not done", "Not done", "Not done"]
  })
}

test "a long log is drawn as it's scrolled to, and printed whole" with test_tabs {
  set_time_limit(2m)
  play(() => {
    (trip, ann, bo, _, _) = one_logged_dive()
    for day in 6..=31 {
      trip.add_day(day)
      agree(ann, bo)
      trip.book(day, ann, bo)
      trip.log(day, [])
    }

    tab = ann.client.open_tab("/log")
    expect tab.texts(css(".entry h2"))[0] == "March 31, 2027: Rainbow"
    tab.set_printing(true)
    expect tab.count(css(".entry")) == 27
      and tab.texts(css(".entry h2"))[26] == "March 3, 2027: Rainbow"
  })
}
