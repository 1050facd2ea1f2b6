// The notices about a plan. Those about a message are tested in conversation.tests.
import tasks
import test_tabs { BrowserTab, css }
import server/scenarios
import ./expedition {
  Diver, Expedition, agree, ann_and_bo, booked_beside_cy, headline, notices_for, open_plan,
  three_alike,
}
import ./main { play }

with scenarios, test_tabs

test "a scientist is told of a message, an acceptance and a change, until they've answered" {
  set_time_limit(2m)
  play(() => {
    (trip, ann, bo) = ann_and_bo()
    expect notices_for(ann).is_empty()
    bo.write(ann, "Shall we?")
    expect notices_for(ann) == ["bo wrote about Rainbow: “Shall we?”"]
    bo.accept(ann)
    expect notices_for(ann)
      == ["bo has accepted a plan with you at Rainbow.", "bo wrote about Rainbow: “Shall we?”"]
    expect notices_for(bo).is_empty()

    tab = ann.client.open_tab("/")
    tab.click("Open Rainbow with bo")
    tab.click("Accept this plan")
    ann.write(bo, "Yes")
    expect headline(tab) == "This dive is agreed" and notices_for(ann).is_empty()
    trip.set_minutes("Survey", 61)
    expect notices_for(bo) == [
      "Your plan with ann at Rainbow has changed, and needs accepting again.",
      "ann wrote about Rainbow: “Yes”",
    ]
  })
}

type Setback = withdraws | leaves | is_disabled | finds_another | needs_too_much

test "a scientist is told why their dive is off, and can drop it" {
  play(() => {
    (trip, ann, bo) = ann_and_bo()
    agree(ann, bo)
    expected = match each(
      Setback.withdraws, :leaves, :is_disabled, :finds_another, :needs_too_much,
    ) {
      :withdraws => {
        bo.withdraw(ann)
        "bo has withdrawn from your plan at Rainbow."
      }
      :leaves => {
        bo.leave()
        "bo is no longer planning to dive at Rainbow."
      }
      :is_disabled => {
        trip.set_disabled(bo.id, true)
        "bo is no longer planning to dive at Rainbow."
      }
      :finds_another => {
        bo.withdraw(ann)
        agree(bo, trip.diver("cy", essential: ["Survey"]))
        "bo has agreed to dive with someone else at Rainbow."
      }
      :needs_too_much => {
        bo.mark(["Mosaic", "Fluids"])
        "Your essentials and bo's no longer fit in one dive at Rainbow."
      }
    }

    tab = ann.client.open_tab("/sites/{ann.site_id}")
    expect tab.texts(css(".notices p")) == [expected] and tab.count(css(".is-setback")) == 1
    expect tab.is_visible("Open Rainbow with bo") == not expected.contains("no longer planning")
    tab.click("Drop Rainbow with bo")
    expect tab.count(css(".notices")) == 0
  })
}

test "once a partner is free again, the notice asks to accept again, and says no task changed" {
  set_time_limit(2m)
  play(() => {
    (_, ann, bo, cy) = three_alike()
    ann.accept(bo)
    if each(false, true) {
      bo.accept(ann)
      bo.withdraw(ann)
    }

    agree(bo, cy)
    expect notices_for(ann) == ["bo has agreed to dive with someone else at Rainbow."]
    cy.withdraw(bo)
    asking: List<Text> = ["bo is free again at Rainbow. Accept your plan again, or drop it."]
    expect notices_for(ann) == asking

    tab = ann.client.open_tab("/sites/{ann.site_id}")
    expect tab.texts(css(".notices p")) == asking
    expect tab.texts(css(".partner .badge")) == ["Accept again"]
    tab.click("Open Rainbow with bo")
    expect headline(tab) == "This plan needs accepting again" and tab.count(css(".changes")) == 0
    expect tab.is_visible(
      "Since you accepted, bo agreed another dive here, which has been made or is now off."
    )
    expect headline(open_plan(bo, ann)) == "Does this plan work for you?"

    bo.accept(ann)
    expect notices_for(ann) == asking
    if each(true, false) {
      tab.click("Accept this plan")
      expect ann.answers(bo) == (:accepted, :accepted)
    } else {
      ann.client.open_tab("/").click("Drop Rainbow with bo")
      expect ann.answers(bo) == (:not_yet, :accepted)
    }
  })
}

test "if the tasks changed too while a partner was taken, the notice says so" {
  play(() => {
    (trip, ann, bo, cy) = three_alike()
    agree(ann, bo)
    bo.withdraw(ann)
    agree(bo, cy)
    trip.set_minutes("Water", 20)
    expect notices_for(ann)
      == ["Your plan with bo at Rainbow has changed, and needs accepting again."]
  })
}

test "an acceptance stops waiting once its reader has agreed another dive" {
  play(() => {
    (trip, ann, bo) = ann_and_bo()
    trip.diver("cy", essential: ["Survey"]).accept(ann)
    expect notices_for(ann).size == 1
    agree(ann, bo)
    expect notices_for(ann).is_empty()
  })
}

test "a scientist is told that their partner has withdrawn, even if a message follows" {
  play(() => {
    (_, ann, bo) = ann_and_bo()
    agree(ann, bo)
    bo.withdraw(ann)
    bo.write(ann, "See you at dinner")
    expect notices_for(ann) == [
      "bo has withdrawn from your plan at Rainbow.",
      "bo wrote about Rainbow: “See you at dinner”",
    ]
  })
}

test "the news that a partner has withdrawn outlasts every message that they may write" {
  play(() => {
    (_, ann, bo) = ann_and_bo()
    agree(ann, bo)
    bo.withdraw(ann)
    for _ in 0..200 { bo.write(ann, "Sorry") }
    expect notices_for(ann)
      == ["bo has withdrawn from your plan at Rainbow.", "bo wrote about Rainbow: “Sorry”"]
  })
}

test "a plan that has changed can be dropped, without first accepting it" {
  play(() => {
    (_, ann, bo) = ann_and_bo()
    agree(ann, bo)
    bo.mark(["Survey"], optional: ["Probe"])
    ann.client.open_tab("/").click("Drop Rainbow with bo")
    expect ann.answers(bo).0 == :not_yet and notices_for(ann).is_empty()
  })
}

// ## Each kind's look, buttons and screens

// A line for each notice, with its words and its buttons.
fn notices_on(tab: BrowserTab) -> List<Text> {
  List.filled_by(
    tab.count(css(".notices li")),
    at => tab.texts(css(".notices li:nth-child({at + 1}) > :is(p, a, button)")).join(" | "),
  )
}

test "the first screen has every notice, and a site's leaves out those that its cards show" {
  play(() => {
    (trip, ann, bo, cy) = booked_beside_cy()
    bo.write(ann, "Can we drop cores?")
    bo.remove_task(ann, "Cores")
    cy.accept(ann)
    expected: List<Text> = [
      "Your plan with bo at Rainbow has changed, and needs accepting again. | Open the plan | Drop this plan",
      "cy has accepted a plan with you at Rainbow. | Open the plan",
      "bo wrote about Rainbow: “Can we drop cores?” | Open the conversation | Dismiss",
      "Your dive with bo at Rainbow was booked for March 3, 2027. | Dismiss",
    ]

    tab = ann.client.open_tab("/")
    expect notices_on(tab) == expected and tab.count(css(".is-setback")) == 0
    expect tab.texts(css(".is-whole p"))
      == ["Your dive with bo at Rainbow was booked for March 3, 2027."]

    tab.visit("/sites/{trip.site_id}")
    expect notices_on(tab) == expected[2..]
    expect tab.texts(css(".partner :is(h3, .last-word, .badge)"))
      == ["cy", "Waiting for you", "bo", "Can we drop cores?", "Changed: accept again"]
  })
}

test "each dive's offer has a notice of its own, which is never cut short" {
  play(() => {
    (trip, ann, bo, _) = booked_beside_cy()
    trip.log(3, ["Cores"])
    agree(ann, bo)
    trip.book(4, ann, bo)
    trip.log(4, ["Water"])
    tab = ann.client.open_tab("/sites/{trip.site_id}")
    expect tab.texts(css(".is-whole button"))
      == ["Dismiss", "Take them off", "Keep them", "Take them off", "Keep them"]
  })
}

// ## Whatever happens next

// What Bo or the leader may do once Ann and Bo have agreed.
type Deed = write | withdraw | reorder | change_list | come_back | try_another | lengthen_task

fn carry_out(deed: Deed, trip: Expedition, ann: Diver, bo: Diver, cy: Diver) {
  match deed {
    :write => bo.write(ann, "Hello")
    :withdraw => bo.withdraw(ann)
    :reorder => bo.reorder(ann)
    :change_list => bo.mark(["Survey"], optional: ["Probe"])
    :come_back => {
      bo.leave()
      bo.mark(["Survey", "Fluids"], optional: ["Rocks"])
    }
    :try_another => {
      bo.withdraw(ann)
      bo.accept(cy)
    }
    :lengthen_task => trip.set_minutes("Survey", 61)
  }
}

fn after_any_two_deeds(look: fn(Diver, Diver)) {
  play(() => {
    (trip, ann, bo) = ann_and_bo()
    cy = trip.diver("cy", essential: ["Survey"])
    agree(ann, bo)
    for _ in 0..2 {
      carry_out(Deed.all[each(0..Deed.all.size)], trip, ann, bo, cy)
    }

    look(ann, bo)
  })
}

test "someone who has done nothing is told that their dive is off exactly when it is" {
  set_time_limit(2m)
  after_any_two_deeds((ann, bo) => {
    is_told = ann.client.send(Server.notices.mine()).any(it => it.news is not :accepted | :wrote(_))
    expect is_told == (ann.answers(bo) != (:accepted, :accepted))
  })
}

test "whatever has happened to a plan, someone who accepted it has a button to take that back" {
  set_time_limit(5m)
  after_any_two_deeds((ann, bo) => {
    home = ann.client.open_tab("/")
    if home.is_visible("Drop Rainbow with bo") {
      home.click("Drop Rainbow with bo")
    } else {
      tab = open_plan(ann, bo)
      for target in ["Withdraw", "Call it off"] { tab.click(target) }
    }

    expect ann.answers(bo).0 == :not_yet
  })
}
