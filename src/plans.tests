import test_tabs { css }
import server/scenarios { becomes_true, wait }
import ./expedition { Diver, agree, ann_and_bo, cores_or_water, headline, open_plan, planned }
import ./main { play }

with scenarios, test_tabs

test "both see the same plan, each from their own side" {
  play(() => {
    (_, ann, bo) = ann_and_bo()
    (anns, bos) = (open_plan(ann, bo), open_plan(bo, ann))
    for tab in [anns, bos] {
      expect tab.texts(css(".stats dd")) == ["60 min", "2 h 50 min", "10 min", "3 h"]
      expect planned(tab) == "Survey, Fluids, Cores, Rocks"
      expect tab.texts(css(".planned time")) == ["0:00", "1:00", "1:45", "2:20"]
      expect tab.texts(css(".left-out strong")) == ["Mosaic"]
      expect tab.texts(css(".shortfall")) == ["Needs 1 h more"]
    }

    expect anns.texts(css(".planned .want")).join(", ")
      == "You: essential, bo: essential, bo: essential, You: essential, bo: optional"
    expect bos.texts(css(".planned .want")).join(", ")
      == "You: essential, ann: essential, You: essential, ann: essential, You: optional"
  })
}

test "two scientists accept from their own screens, and one then calls it off" {
  play(() => {
    (_, ann, bo) = ann_and_bo()
    (anns, bos) = (open_plan(ann, bo), bo.client.open_tab("/sites/{bo.site_id}"))
    anns.click("Accept this plan")
    expect headline(anns) == "Waiting for bo"
    expect becomes_true(20s, () => bos.is_visible("Waiting for you"))
    bos.click("See the plan with ann")
    expect headline(bos) == "ann is waiting for you"
    bos.click("Accept this plan")
    expect becomes_true(20s, () => headline(anns) == "This dive is agreed")

    anns.click("Withdraw")
    anns.click("Call it off")
    expect becomes_true(20s, () => headline(bos) == "Waiting for ann")
  })
}

test "a plan that changes just before Accept is pressed isn't accepted unread" {
  play(() => {
    (trip, ann, bo) = ann_and_bo()
    tab = open_plan(ann, bo)
    tab.hide()
    trip.set_minutes("Rocks", 40)
    tab.show()
    tab.click("Accept this plan")
    expect tab.has_text(css("body"), "has changed since") and ann.answers(bo).0 == :not_yet
    tab.click("Accept this plan")
    expect ann.answers(bo).0 == :accepted
  })
}

test "an acceptance gets through a bad connection" {
  play(() => {
    (_, ann, bo) = ann_and_bo()
    bo.accept(ann)
    tab = open_plan(ann, bo)
    tab.set_network(each(:lost_request(1), :lost_reply(1), :repeat(5s)))
    tab.click("Accept this plan")
    wait(45s)
    expect headline(tab) == "This dive is agreed"
  })
}

test "someone who has agreed a dive isn't suggested to others, who are told why" {
  play(() => {
    (trip, ann, bo) = ann_and_bo()
    cy = trip.diver("cy", essential: ["Survey"])
    cy.accept(bo)
    tab = open_plan(cy, ann)
    expect tab.is_visible("That takes back your acceptance of the plan with bo.")

    agree(ann, bo)
    tab.reload()
    expect tab.is_visible("ann has agreed to dive here with bo.")
      and not tab.is_visible("Accept this plan")
    tab.click("Rainbow")
    expect tab.count(css(".partner")) == 0
    expect tab.texts(css(".others span + small")) == ["Diving with bo.", "Diving with ann."]
  })
}

test "a pair whose essentials no longer fit is shown why, and has nothing to accept" {
  play(() => {
    (trip, ann, bo) = ann_and_bo()
    agree(ann, bo)
    trip.set_bottom_minutes(139)
    tab = ann.client.open_tab("/sites/{ann.site_id}")
    tab.click("See why bo doesn't fit")
    expect tab.has_text(
      css(".too-long"),
      "Together they take 2 h 20 min, and there's only 2 h 19 min",
    )
    expect tab.texts(css(".too-long li")) == ["Survey, 1 h", "Fluids, 45 min", "Cores, 35 min"]
    expect not tab.is_visible("Accept this plan")
  })
}

test "someone who has to accept again is told what has changed" {
  play(() => {
    (trip, ann, bo) = ann_and_bo()
    agree(ann, bo)
    trip.set_minutes("Cores", 50)
    tab = open_plan(bo, ann)
    expect tab.texts(css(".changes li")) == ["Taken out: Rocks", "Cores: 50 min instead of 35 min"]

    trip.set_minutes("Cores", 35)
    tab.reload()
    expect tab.texts(css(".changes li"))
      == ["The tasks were edited, but the plan has come out the same."]
    tab.click("Accept this plan")
    expect tab.count(css(".changes")) == 0
  })
}

fn warnings(diver: Diver, partner: Diver) -> List<Text> {
  open_plan(diver, partner).texts(css(".held-day"))
}

test "while a scientist has a day held, their plans there warn of what agreeing does to it" {
  set_time_limit(2m)
  play(() => {
    (trip, ann, bo, cy) = cores_or_water()
    agree(ann, bo)
    trip.book(3, ann, bo)
    expect warnings(ann, bo).is_empty() and warnings(ann, cy).is_empty()

    ann.withdraw(bo)
    advice = "If you've made that dive, have it logged first."
    frees = "Agreeing this plan frees March 3, 2027, which is held for your other dive here."
    replaces = "Agreeing this plan replaces the one held for March 3, 2027."
    expect warnings(ann, cy) == ["{frees} {advice}"]
    expect warnings(ann, bo) == ["{replaces} {advice}"]
    expect warnings(bo, ann) == ["{replaces} {advice}"]
    expect warnings(cy, ann).is_empty()

    pit = trip.with_site("Snake Pit")
    for diver in [ann, cy] { diver.at(pit).mark(["Survey"]) }
    expect warnings(ann.at(pit), cy.at(pit)).is_empty()

    // It stays once she has accepted, since Cy's answer would then free the day.
    open_plan(ann, cy).click("Accept this plan")
    expect warnings(ann, cy) == ["{frees} {advice}"]
    cy.accept(ann)
    expect ann.answers(cy) == (:accepted, :accepted) and trip.schedule() == ["3 free"]
    expect warnings(ann, cy).is_empty()
  })
}
