import test_tabs { css }
import server/saved_state
import server/scenarios { becomes_true, kill, start, wait }
import ./answers { ann_and_bo }
import ./edits
import ./expedition { set_up, three_alike }
import ./main { play }
import ./plans { open_plan }

with scenarios, test_tabs

test "a pair sees what each has said and done, in order" {
  play(() => {
    (ann, bo) = ann_and_bo(set_up())
    (anns, bos) = (open_plan(ann, bo), open_plan(bo, ann))
    anns.click("Remove Rocks")
    anns.type("Message", "Can the rocks wait?")
    anns.click("Send")
    expect anns.value("Message") == ""
    expect becomes_true(20s, () => bos.is_visible("Can the rocks wait?"))
    bo.accept(ann)
    bo.accept(ann)
    bo.withdraw(ann)

    bos.reload()
    expect bos.texts(css(".conversation li p"))
      == ["ann removed Rocks.", "Can the rocks wait?", "You accepted the plan.", "You withdrew."]
  })
}

test "a message shows on the partner's card until it's answered, and doesn't undo an acceptance" {
  play(() => {
    (ann, bo) = ann_and_bo(set_up())
    bo.accept(ann)
    ann.client.send(Server.conversation.send(ann.site_id, bo.id, "Port window?"))
    expect bo.answers(ann).0 == :accepted
    expect ann.client.open_tab("/sites/{ann.site_id}").count(css(".last-word")) == 0

    tab = bo.client.open_tab("/sites/{bo.site_id}")
    expect tab.texts(css(".last-word")) == ["Port window?"]
    bo.client.send(Server.conversation.send(bo.site_id, ann.id, "Yours."))
    expect becomes_true(20s, () => tab.count(css(".last-word")) == 0)
  })
}

test "a message whose reply is lost is sent once, and a blank one is refused" {
  play(() => {
    (ann, bo) = ann_and_bo(set_up())
    tab = open_plan(ann, bo)
    tab.type("Message", " ")
    tab.click("Send")
    expect tab.is_visible("Write a message of up to 1,000 characters.")

    tab.type("Message", "Hello")
    tab.set_network(:lost_reply(1))
    tab.click("Send")
    wait(45s)
    expect tab.texts(css(".conversation li p")) == ["Hello"]
  })
}

test "however much someone writes, only the lines that can be shown take up room" {
  var db = state.empty_state(), tx = saved_state.fake_tx("ann", Moment.epoch(), 0)
  pair = Pair { site_id: "vent", first_id: "ann", second_id: "bo" }
  for n in 0..250 { record(edit db, edit tx, pair, :said("Line {n}")) }
  expect db.entries.size() == 200
}

test "a pair whose conversation is full can still write, edit, accept and withdraw" {
  set_time_limit(2m)
  play(() => {
    trip = set_up()
    ((ann, bo), cy) = (ann_and_bo(trip), trip.diver("cy", essential: ["Survey"]))
    cy.client.send(Server.conversation.send(trip.site_id, ann.id, "Or me?"))
    for n in 0..201 {
      ann.client.send(Server.conversation.send(trip.site_id, bo.id, "Line {n}"))
    }

    bo.client.send(Server.edits.remove_task(trip.site_id, ann.id, trip.standard("Rocks").id))
    bo.accept(ann)
    bo.accept(cy)

    events =
      ann.client.send(Server.conversation.with_partner(trip.site_id, bo.id)).map(it => it.event)
    expect events.size == 200 and events[0] == :said("Line 4")
    expect events[196..] == [:said("Line 200"), :removed("Rocks"), :accepted, :withdrew]
    expect ann.client.send(Server.conversation.with_partner(trip.site_id, cy.id)).size == 1
  })
}

test "a message can still be read after any number of edits, and a restart" {
  set_time_limit(2m)
  play(() => {
    (_, ann, bo, _) = three_alike()
    ann.write(bo, "I need the port basket")
    for _ in 0..250 { bo.reorder(ann) }
    expected = [Event.said("I need the port basket")] + List.filled(200, Event.reordered)
    expect ann.lines(bo) == expected and bo.lines(ann) == expected
    kill()
    start([])
    expect ann.lines(bo) == expected and bo.lines(ann) == expected
    expect open_plan(bo, ann).texts(css(".is-message p")) == ["I need the port basket"]
  })
}
