import tasks
import test_tabs { css }
import server/saved_state
import server/scenarios { becomes_true, kill, start, wait }
import ./expedition { ann_and_bo, open_plan, three_alike }
import ./main { play }

with scenarios, test_tabs

test "a pair sees what each has said and done, in order" {
  play(() => {
    (_, ann, bo) = ann_and_bo()
    (anns, bos) = (open_plan(ann, bo), open_plan(bo, ann))
    anns.click("Remove Rocks")
    anns.type("Message", "Can the rocks wait?")
    anns.click("Send")
    expect anns.value("Message") == ""
    expect becomes_true(20s, () => bos.is_visible("Can the rocks wait?"))
    bo.accept(ann)
    bo.accept(ann)
    bo.withdraw(ann)

    bos.reload()
    expect bos.texts(css(".conversation li p"))
      == ["ann removed Rocks.", "Can the rocks wait?", "You accepted the plan.", "You withdrew."]
  })
}

test "a message shows on the partner's card until it's answered, and doesn't undo an acceptance" {
  play(() => {
    (_, ann, bo) = ann_and_bo()
    bo.accept(ann)
    ann.write(bo, "Port window?")
    expect bo.answers(ann).0 == :accepted
    expect ann.client.open_tab("/sites/{ann.site_id}").count(css(".last-word")) == 0

    ann.reorder(bo)
    tab = bo.client.open_tab("/sites/{bo.site_id}")
    expect tab.texts(css(".last-word")) == ["Port window?"]
    bo.write(ann, "Yours.")
    expect becomes_true(20s, () => tab.count(css(".last-word")) == 0)
  })
}

test "a message whose reply is lost is sent once, and a blank one is refused" {
  play(() => {
    (_, ann, bo) = ann_and_bo()
    tab = open_plan(ann, bo)
    tab.type("Message", " ")
    tab.click("Send")
    expect tab.is_visible("Write a message of up to 1,000 characters.")

    tab.type("Message", "Hello")
    tab.set_network(:lost_reply(1))
    tab.click("Send")
    wait(45s)
    expect tab.texts(css(".conversation li p")) == ["Hello"]
  })
}

test "however much someone does, only the latest 200 deeds take up room" {
  var db = state.empty_state(), tx = saved_state.fake_tx("ann", Moment.epoch(), 0)
  pair = Pair { site_id: "vent", first_id: "ann", second_id: "bo" }
  for n in 0..250 { record(edit db, edit tx, pair, :added("Task {n}")) }
  expect db.deeds.size() == 200
  expect access.latest_entries(db, pair, 999).map(row => row.event)
    == List.filled_by(200, n => Event.added("Task {249 - n}"))
}

test "deeds that an earlier release saved among the messages are shown, and use up no message" {
  var db = state.empty_state(), tx = saved_state.fake_tx("ann", Moment.epoch(), 0)
  pair = Pair { site_id: "vent", first_id: "ann", second_id: "bo" }
  for event in [Event.said("Hello"), :accepted] {
    row = EntryRow { author_id: "ann", at: tx.now, event }
    db.messages.insert(new_key(edit tx, pair), Private(access.owner(pair), row))
  }

  record(edit db, edit tx, pair, :withdrew)
  expect access.latest_entries(db, pair, 9).map(row => row.event)
    == [:withdrew, :accepted, :said("Hello")]
  expect db.messages_by(pair.key(), "ann") == 1
  expect unanswered(db, pair.reversed()) == Unanswered { number: 1, message: "Hello" }
}

test "each may write 200 messages, and a full conversation stops nothing else" {
  set_time_limit(2m)
  play(() => {
    (_, ann, bo, cy) = three_alike()
    for n in 0..200 { bo.write(ann, "Line {n}") }
    tab = open_plan(bo, ann)
    tab.type("Message", "One more")
    tab.click("Send")
    expect tab.is_visible(
      "You've written 200 messages in this conversation, which is the most that one person can."
    )
    expect tab.value("Message") == "One more"

    ann.write(bo, "Enough")
    written = List.filled_by(200, n => Event.said("Line {n}")) + [:said("Enough")]
    expect ann.lines(bo) == written and bo.lines(ann) == written
    expect open_plan(ann, bo).count(css(".is-message")) == 201

    bo.reorder(ann)
    bo.accept(ann)
    bo.withdraw(ann)
    bo.write(cy, "Or you?")
    expect ann.lines(bo) == written + [:reordered, :accepted, :withdrew]
    expect cy.lines(bo) == [:said("Or you?")]
  })
}

test "a pair with 200 deeds can still edit, accept and withdraw" {
  set_time_limit(2m)
  play(() => {
    (trip, ann, bo, cy) = three_alike()
    for _ in 0..200 { ann.reorder(bo) }
    bo.remove_task(ann, "Water")
    bo.accept(ann)
    bo.accept(cy)
    expect ann.lines(bo)
      == List.filled(197, Event.reordered) + [:removed("Water"), :accepted, :withdrew]
  })
}

test "if both write at once with room for one more each, each gets one" {
  set_time_limit(2m)
  play(() => {
    (trip, ann, bo, _) = three_alike()
    for _ in 0..199 {
      ann.write(bo, "Hello")
      bo.write(ann, "Hello")
    }

    simulate(only: [], () => {
      statuses = tasks.map_index(4, n => {
        (author, partner) = if n < 2 { (ann, bo) } else { (bo, ann) }
        author.client.post_call(Server.conversation.send(trip.site_id, partner.id, "Bye")).status()
      })

      expect statuses[..2].sorted() == [200, 400] and statuses[2..].sorted() == [200, 400]
    })

    expect ann.lines(bo).size == 400
  })
}

test "a message can still be read after any number of edits, and a restart" {
  set_time_limit(2m)
  play(() => {
    (_, ann, bo, _) = three_alike()
    ann.write(bo, "I need the port basket")
    for _ in 0..250 { bo.reorder(ann) }
    expected = [Event.said("I need the port basket")] + List.filled(200, Event.reordered)
    expect ann.lines(bo) == expected and bo.lines(ann) == expected
    kill()
    start([])
    expect ann.lines(bo) == expected and bo.lines(ann) == expected
    expect open_plan(bo, ann).texts(css(".is-message p")) == ["I need the port basket"]
  })
}
