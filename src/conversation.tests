// Writing, keeping and reading messages, and the notices and links that lead to them.
import random
import tasks
import test_tabs { css }
import server/saved_state
import server/scenarios { TestClient, becomes_true, kill, start, wait }
import ./expedition {
  Diver, Expedition, agree, ann_and_bo, booked_beside_cy, notices_for, open_plan, three_alike,
}
import ./main { play }
import ./notices

with scenarios, test_tabs

// ## Writing and reading

test "a pair sees what each has said and done, in order" {
  play(() => {
    (_, ann, bo) = ann_and_bo()
    (anns, bos) = (open_plan(ann, bo), open_plan(bo, ann))
    anns.click("Remove Rocks")
    anns.type("Message", "Can the rocks wait?")
    anns.click("Send")
    expect anns.value("Message") == ""
    expect becomes_true(20s, () => bos.is_visible("Can the rocks wait?"))
    bo.accept(ann)
    bo.accept(ann)
    bo.withdraw(ann)

    bos.reload()
    expect bos.texts(css(".conversation li p"))
      == ["ann removed Rocks.", "Can the rocks wait?", "You accepted the plan.", "You withdrew."]
  })
}

test "a message whose reply is lost is sent once, and a blank one is refused" {
  play(() => {
    (_, ann, bo) = ann_and_bo()
    tab = open_plan(ann, bo)
    tab.type("Message", " ")
    tab.click("Send")
    expect tab.is_visible("Write a message of up to 1,000 characters.")

    tab.type("Message", "Hello")
    tab.set_network(:lost_reply(1))
    tab.click("Send")
    wait(45s)
    expect tab.texts(css(".conversation li p")) == ["Hello"]
  })
}

test "however much someone does, only the latest 200 deeds take up room" {
  var db = state.empty_state(), tx = saved_state.fake_tx("ann", Moment.epoch(), 0)
  pair = Pair { site_id: "vent", first_id: "ann", second_id: "bo" }
  for n in 0..250 { record(edit db, edit tx, pair, :added("Task {n}")) }
  expect db.deeds.size() == 200
  expect access.latest_entries(db, pair, 999).map(row => row.event)
    == List.filled_by(200, n => Event.added("Task {249 - n}"))
}

test "deeds that an earlier release saved among the messages are shown, and use up no message" {
  var db = state.empty_state(), tx = saved_state.fake_tx("ann", Moment.epoch(), 0)
  pair = Pair { site_id: "vent", first_id: "ann", second_id: "bo" }
  for event in [Event.said("Hello"), :accepted] {
    row = EntryRow { author_id: "ann", at: tx.now, event }
    db.messages.insert(new_key(edit tx, pair), Private(access.owner(pair), row))
  }

  record(edit db, edit tx, pair, :withdrew)
  expect access.latest_entries(db, pair, 9).map(row => row.event)
    == [:withdrew, :accepted, :said("Hello")]
  expect db.messages_by(pair.key(), "ann") == 1
  expect unanswered(db, pair.reversed()) == Unanswered { number: 1, message: "Hello" }
}

test "each may write 200 messages, and a full conversation stops nothing else" {
  set_time_limit(2m)
  play(() => {
    (_, ann, bo, cy) = three_alike()
    for n in 0..200 { bo.write(ann, "Line {n}") }
    tab = open_plan(bo, ann)
    tab.type("Message", "One more")
    tab.click("Send")
    expect tab.is_visible(
      "You've written 200 messages in this conversation, which is the most that one person can."
    )
    expect tab.value("Message") == "One more"

    ann.write(bo, "Enough")
    written = List.filled_by(200, n => Event.said("Line {n}")) + [:said("Enough")]
    expect ann.lines(bo) == written and bo.lines(ann) == written
    expect open_plan(ann, bo).count(css(".is-message")) == 201

    bo.reorder(ann)
    bo.accept(ann)
    bo.withdraw(ann)
    bo.write(cy, "Or you?")
    expect ann.lines(bo) == written + [:reordered, :accepted, :withdrew]
    expect cy.lines(bo) == [:said("Or you?")]
  })
}

test "a pair with 200 deeds can still edit, accept and withdraw" {
  set_time_limit(2m)
  play(() => {
    (trip, ann, bo, cy) = three_alike()
    for _ in 0..200 { ann.reorder(bo) }
    bo.remove_task(ann, "Water")
    bo.accept(ann)
    bo.accept(cy)
    expect ann.lines(bo)
      == List.filled(197, Event.reordered) + [:removed("Water"), :accepted, :withdrew]
  })
}

test "if both write at once with room for one more each, each gets one" {
  set_time_limit(2m)
  play(() => {
    (trip, ann, bo, _) = three_alike()
    for _ in 0..199 {
      ann.write(bo, "Hello")
      bo.write(ann, "Hello")
    }

    simulate(only: [], () => {
      statuses = tasks.map_index(4, n => {
        (author, partner) = if n < 2 { (ann, bo) } else { (bo, ann) }
        author.client.post_call(Server.conversation.send(trip.site_id, partner.id, "Bye")).status()
      })

      expect statuses[..2].sorted() == [200, 400] and statuses[2..].sorted() == [200, 400]
    })

    expect ann.lines(bo).size == 400
  })
}

test "a message can still be read after any number of edits, and a restart" {
  set_time_limit(2m)
  play(() => {
    (_, ann, bo, _) = three_alike()
    ann.write(bo, "I need the port basket")
    for _ in 0..250 { bo.reorder(ann) }
    expected = [Event.said("I need the port basket")] + List.filled(200, Event.reordered)
    expect ann.lines(bo) == expected and bo.lines(ann) == expected
    kill()
    start([])
    expect ann.lines(bo) == expected and bo.lines(ann) == expected
    expect open_plan(bo, ann).texts(css(".is-message p")) == ["I need the port basket"]
  })
}

// ## Notices of messages

fn messages_for(diver: Diver) -> List<Text> {
  notices_for(diver).filter(it => it.contains(" wrote about "))
}

test "a message shows on the partner's card until it's answered, and doesn't undo an acceptance" {
  play(() => {
    (_, ann, bo) = ann_and_bo()
    bo.accept(ann)
    ann.write(bo, "Port window?")
    expect bo.answers(ann).0 == :accepted
    expect ann.client.open_tab("/sites/{ann.site_id}").count(css(".last-word")) == 0

    ann.reorder(bo)
    tab = bo.client.open_tab("/sites/{bo.site_id}")
    expect tab.texts(css(".last-word")) == ["Port window?"]
    bo.write(ann, "Yours.")
    expect becomes_true(20s, () => tab.count(css(".last-word")) == 0)
  })
}

test "someone who has an agreed dive is told of a message, and so is whoever they answer" {
  set_time_limit(2m)
  play(() => {
    (trip, ann, bo, cy) = booked_beside_cy()
    cy.write(ann, "Dive with me?")
    expect messages_for(ann) == ["cy wrote about Rainbow: “Dive with me?”"]
    ann.write(cy, "I can swap to you. Shall I?")
    expect messages_for(ann).is_empty()
    expect notices_for(cy) == ["ann wrote about Rainbow: “I can swap to you. Shall I?”"]

    both: List<Text> = ["Dive with me?", "I can swap to you. Shall I?"]
    tab = cy.client.open_tab("/")
    tab.click("Open the conversation with ann at Rainbow")
    expect tab.texts(css(".is-message p")) == both
    tab.click("Sites")
    tab.click("Dismiss ann's message about Rainbow")
    kill()
    start([])
    expect notices_for(cy).is_empty()

    tab.visit("/sites/{trip.site_id}")
    tab.click("Your conversation with ann")
    expect tab.texts(css(".is-message p")) == both
    expect messages_for(bo).is_empty()
    expect bo.client.open_tab("/sites/{trip.site_id}").count(css(".conversations")) == 0
  })
}

test "a message's notice stays beside one about the plan, until it's dismissed" {
  play(() => {
    (trip, ann, bo, _) = booked_beside_cy()
    tab = ann.client.open_tab("/")
    tab.click("Dismiss Rainbow with bo")  // That's the booking.
    asking: Text = "bo wrote about Rainbow: “Can we drop cores?”"
    changed: Text = "Your plan with bo at Rainbow has changed, and needs accepting again."
    bo.write(ann, "Can we drop cores?")
    expect notices_for(ann) == [asking]
    bo.remove_task(ann, "Cores")
    expect notices_for(ann) == [changed, asking]
    bo.write(ann, "Done")
    expect notices_for(ann) == [changed, "bo wrote about Rainbow: “Done”"]

    tab.reload()
    tab.click("Dismiss bo's message about Rainbow")
    expect tab.texts(css(".notices p")) == [changed]
    trip.log(3, [])
    expect notices_for(ann).is_empty()
  })
}

test "a conversation is closed while one of them has left the site, and is back when they are" {
  play(() => {
    (trip, ann, _, cy) = booked_beside_cy()
    cy.write(ann, "Dive with me?")
    cy.leave()
    tab = ann.client.open_tab("/sites/{trip.site_id}")
    expect messages_for(ann).is_empty() and not tab.is_visible("Your conversation with cy")

    cy.mark(["Water"])
    expect messages_for(ann) == ["cy wrote about Rainbow: “Dive with me?”"]
    tab.reload()
    tab.click("Your conversation with cy")
    expect tab.texts(css(".is-message p")) == ["Dive with me?"]
  })
}

test "a site's screen links to its conversations in order of name" {
  play(() => {
    (trip, ann, bo, cy) = three_alike()
    for partner in [bo, cy] { ann.write(partner, "Hello") }
    bo.rename("Zoe")
    tab = ann.client.open_tab("/sites/{trip.site_id}")
    expect tab.texts(css(".conversations a")) == ["cy", "Zoe"]
  })
}

test "dismissing a message as another arrives leaves the new one's notice, even with the same words" {
  play(() => {
    (trip, ann, bo, _) = three_alike()
    bo.write(ann, "Well?")
    simulate(only: [], () => {
      _ = tasks.map_index(2, n => if n == 0 {
        bo.write(ann, "Well?")
      } else {
        ann.client.send(Server.conversation.dismiss(trip.site_id, bo.id, 1))
      })

      expect ann.client.send(Server.notices.mine()).map(it => it.news)
        == [:wrote(Unanswered { number: 2, message: "Well?" })]
    })
  })
}

test "no dismissal hides a message that's still to come, and dismissals go with their site" {
  play(() => {
    (trip, ann, bo, _) = three_alike()
    ann.client.send(Server.conversation.dismiss(trip.site_id, bo.id, each(-1, 0, 1, 200)))
    bo.write(ann, "Hello")
    tab = ann.client.open_tab("/sites/{trip.site_id}")
    expect tab.texts(css(".notices p")) == ["bo wrote about Rainbow: “Hello”"]
    tab.click("Dismiss bo's message about Rainbow")
    expect tab.count(css(".notices, .last-word")) == 0
    trip.remove_site()
  })
}

// ## Random histories
// Three scientists and a leader act at random at two sites. After each step, everyone's notices of
// messages and links to conversations are compared with a plain model, which knows only who is at
// each site and what they've written and dismissed.

// A site and a scientist go by their positions.
type Model {
  trips: List<Expedition>,
  team: List<Diver>,
  present: Set<(Int, Int)> = Set(),

  // These two are by site, reader and writer.
  unanswered: Map<(Int, Int, Int), Text> = Map(),
  conversations: Set<(Int, Int, Int)> = Set(),
}

test "whatever people do, each is told of their partners' messages and nobody else's" {
  set_time_limit(5m)
  var rng = random.new(each(0..6))
  play(() => {
    (trip, ann, bo, cy) = three_alike()
    var model = Model { trips: [copy trip, trip.with_site("Snake Pit")], team: [ann, bo, cy] }
    for site in 0..2 {
      for who in 0..3 { model.choose(site, who) }
    }

    for step in 1..=90 {
      (site, who) = (rng.below(2), rng.below(3))
      partner = (who + 1 + rng.below(2)) % 3
      match rng.below(13) {
        0..=2 => model.write(site, who, partner, ["Yes", "No"][rng.below(2)])
        3 => model.leave(site, who)
        4 | 5 => model.choose(site, who)
        6 => {
          kill()
          start([])
        }
        7 => model.dismiss(site, who, partner)
        else => model.change_plans(edit rng, site, who, partner)
      }

      model.check_notices()
      if step % 30 == 0 { model.check_links() }
    }
  })
}

fn Model.diver(self, site: Int, who: Int) -> Diver { @team[who].at(@trips[site]) }

fn Model.are_present(self, site: Int, one: Int, other: Int) -> Bool {
  @present.has((site, one)) and @present.has((site, other))
}

fn Model.choose(edit self, site: Int, who: Int) {
  @diver(site, who).mark(["Survey"], optional: ["Cores", "Water"])
  _ = @present.add((site, who))
}

fn Model.leave(edit self, site: Int, who: Int) {
  @diver(site, who).leave()
  _ = @present.swap_remove((site, who))
}

fn Model.write(edit self, site: Int, who: Int, partner: Int, message: Str) {
  if not @are_present(site, who, partner) { return }
  @diver(site, who).write(@team[partner], message)
  @unanswered[(site, partner, who)] = message
  _ = @unanswered.swap_remove((site, who, partner))
  for key in [(site, who, partner), (site, partner, who)] { _ = @conversations.add(key) }
}

fn Model.dismiss(edit self, site: Int, who: Int, partner: Int) {
  if not @are_present(site, who, partner) { return }
  @diver(site, who).dismiss_message(@team[partner])
  _ = @unanswered.swap_remove((site, who, partner))
}

// None of this makes any difference to the model.
fn Model.change_plans(self, edit rng: random.Rng, site: Int, who: Int, partner: Int) {
  (trip, one, other) = (@trips[site], @diver(site, who), @diver(site, partner))
  if not @are_present(site, who, partner) { return }
  shown = one.plan_view(other)
  if shown.plan is none { return trip.set_out_of_service("Survey", false) }
  match rng.below(7) {
    0 => one.withdraw(other)
    1 => one.reorder(other)
    2 => trip.set_out_of_service("Survey", true)
    _ if shown.why_not_free is not none => {}
    3 => one.accept(other)
    4 => {
      day = trip.entries().size + 1
      agree(one, other)
      trip.add_day(day)
      trip.book(day, one, other)
      trip.log(day, ["Water"])
    }
    else => agree(one, other)
  }
}

fn Model.check_notices(self) {
  for reader in 0..3 {
    var expected = List<(Text, Text, Text)>()
    for (site, to, writer), message in @unanswered {
      if to == reader and @are_present(site, reader, writer) {
        expected.push((@trips[site].site_id, @team[writer].id, message))
      }
    }

    expect unanswered_for(@team[reader].client).sorted() == expected.sorted()
  }

  expect unanswered_for(@trips[0].leader).is_empty()
}

// Each has its site's id, its writer's id and its words.
fn unanswered_for(client: TestClient) -> List<(Text, Text, Text)> {
  var found = List<(Text, Text, Text)>()
  for notice in client.send(Server.notices.mine()) {
    if notice.news is :wrote(latest) {
      found.push((notice.site_id, notice.partner_id, latest.message))
    }
  }

  found
}

fn Model.check_links(self) {
  for who, diver in @team {
    tab = diver.client.open_tab("/")
    for site, trip in @trips {
      tab.visit("/sites/{trip.site_id}")
      for partner, other in @team {
        links = tab.count(css(".conversations a[href*='/with/{other.id}']"))
        is_open = @conversations.has((site, who, partner)) and @are_present(site, who, partner)
        expect links == if is_open { 1 } else { 0 }
      }
    }

    tab.close()
  }
}
