// Three scientists and a leader act at random at two sites. After each step, everyone's notices of
// messages and links to conversations are compared with a plain model, which knows only who is at
// each site and what they've written and dismissed.
import random
import test_tabs { css }
import server/scenarios { kill, start }
import ./expedition { Diver, Expedition, agree, three_alike }
import ./main { play }
import ./notices

// A site and a scientist go by their positions.
type Model {
  trips: List<Expedition>,
  team: List<Diver>,
  present: Set<(Int, Int)> = Set(),

  // These two are by site, reader and writer.
  unanswered: Map<(Int, Int, Int), Text> = Map(),
  conversations: Set<(Int, Int, Int)> = Set(),
}

test "whatever people do, each is told of their partners' messages and nobody else's"
    with scenarios, test_tabs {
  set_time_limit(5m)
  var rng = random.new(each(0..6))
  play(() => {
    (trip, ann, bo, cy) = three_alike()
    var model = Model { trips: [copy trip, trip.with_site("Snake Pit")], team: [ann, bo, cy] }
    for site in 0..2 {
      for who in 0..3 { model.choose(site, who) }
    }

    for step in 1..=90 {
      (site, who) = (rng.below(2), rng.below(3))
      partner = (who + 1 + rng.below(2)) % 3
      match rng.below(13) {
        0..=2 => model.write(site, who, partner, ["Yes", "No"][rng.below(2)])
        3 => model.leave(site, who)
        4 | 5 => model.choose(site, who)
        6 => {
          kill()
          start([])
        }
        7 => model.dismiss(site, who, partner)
        else => model.change_plans(edit rng, site, who, partner)
      }

      model.check_notices()
      if step % 30 == 0 { model.check_links() }
    }
  })
}

fn Model.diver(self, site: Int, who: Int) -> Diver { @team[who].at(@trips[site]) }

fn Model.are_present(self, site: Int, one: Int, other: Int) -> Bool {
  @present.has((site, one)) and @present.has((site, other))
}

fn Model.choose(edit self, site: Int, who: Int) {
  @diver(site, who).mark(["Survey"], optional: ["Cores", "Water"])
  _ = @present.add((site, who))
}

fn Model.leave(edit self, site: Int, who: Int) {
  @diver(site, who).leave()
  _ = @present.swap_remove((site, who))
}

fn Model.write(edit self, site: Int, who: Int, partner: Int, message: Str) {
  if not @are_present(site, who, partner) { return }
  @diver(site, who).write(@team[partner], message)
  @unanswered[(site, partner, who)] = message
  _ = @unanswered.swap_remove((site, who, partner))
  for key in [(site, who, partner), (site, partner, who)] { _ = @conversations.add(key) }
}

fn Model.dismiss(edit self, site: Int, who: Int, partner: Int) {
  if not @are_present(site, who, partner) { return }
  @diver(site, who).dismiss_message(@team[partner])
  _ = @unanswered.swap_remove((site, who, partner))
}

// None of this makes any difference to the model.
fn Model.change_plans(self, edit rng: random.Rng, site: Int, who: Int, partner: Int) {
  (trip, one, other) = (@trips[site], @diver(site, who), @diver(site, partner))
  if not @are_present(site, who, partner) { return }
  shown = one.plan_view(other)
  if shown.plan is none { return trip.set_out_of_service("Survey", false) }
  match rng.below(7) {
    0 => one.withdraw(other)
    1 => one.reorder(other)
    2 => trip.set_out_of_service("Survey", true)
    _ if shown.why_not_free is not none => {}
    3 => one.accept(other)
    4 => {
      day = trip.entries().size + 1
      agree(one, other)
      trip.add_day(day)
      trip.book(day, one, other)
      trip.log(day, ["Water"])
    }
    else => agree(one, other)
  }
}

fn Model.check_notices(self) {
  for reader in 0..3 {
    var expected = List<(Text, Text, Text)>()
    for (site, to, writer), message in @unanswered {
      if to == reader and @are_present(site, reader, writer) {
        expected.push((@trips[site].site_id, @team[writer].id, message))
      }
    }

    expect messages_for(@team[reader].client).sorted() == expected.sorted()
  }

  expect messages_for(@trips[0].leader).is_empty()
}

// Each has its site's id, its writer's id and its words.
fn messages_for(client: scenarios.TestClient) -> List<(Text, Text, Text)> {
  var found = List<(Text, Text, Text)>()
  for notice in client.send(Server.notices.mine()) {
    if notice.news is :wrote(latest) {
      found.push((notice.site_id, notice.partner_id, latest.message))
    }
  }

  found
}

fn Model.check_links(self) {
  for who, diver in @team {
    tab = diver.client.open_tab("/")
    for site, trip in @trips {
      tab.visit("/sites/{trip.site_id}")
      for partner, other in @team {
        links = tab.count(css(".conversations a[href*='/with/{other.id}']"))
        is_open = @conversations.has((site, who, partner)) and @are_present(site, who, partner)
        expect links == if is_open { 1 } else { 0 }
      }
    }

    tab.close()
  }
}
