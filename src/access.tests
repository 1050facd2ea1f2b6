import calls { Edit, Seen }
import server/access_test { Customer }
import server/scenarios { Reply, anonymous }
import server/two_worlds
import ./account { joined, signed_in }
import ./bookings
import ./conversation
import ./dive_log
import ./dives
import ./done_tasks { Offer }
import ./edits
import ./examples
import ./expedition { Diver, Expedition, agree, march, play_with_expedition }
import ./main { play }
import ./partners
import ./people { invited }
import ./plans
import ./sites
import ./answers
import ./days

// This fails if a user can see or change what's another's, or use what's only for staff. It finds
// each export by itself. What the app is meant to share is listed here.
test "each route keeps users apart" with scenarios {
  set_time_limit(5m)
  access_test.run(play_with_expedition, set_up_users, [
    :shared("/_calls/account/has_mail"),
    :shared("/_calls/account/join"),
    :shared("/_calls/days/schedule"),
    :shared("/_calls/days/waiting"),
    :shared("/_calls/dive_log/entries"),
    :shared("/_calls/dive_log/tallies"),
    :shared("/_calls/dives/*"),
    :shared("/_calls/lists/popularity"),
    :shared("/_calls/overview/mine"),
    :shared("/_calls/partners/at_site"),
    :shared("/_calls/reset/*"),
    :shared("/_calls/sites/list"),
    :shared("/_calls/sites/one"),
    :shared("/_calls/standard_tasks/list"),
    :shared("/_calls/unlogged/dates"),

    // Any two scientists at a site have a plan, so anyone there may be named as a partner, and
    // their plan shows that person's name and list.
    :shared("/_calls/plans/with_partner"),
    :shared_input("/_calls/answers/*", "partner_id"),
    :shared_input("/_calls/conversation/*", "partner_id"),
    :shared_input("/_calls/edits/*", "partner_id"),
  ])
}

// The test above lets a `:shared` route send anything. This one plays a scene twice, changing only
// a secret, and fails if any route then sends an outsider something different.
test "only staff can tell what a member's email address is" with scenarios {
  set_time_limit(5m)
  two_worlds.run(play, worlds => {
    trip = expedition.from_the_examples()
    bo = trip.diver("bo", essential: ["Vent survey"], optional: ["Rock samples"])
    _ = worlds.secretly_either(
      owner: trip.leader,
      outsiders: [copy bo.client, anonymous()],
      () => ann_accepts_a_plan(trip, "ann", bo),
      () => ann_accepts_a_plan(trip, "amy", bo),
    )

    ann = bo.client.send(Server.partners.at_site(trip.site_id)).ranked[0]
    bo.client.send(Server.edits.start_over(trip.site_id, ann.id, Seen.of(ann.plan)))
    bo.client.send(Server.answers.accept(trip.site_id, ann.id, Seen.of(ann.plan)))
    expect bo.client.send(Server.dives.sheet(trip.site_id, ann.id, bo.id)).first.name == "Ann"
    for day in [3, 4] { trip.add_day(day) }
    trip.leader.send(Server.bookings.book(march(3), trip.site_id, ann.id, bo.id))
    trip.log(3, ["Vent survey"])
    (free_day, offer) = (trip.seen_day(4), Seen.of(bo.offers()[0]))
    for outsider in [copy bo.client, anonymous()] {
      _ = outsider.post_call(Server.bookings.move(free_day, march(3)))
      _ = outsider.post_call(Server.bookings.free(free_day))
      _ = outsider.post_call(Server.days.schedule())
      _ = outsider.post_call(Server.people.invite_by_hand("Di", "ann@example.com", :scientist))
      _ = outsider.post_call(Server.dive_log.entries())
      _ = outsider.post_call(Server.dives.sheet(trip.site_id, bo.id, ann.id))
      _ = outsider.post_call(Server.plans.with_partner(trip.site_id, ann.id))
      _ = outsider.post_call(Server.conversation.with_partner(trip.site_id, ann.id))
    }

    expect bo.client.send(Server.account.rename(Edit.of("bo", "Ann"))) fails e
      and e.kind is :invalid
    _ = bo.client.send(Server.account.rename(Edit.of("bo", "Ann B")))
    for outsider in [copy bo.client, anonymous()] {
      _ = outsider.post_call(Server.done_tasks.take_off(offer))
    }
  })
}

// Her address is `mailbox` at example.com. She's a partner, so she's on each of a scientist's
// screens.
fn ann_accepts_a_plan(trip: Expedition, mailbox: Str, partner: Diver) -> Reply {
  ann = trip.diver(mailbox, essential: ["Vent survey"])
  _ = ann.client.send(Server.account.rename(Edit.of(mailbox, "Ann")))
  ann.accept(partner)
  ann.write(partner, "Shall we?")

  // Everyone in a scene starts with one password, and an outsider could sign in as her with that.
  ann.client.post_call(Server.account.change_password("a-password", "known only to her"))
}

// The outsiders are another scientist at the same site and the admin, who has a list there too.
test "nobody else can tell what a pair says or does before they've agreed" with scenarios {
  set_time_limit(10m)
  is_held = each(false, true)
  two_worlds.run(play, worlds => {
    trip = expedition.from_the_examples()
    ann = trip.diver("ann", essential: ["Vent survey"], optional: ["Photo mosaic"])
    bo = trip.diver("bo", essential: ["Vent survey"], optional: ["Rock samples"])
    cy = trip.diver("cy", essential: ["Vent survey"])
    Diver { client: copy trip.leader, id: "", site_id: trip.site_id }.mark(["Vent survey"])
    rocks = trip.standard("Rock samples").id

    // Their day may be held from an earlier agreement, and mustn't show what they've done since.
    for day in [3, 4] { trip.add_day(day) }
    if is_held {
      agree(ann, bo)
      trip.book(3, ann, bo)
      bo.withdraw(ann)
    }

    _ = worlds.secretly(owner: ann.client, outsiders: [copy cy.client, copy trip.leader], () => {
      ann.client.send(Server.edits.remove_task(trip.site_id, bo.id, rocks))
      ann.accept(bo)
      ann.client.post_call(Server.conversation.send(trip.site_id, bo.id, "Not cy"))
    })

    for (outsider, name) in [(copy cy.client, "cy"), (copy trip.leader, "Admin")] {
      // They can't take an insider's name, and one that's like it gets them nothing.
      expect outsider.send(Server.account.rename(Edit.of(name, "bo"))) fails e
        and e.kind is :invalid
      _ = outsider.send(Server.account.rename(Edit.of(name, "bo {name}")))
      expect outsider.send(Server.examples.load()) fails e and e.kind is :forbidden | :invalid
      _ = outsider.post_call(Server.people.invite_by_hand("Di", "di@example.com", :scientist))
      made_up = Offer { site_id: trip.site_id, date: march(3), task_names: [], is_whole_list: true }
      _ = outsider.post_call(Server.done_tasks.take_off(Seen.of(made_up), [march(3)]))
      for (one_id, other_id) in [(copy ann.id, copy bo.id), (copy bo.id, copy ann.id)] {
        _ = outsider.send(Server.plans.with_partner(trip.site_id, one_id))
        expect outsider.send(Server.conversation.with_partner(trip.site_id, one_id)).is_empty()
        expect outsider.send(Server.dives.sheet(trip.site_id, one_id, other_id)) fails e
          and e.kind is :not_found
      }
    }

    expect trip.book(4, ann, bo) fails e and e.kind is :invalid
    if is_held {
      trip.move(3, 4)
      trip.log(4, ["Vent survey"])
      _ = trip.entries()
    }

    cy.start_over(ann)
    cy.accept(ann)
  })
}

// List what a lower role may use after `except`, so that a route that's added later is refused too.
const only_for_admins = """
  /_calls/people/* except /_calls/people/list /_calls/people/invite /_calls/people/withdraw
  /_calls/people/set_disabled /_calls/people/invite_by_hand /_calls/people/link_start
  """

// A leaver may use what's `:shared`, so someone who has been disabled is tried on these too.
const only_for_members = """
  /_calls/* except /_calls/account/join /_calls/account/sign_in /_calls/reset/* /_calls/session
  /_calls/sign_out /_calls/account/has_mail
  """

// This is called for each of two users, on one server. If the test can't make an export work, it
// prints a line to add here, and a release waits for that.
fn set_up_users(name: Str) -> Customer {
  ((user, user_id), signed_out, admin) = (invited(name), joined("old-{name}"), signed_in("admin"))
  expect signed_out.post("/_calls/sign_out", "").status() == 204
  ((clerk, _), (leaver, leaver_id)) =
    (invited("clerk-{name}", :leader), invited("left-{name}", :leader))
  trip = Expedition { leader: copy admin, site_id: copy user.send(Server.sites.list())[0].id }
  admin.send(Server.people.invite("spare", "spare-{name}@example.com", :scientist))
  spare_id = people.id_of(admin, "spare-{name}")
  admin.send(Server.people.set_role(spare_id, :leader))
  (gone, gone_id) = invited("gone-{name}")
  admin.send(Server.people.set_disabled(gone_id, true))
  (diver, partner) = (
    Diver { client: copy user, id: user_id, site_id: trip.site_id },
    trip.diver("pal-{name}", optional: ["Survey"]),
  )
  diver.mark(["Survey"], optional: ["Probe"], goal: "{name}'s goal")
  (probe, survey) = (trip.standard("Probe").id, trip.standard("Survey").id)
  user.send(Server.edits.move_task(trip.site_id, partner.id, probe, survey))
  diver.write(partner, "{name}'s message")
  agree(diver, partner)
  _ = user.send(Server.dives.sheet(trip.site_id, diver.id, partner.id))

  // The leaver has a list and a conversation to lose.
  leaving = Diver { client: copy leaver, id: leaver_id, site_id: trip.site_id }
  leaving.mark(["Survey"], optional: ["Probe"], goal: "left-{name}'s goal")
  leaving.write(diver, "left-{name}'s message")
  diver.write(leaving, "{name}'s reply")
  _ = leaving.lines(diver)

  // They make one dive, and agree another.
  day = if name == access_test.names[0] { 1 } else { 11 }
  for later in 0..5 { trip.add_day(day + later) }
  admin.send(Server.days.remove(trip.seen_day(day + 4)))
  trip.book(day, diver, partner)
  trip.log(day, ["Survey"])
  diver.take_off(diver.offers()[0])
  diver.mark(["Survey"], optional: ["Probe"], goal: "{name}'s goal")
  agree(diver, partner)

  // These only work once, so they come after all the people who should be refused them.
  trip.book(day + 1, diver, partner)
  trip.move(day + 1, day + 2)
  admin.send(Server.people.withdraw(spare_id))
  Customer {
    people: [user, partner.client],
    staff: [copy admin, copy clerk],  // They may see every user's data.
    staff_only: [
      "/_calls/bookings/*",
      "/_calls/days/* except /_calls/days/schedule /_calls/days/waiting",
      "/_calls/dive_log/* except /_calls/dive_log/entries /_calls/dive_log/tallies",
      "/_calls/examples/*",
      "/_calls/people/*",
      "/_calls/sites/* except /_calls/sites/list /_calls/sites/one",
      "/_calls/standard_tasks/* except /_calls/standard_tasks/list",
    ],
    refused: [
      (signed_out, "/_calls/account/my_name"),
      (clerk, only_for_admins),
      (gone, only_for_members),
    ],
    leavers: [(leaver, admin.new_call(Server.people.set_disabled(leaver_id, true)))],
  }
}
