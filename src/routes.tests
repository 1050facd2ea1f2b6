import calls { Edit, Seen }
import server/access_test
import server/access_test { Customer }
import server/request_search
import server/scenarios
import ../share/catalog { TaskDetails }
import ./account { signed_in }
import ./done_tasks
import ./expedition { Expedition, agree, march, play_with_expedition }
import ./notices

// Some rules are only checked as each change is saved, and this looks for a call that breaks one.
// Each seed takes about 30 seconds, so only a few of the 128 are tried.
test "no request breaks a rule, or gets a 500" with scenarios {
  set_time_limit(5m)
  request_search.run(play_with_expedition, u8(each(0..4)), set_up_pair)
}

test "nor does any request once there are days and a log" with scenarios {
  set_time_limit(5m)
  request_search.run(play_with_expedition, u8(each(0..2)), set_up_schedule)
}

// The search replays parts of this as other people, in other orders and with other values.
fn set_up_pair(name: Str) -> Customer {
  leader = signed_in("admin")
  trip = Expedition { site_id: copy leader.send(Server.sites.list())[0].id, leader: copy leader }
  for minutes in [200, 180] { trip.set_bottom_minutes(minutes) }
  one = trip.diver(name, essential: ["Survey", "Cores"], optional: ["Mosaic"])
  other = trip.diver("pal-{name}", essential: ["Fluids"], optional: ["Survey", "Rocks"])
  for is_out in [true, false] { trip.set_out_of_service("Rocks", is_out) }
  (site_id, rocks) = (copy trip.site_id, trip.standard("Rocks").id)
  one.client.send(Server.edits.remove_task(site_id, other.id, rocks))
  other.client.send(Server.edits.add_task(site_id, one.id, rocks))
  other.client.send(Server.edits.move_task(site_id, one.id, trip.standard("Survey").id, none))
  one.start_over(other)
  one.write(other, "Shall we?")
  other.dismiss_message(one)
  agree(one, other)
  _ = one.client.send(Server.account.rename(Edit.of(name, "Dr {name}")))
  leader.send(Server.people.set_role(other.id, :leader))
  _ = leader.send(Server.standard_tasks.add(TaskDetails { name: "Spare {name}", minutes: 5 }))
  leader.send(Server.standard_tasks.remove(Seen.of(trip.standard("Spare {name}"))))
  leaver = trip.diver("left-{name}", essential: ["Survey"])
  leaver.accept(trip.diver("spare-{name}", optional: ["Survey"]))
  leaver.leave()
  leader.send(Server.people.set_disabled(leaver.id, true))
  Customer { people: [one.client, other.client], staff: [leader] }
}

// This is apart from the one above, since a long set-up is seldom replayed to its end.
fn set_up_schedule(name: Str) -> Customer {
  leader = signed_in("admin")
  var trip = Expedition {
    site_id: copy leader.send(Server.sites.list())[0].id,
    leader: copy leader,
  }

  one = trip.diver(name, essential: ["Survey", "Cores"])
  other = trip.diver("pal-{name}", essential: ["Survey"])
  leader.send(Server.people.set_role(other.id, :leader))
  trip.leader = copy other.client
  day = if name == access_test.names[0] { 1 } else { 11 }
  for later in 0..2 { trip.add_day(day + later) }
  agree(one, other)
  trip.book(day, one, other)
  trip.free(day)
  trip.book(day, one, other)
  trip.move(day, day + 1)
  one.client.send(
    Server.notices.dismiss(trip.site_id, other.id, :moved(march(day), march(day + 1)))
  )
  trip.log(day + 1, ["Survey"])
  one.take_off(one.offers()[0])
  other.client.send(Server.done_tasks.keep(trip.site_id, march(day + 1)))
  agree(one, other)
  trip.book(day, one, other)
  Customer { people: [one.client, other.client], staff: [leader] }
}
