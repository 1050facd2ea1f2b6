// What guards the dive days and their bookings. An index in state.stet also keeps anyone from
// having two days at one site.
part of state

fn rules_for_days(before: State, after: State, edit tx: saved_state.Tx) {
  only_follows = after.days.all_changes(before.days, (_, old_day, new_day) => {
    old_day is some(was)
      and new_day is some(now)
      and now.site_id == was.site_id
      and (now.booking is none or now.pair() == was.pair())
  })

  kept_schedule = tx.keeps_rule(
    "only a leader changes the schedule, though a day follows what its pair does",
    is_leader(tx) or only_follows,
  )
  proved require kept_schedule

  tx.guard_rule(
    "only a leader frees a day that its pair could still use",
    is_leader(tx) or frees_only_lost_days(before, after),
  )

  // A booking is either agreed as it's saved, or has been moved as it was.
  only_agreed_plans = after.days.all_changes(before.days, (_, _, row) => {
    day = row else return true
    booking = day.booking else return true
    bookings.is_agreed(after, day) or before.day_for(day.site_id, booking.first_id)?.1 == day
  })

  kept_plans = tx.keeps_rule("a day only gets a plan that both have accepted", only_agreed_plans)
  proved require kept_plans

  tx.guard_rule(
    "a new agreement books or frees its scientists' days",
    leaves_none_held(before, after),
  )
}

fn frees_only_lost_days(before: State, after: State) -> Bool {
  after.days.all_changes(before.days, (_, old_day, new_day) => {
    pair = old_day?.pair() else return true
    new_day?.booking is not none or is_gone(after, pair) or is_gone(after, pair.reversed())
  })
}

// The first scientist has left the site, or has agreed to dive there with someone else.
fn is_gone(db: State, pair: Pair) -> Bool {
  not db.lists.has((pair.site_id, pair.first_id)) or agreement.other_partner(db, pair) is not none
}

fn leaves_none_held(before: State, after: State) -> Bool {
  after.acceptances.all_changes(before.acceptances, (key, _, _) => {
    partner_id = agreement.agreed_partner(after, key.0, key.1) else return true
    [key.1, partner_id].all(id => {
      (_, day) = after.day_for(key.0, id) else return true
      bookings.is_agreed(after, day)
    })
  })
}

fn invariants_for_days(before: State, after: State, edit checks: saved_state.Checks) {
  sites_exist =
    after.days.all_new_values(before.days, day => day.site_id, id => after.sites.has(id))
  checks.guard_rule("a day's site exists", sites_exist)
  checks.guard_rule("a day's scientists have chosen its site", none_has_left(before, after))
}

fn none_has_left(before: State, after: State) -> Bool {
  after.days.all_changes(before.days, (_, _, day) => {
    pair = day?.pair() else return true
    after.lists.has((pair.site_id, pair.first_id))
      and after.lists.has((pair.site_id, pair.second_id))
  })
    and after.lists.all_changes(before.lists, (key, _, list) => {
      list is not none or after.day_for(key.0, key.1) is none
    })
}
