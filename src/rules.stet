// The rules that every change has to follow, whichever mutation, job or sign-up made it. If one is
// broken, nothing is saved. state.tests breaks each on purpose.
part of state

pub State is saved_state.Stored {
  keeps_members = true
  keeps_jobs = true
  staff_role = Role.leader.rank()  // The lowest rank for an export that takes `Staff`.

  // Every rule is checked on every change. `proved require` also shows that no mutation breaks it.
  fn rules(before: State, after: State, edit tx: saved_state.Tx) {
    // A new table won't compile until it's listed here, and given a rule.
    State {
      last_revision: _,
      names,
      sites,
      tasks,
      lists,
      once_listed,
      picks,
      acceptances,
      messages,
      deeds,
      dismissals,
      days,
      log,
      day_news,
      offers,
    } = after

    is_leader = tx.role >= Role.leader.rank()

    only_own_name = names.all_changes(before.names, (member_id, _, _) => member_id == tx.user_id)
    tx.guard_rule("only a leader can set someone else's name", only_own_name or is_leader)

    // This isn't an invariant, since earlier releases let accounts share a name.
    only_free_names = names.all_changes(before.names, (member_id, old_name, new_name) => {
      name = new_name else return true
      (old_name is some(was) and reads_the_same(was, name))
        or not after.is_anothers_name(name, member_id)
    })

    kept_names = tx.keeps_rule("nobody takes a name that another account has", only_free_names)
    proved require kept_names

    same_catalog = sites.all_changes(before.sites, (_, _, _) => false)
      and tasks.all_changes(before.tasks, (_, _, _) => false)
    kept_catalog =
      tx.keeps_rule("only a leader changes the sites and tasks", is_leader or same_catalog)
    proved require kept_catalog

    only_own_lists = lists.all_changes(before.lists, (key, _, list) => {
      key.1 == tx.user_id or (is_leader and list is none)
    })

    kept_lists =
      tx.keeps_rule("only its owner changes a list, though a leader may remove it", only_own_lists)
    proved require kept_lists

    none_forgotten = once_listed.all_changes(before.once_listed, (key, old_ids, ids) => {
      not sites.has(key.0) or (old_ids else []).all(id => ids?.has(id) == true)
    })

    tx.guard_rule(
      "a task that has been on a list is remembered",
      none_forgotten and remembers_tasks_taken_off(before, after),
    )

    // The next four let a row go when its site does.
    only_own_picks = picks.all_changes(before.picks, (key, _, row) => {
      if row is none { not sites.has(key.0) } else { tx.user_id == key.1 or tx.user_id == key.2 }
    })

    kept_picks = tx.keeps_rule("only its two scientists change a plan", only_own_picks)
    proved require kept_picks

    only_own_answers = acceptances.all_changes(before.acceptances, (key, old_row, row) => {
      key.1 == tx.user_id
        or (row is none and not sites.has(key.0))
        or (old_row is some(was) and row == Acceptance { ..was, is_overtaken: true })
        or (row is none and old_row is some(used) and is_logged(before, after, key, used))
    })

    kept_answers = tx.keeps_rule("nobody accepts or withdraws for someone else", only_own_answers)
    proved require kept_answers

    only_own_messages = messages.all_changes(before.messages, (key, old_row, row) => {
      if row is none { return not sites.has(key.0) }
      old_row is none and (tx.user_id == key.1 or tx.user_id == key.2)
    })

    kept_messages = tx.keeps_rule(
      "only a pair adds to their conversation, and nobody rewrites or removes a message",
      only_own_messages,
    )
    proved require kept_messages

    only_own_deeds = deeds.all_changes(before.deeds, (key, old_row, row) => {
      is_own = tx.user_id == key.1 or tx.user_id == key.2
      if row is none { is_own or not sites.has(key.0) } else { is_own and old_row is none }
    })

    kept_deeds = tx.keeps_rule(
      "only a pair changes their conversation, and nobody rewrites a deed",
      only_own_deeds,
    )
    proved require kept_deeds

    only_oldest_go = deeds.all_changes(before.deeds, (key, _, row) => {
      row is not none
        or not sites.has(key.0)
        or deeds.all().under((key.0, key.1, key.2)).after(key).count() >= most_deeds
    })

    tx.guard_rule("a conversation keeps its latest deeds", only_oldest_go)
    tx.guard_rule(
      "a conversation doesn't grow past its limits",
      none_overgrows(before, after, tx.user_id),
    )

    kept_revisions = tx.keeps_rule(
      "a change to what a plan is made from gets a new revision",
      are_revised(before, after),
    )
    proved require kept_revisions

    // The proofs in lapsing.stet start from this.
    if not tx.skips_proof {
      proved require after.follows(before)
    }

    tx.guard_rule("no edit leaves out an essential", picks_have_essentials(before, after))
    tx.guard_rule(
      "what's accepted is a pair's plan as it stands",
      accepts_current_plan(before, after),
    )
    tx.guard_rule(
      "an agreed dive ends everyone else's acceptance of its scientists",
      leaves_no_rival(before, after),
    )
    tx.guard_rule(
      "an acceptance is only overtaken by its partner's dive",
      overtakes_only_rivals(before, after),
    )

    only_follows = days.all_changes(before.days, (_, old_day, new_day) => {
      old_day is some(was)
        and new_day is some(now)
        and now.site_id == was.site_id
        and (now.booking is none or now.pair() == was.pair())
    })

    kept_schedule = tx.keeps_rule(
      "only a leader changes the schedule, though a day follows what its pair does",
      is_leader or only_follows,
    )
    proved require kept_schedule

    tx.guard_rule(
      "only a leader frees a day that its pair could still use",
      is_leader or frees_only_lost_days(before, after),
    )

    // A booking is either agreed as it's saved, or has been moved as it was.
    only_agreed_plans = days.all_changes(before.days, (_, _, row) => {
      day = row else return true
      booking = day.booking else return true
      bookings.is_agreed(after, day) or before.day_for(day.site_id, booking.first_id)?.1 == day
    })

    kept_plans = tx.keeps_rule("a day only gets a plan that both have accepted", only_agreed_plans)
    proved require kept_plans

    only_notes_change = log.all_changes(before.log, (_, old_entry, new_entry) => {
      was = old_entry else return true
      new_entry is some(now) and now == LogRow { ..was, note: now.note }
    })

    kept_entries =
      tx.keeps_rule("a logged dive stays as it is, apart from its note", only_notes_change)
    proved require kept_entries

    only_booked_dives = log.all_changes(before.log, (date, old_entry, new_entry) => {
      entry = new_entry else return true
      is_leader
        and (old_entry is not none
          or before.days.get(date) == DayRow { site_id: entry.site_id, booking: entry.booking })
    })

    kept_log =
      tx.keeps_rule("only a leader writes in the log, and only what a day had", only_booked_dives)
    proved require kept_log

    only_own_news = day_news.all_changes(before.day_news, (key, _, news) => {
      news is not none or key.1 == tx.user_id or not sites.has(key.0)
    })

    only_own_offers = offers.all_changes(before.offers, (key, _, offer) => {
      offer is not none or key.1 == tx.user_id or not lists.has((key.0, key.1))
    })

    only_own_dismissals = dismissals.all_changes(before.dismissals, (key, _, count) => {
      if count is none { not sites.has(key.0) } else { key.1 == tx.user_id }
    })

    kept_news = tx.keeps_rule(
      "nobody dismisses someone else's notice",
      only_own_news and only_own_offers and only_own_dismissals,
    )
    proved require kept_news

    tx.guard_rule(
      "a new agreement books or frees its scientists' days",
      leaves_none_held(before, after),
    )
  }

  fn invariants(before: State, after: State, edit checks: saved_state.Checks) {
    State {
      sites,
      tasks,
      lists,
      once_listed,
      picks,
      acceptances,
      messages,
      deeds,
      dismissals,
      days,
      log,
      day_news,
      offers,
      ..,
    } = after

    lists_are_known = lists.all_changes(before.lists, (key, _, list) => {
      saved = list else return true
      sites.has(key.0) and saved.needs.all((task_id, _) => tasks.has(task_id))
    })

    checks.guard_rule("a list's site and tasks exist", lists_are_known)

    nothing_left = sites.all_changes(before.sites, (id, _, _) => {
      sites.has(id)
        or (lists.count_under(id) == 0
          and once_listed.count_under(id) == 0
          and picks.count_under(id) == 0
          and acceptances.count_under(id) == 0
          and messages.count_under(id) == 0
          and deeds.count_under(id) == 0
          and dismissals.count_under(id) == 0
          and day_news.count_under(id) == 0
          and offers.count_under(id) == 0
          and not days.all().values().any(day => day.site_id == id))
    })

    checks.guard_rule(
      "a site's lists, plans, conversations and days are removed with it",
      nothing_left,
    )

    wanted_tasks_stay =
      tasks.all_changes(before.tasks, (id, _, _) => { tasks.has(id) or not is_wanted(after, id) })

    checks.guard_rule("a task isn't removed while someone wants it", wanted_tasks_stay)

    // Otherwise a later change could be given a revision that isn't later than theirs.
    last = after.last_revision
    none_is_early = before.last_revision <= last
      and acceptances.all_new_values(before.acceptances, row => row.revision, it => it <= last)
      and sites.all_new_values(before.sites, row => row.revision, it => it <= last)
      and tasks.all_new_values(before.tasks, row => row.revision, it => it <= last)
      and picks.all_new_values(before.picks, row => row.revision, it => it <= last)
      and lists.all_new_values(before.lists, row => row.revision, it => it <= last)

    checks.guard_rule("no row has a revision that's still to come", none_is_early)

    // The first line is a step toward the second.
    proved require if checks.have_passed() { none_is_early and lists_are_known }
    proved require if before.is_valid() and checks.have_passed() { after.is_valid() }

    sites_exist = days.all_new_values(before.days, day => day.site_id, id => sites.has(id))
    checks.guard_rule("a day's site exists", sites_exist)
    checks.guard_rule("a day's scientists have chosen its site", none_has_left(before, after))

    one_each = days.all_changes(before.days, (date, _, day) => day is none or not log.has(date))
      and log.all_changes(before.log, (date, _, entry) => entry is none or not days.has(date))
    checks.guard_rule("a date that's in the log has no other day", one_each)
  }
}

fn is_wanted(db: State, task_id: Str) -> Bool {
  claim result or every key: (Text, Text) { db.lists.row(key)?.needs.has(task_id) != true }

  db.lists.all().values().any(list => list.needs.has(task_id))
}

fn remembers_tasks_taken_off(before: State, after: State) -> Bool {
  after.lists.all_changes(before.lists, (key, old_list, list) => {
    was = old_list else return true
    remembered = after.once_listed.get(key) else []
    not after.sites.has(key.0)
      or was.needs.all((id, _) => list?.needs.has(id) == true or remembered.has(id))
  })
}

// A new row among the messages has to be one of the caller's 200. Someone whom an earlier release
// let write more keeps them.
fn none_overgrows(before: State, after: State, user_id: Str) -> Bool {
  after.messages.all_changes(before.messages, (key, _, row) => {
    pair_key = (key.0, key.1, key.2)
    row is none
      or before.messages_by(pair_key, user_id)
        < after.messages_by(pair_key, user_id)
        <= most_messages
  })
    and after.deeds.all_changes(before.deeds, (key, _, _) => {
      after.deeds.count_under((key.0, key.1, key.2)) <= most_deeds
    })
}

fn picks_have_essentials(before: State, after: State) -> Bool {
  after.picks.all_changes(before.picks, (key, _, row) => {
    picked = row?.task_ids else return true
    wanted = pairs.wanted(after, Pair { site_id: key.0, first_id: key.1, second_id: key.2 })
    wanted.all(step => not step.is_essential() or picked.has(step.task_id))
  })
}

fn accepts_current_plan(before: State, after: State) -> Bool {
  after.acceptances.all_changes(before.acceptances, (key, _, row) => {
    acceptance = row else return true
    if acceptance.is_overtaken { return true }
    pair = Pair { site_id: key.0, first_id: key.1, second_id: acceptance.partner_id }

    // An acceptance fixes the plan, so it's compared with the plan as it was without it.
    pair.first_id != pair.second_id
      and pairs.plan_of(before, pair) == acceptance.plan
      and agreement.answer(after, pair) == :accepted
  })
}

fn leaves_no_rival(before: State, after: State) -> Bool {
  after.acceptances.all_changes(before.acceptances, (key, _, _) => {
    partner_id = agreement.agreed_partner(after, key.0, key.1) else return true
    after.acceptances.all().under(key.0).keys().all(((site_id, id)) => {
      offer = agreement.chosen_pair(after, site_id, id) else return true
      id == key.1
        or id == partner_id
        or (offer.second_id != key.1 and offer.second_id != partner_id)
        or agreement.answer(after, offer) != :accepted
    })
  })
}

fn overtakes_only_rivals(before: State, after: State) -> Bool {
  after.acceptances.all_changes(before.acceptances, (key, _, row) => {
    acceptance = row else return true
    partners = Pair { site_id: key.0, first_id: acceptance.partner_id, second_id: key.1 }
    not acceptance.is_overtaken or agreement.other_partner(after, partners) is not none
  })
}

// This change logs the day of the pair whose plan was accepted, which uses the acceptance up.
fn is_logged(before: State, after: State, key: (Text, Text), used: Acceptance) -> Bool {
  pair = Pair { site_id: key.0, first_id: key.1, second_id: used.partner_id }
  date = bookings.date_of(before, pair) else return false
  after.log.has(date) and not before.log.has(date)
}

fn frees_only_lost_days(before: State, after: State) -> Bool {
  after.days.all_changes(before.days, (_, old_day, new_day) => {
    pair = old_day?.pair() else return true
    new_day?.booking is not none or is_gone(after, pair) or is_gone(after, pair.reversed())
  })
}

// The first scientist has left the site, or has agreed to dive there with someone else.
fn is_gone(db: State, pair: Pair) -> Bool {
  not db.lists.has((pair.site_id, pair.first_id)) or agreement.other_partner(db, pair) is not none
}

fn leaves_none_held(before: State, after: State) -> Bool {
  after.acceptances.all_changes(before.acceptances, (key, _, _) => {
    partner_id = agreement.agreed_partner(after, key.0, key.1) else return true
    [key.1, partner_id].all(id => {
      (_, day) = after.day_for(key.0, id) else return true
      bookings.is_agreed(after, day)
    })
  })
}

fn none_has_left(before: State, after: State) -> Bool {
  after.days.all_changes(before.days, (_, _, day) => {
    pair = day?.pair() else return true
    after.lists.has((pair.site_id, pair.first_id))
      and after.lists.has((pair.site_id, pair.second_id))
  })
    and after.lists.all_changes(before.lists, (key, _, list) => {
      list is not none or after.day_for(key.0, key.1) is none
    })
}

fn are_revised(before: State, after: State) -> Bool {
  (last, newest) = (before.last_revision, after.last_revision)
  last <= newest
    and after.sites.all_changes(before.sites, (_, old_site, new_site) => {
      now = new_site else return true
      last < now.revision <= newest
        or (old_site is some(was)
          and was.revision == now.revision
          and was.details.bottom_minutes == now.details.bottom_minutes)
    })
    and after.tasks.all_changes(before.tasks, (_, old_task, new_task) => {
      now = new_task else return true
      last < now.revision <= newest or old_task == now
    })
    and after.lists.all_changes(before.lists, (_, old_list, new_list) => {
      now = new_list else return true
      last < now.revision <= newest
        or (old_list is some(was) and was.revision == now.revision and was.needs == now.needs)
    })
    and after.picks.all_changes(before.picks, (_, old_picks, new_picks) => {
      now = new_picks else return true
      last < now.revision <= newest
        or (old_picks?.revision == now.revision and now.task_ids is none)
    })
}

// ## What proofs may rely on

// The invariants keep this true of all the saved rows.
pub spec fn State.is_valid(self) -> Bool {
  0 <= @last_revision
    and (every id: Text { (@sites.row(id)?.revision else 0) <= @last_revision })
    and (every id: Text { (@tasks.row(id)?.revision else 0) <= @last_revision })
    and (every key: (Text, Text, Text) { (@picks.row(key)?.revision else 0) <= @last_revision })
    and (every key: (Text, Text) {
      if @lists.row(key) is some(list) {
        list.revision <= @last_revision
          and every task_id, _ in list.needs { @tasks.row(task_id) is not none }
      }
    })
    and every key: (Text, Text) {
      if @acceptances.row(key) is some(acceptance) { acceptance.revision <= @last_revision }
    }
}

pub proof fn new_state_is_valid() { claim State {}.is_valid() }

// Whatever a plan is made from is as it was in `earlier`, or is gone, or has a revision that hadn't
// been given out then. Picks may be forgotten, but their row only goes when its site does.
pub spec fn State.follows(self, earlier: State) -> Bool {
  last = earlier.last_revision
  last <= @last_revision
    and (every id: Text {
      if @sites.row(id) is some(site) and site.revision <= last {
        earlier.sites.row(id) is some(was)
          and was.revision == site.revision
          and was.details.bottom_minutes == site.details.bottom_minutes
      }
    })
    and (every id: Text {
      if @tasks.row(id) is some(row) and row.revision <= last { earlier.tasks.row(id) == row }
    })
    and (every key: (Text, Text) {
      if @lists.row(key) is some(list) and list.revision <= last {
        earlier.lists.row(key) is some(was)
          and was.revision == list.revision
          and was.needs == list.needs
      }
    })
    and every key: (Text, Text, Text) {
      if @picks.row(key) is some(picked) {
        picked.revision > last
          or earlier.picks.row(key) == picked
          or (earlier.picks.row(key)?.revision == picked.revision and picked.task_ids is none)
      } else {
        earlier.picks.row(key) is none
          or (if @sites.row(key.0) is some(site) { site.revision > last })
      }
    }
}

// So it holds across any number of changes.
pub proof fn following_adds_up(first: State, second: State, third: State) {
  require second.follows(first), third.follows(second)

  claim third.follows(first)
}
