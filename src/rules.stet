// The rules that every change has to follow, whichever mutation, job or sign-up made it. If one is
// broken, nothing is saved. state.tests breaks each on purpose.
part of state

pub State is saved_state.Stored {
  keeps_members = true
  keeps_jobs = true
  staff_role = Role.leader.rank()  // The lowest rank for an export that takes `Staff`.

  fn rules(before: State, after: State, edit tx: saved_state.Tx) {
    // A new table won't compile until it's listed here.
    State { last_revision: _, names, sites, tasks, lists, picks, acceptances, entries } = after
    is_leader = tx.role >= Role.leader.rank()

    only_own_name = names.all_changes(before.names, (member_id, _, _) => member_id == tx.user_id)
    tx.guard_rule("only a leader can set someone else's name", only_own_name or is_leader)

    same_sites = sites.all_changes(before.sites, (_, _, _) => false)
    same_tasks = tasks.all_changes(before.tasks, (_, _, _) => false)
    tx.guard_rule(
      "only a leader changes the sites and tasks",
      is_leader or (same_sites and same_tasks),
    )

    only_own_lists = lists.all_changes(before.lists, (key, _, list) => {
      key.1 == tx.user_id or (is_leader and list is none)
    })

    tx.guard_rule("only its owner changes a list, though a leader may remove it", only_own_lists)

    only_own_picks = picks.all_changes(before.picks, (key, _, row) => {
      if row is none { not sites.has(key.0) } else { tx.user_id == key.1 or tx.user_id == key.2 }
    })

    tx.guard_rule("only its two scientists change a plan", only_own_picks)

    picks_have_essentials = picks.all_changes(before.picks, (key, _, row) => {
      picked = row else return true
      wanted = pairs.wanted(after, Pair { site_id: key.0, first_id: key.1, second_id: key.2 })
      wanted.all(step => not step.is_essential() or picked.task_ids.has(step.task_id))
    })

    tx.guard_rule("no edit leaves out an essential", picks_have_essentials)

    only_own_answers = acceptances.all_changes(before.acceptances, (key, _, row) => {
      key.1 == tx.user_id or (row is none and not sites.has(key.0))
    })

    tx.guard_rule("nobody accepts or withdraws for someone else", only_own_answers)

    accepts_current_plan = acceptances.all_changes(before.acceptances, (key, _, row) => {
      acceptance = row else return true
      pair = Pair { site_id: key.0, first_id: key.1, second_id: acceptance.partner_id }
      pair.first_id != pair.second_id and agreement.answer(after, pair) == :accepted
    })

    tx.guard_rule("what's accepted is a pair's plan as it stands", accepts_current_plan)

    only_own_entries = entries.all_changes(before.entries, (key, old_row, row) => {
      if row is none { return not sites.has(key.0) }
      old_row is none and (tx.user_id == key.1 or tx.user_id == key.2)
    })

    tx.guard_rule(
      "only a pair adds to their conversation, and nobody rewrites it",
      only_own_entries,
    )

    tx.guard_rule(
      "a change to what a plan is made from gets a new revision",
      are_revised(before, after),
    )
  }

  fn invariants(before: State, after: State, edit checks: saved_state.Checks) {
    State { sites, tasks, lists, .. } = after

    lists_are_known = lists.all_changes(before.lists, (key, _, list) => {
      saved = list else return true
      sites.has(key.0) and saved.needs.all((task_id, _) => tasks.has(task_id))
    })

    checks.guard_rule("a list's site and tasks exist", lists_are_known)

    no_lists_left =
      sites.all_changes(before.sites, (id, _, _) => sites.has(id) or lists.count_under(id) == 0)
    checks.guard_rule("a site's lists are removed with it", no_lists_left)

    wanted_tasks_stay = tasks.all_changes(before.tasks, (id, _, _) => {
      tasks.has(id) or not lists.all().values().any(list => list.needs.has(id))
    })

    checks.guard_rule("a task isn't removed while someone wants it", wanted_tasks_stay)
  }
}

fn are_revised(before: State, after: State) -> Bool {
  (last, newest) = (before.last_revision, after.last_revision)
  last <= newest
    and after.sites.all_changes(before.sites, (_, old_site, new_site) => {
      now = new_site else return true
      last < now.revision <= newest
        or (old_site is some(was)
          and was.revision == now.revision
          and was.details.bottom_minutes == now.details.bottom_minutes)
    })
    and after.tasks.all_changes(before.tasks, (_, old_task, new_task) => {
      now = new_task else return true
      last < now.revision <= newest or old_task == now
    })
    and after.lists.all_changes(before.lists, (_, old_list, new_list) => {
      now = new_list else return true
      last < now.revision <= newest
        or (old_list is some(was) and was.revision == now.revision and was.needs == now.needs)
    })
    and after.picks.all_changes(before.picks, (_, _, new_picks) => {
      now = new_picks else return true
      last < now.revision <= newest
    })
}
