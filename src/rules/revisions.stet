// What guards the revisions, by which an acceptance lapses once its plan has changed.
part of state

fn rules_for_revisions(before: State, after: State, edit tx: saved_state.Tx) {
  kept_revisions = tx.keeps_rule(
    "a change to what a plan is made from gets a new revision",
    are_revised(before, after),
  )
  proved require kept_revisions
}

fn are_revised(before: State, after: State) -> Bool {
  (last, newest) = (before.last_revision, after.last_revision)
  last <= newest
    and after.sites.all_changes(before.sites, (_, old_site, new_site) => {
      now = new_site else return true
      last < now.revision <= newest
        or (old_site is some(was)
          and was.revision == now.revision
          and was.details.bottom_minutes == now.details.bottom_minutes)
    })
    and after.tasks.all_changes(before.tasks, (_, old_task, new_task) => {
      now = new_task else return true
      last < now.revision <= newest or old_task == now
    })
    and after.lists.all_changes(before.lists, (_, old_list, new_list) => {
      now = new_list else return true
      last < now.revision <= newest
        or (old_list is some(was) and was.revision == now.revision and was.needs == now.needs)
    })
    and after.picks.all_changes(before.picks, (_, old_picks, new_picks) => {
      now = new_picks else return true
      last < now.revision <= newest
        or (old_picks?.revision == now.revision and now.task_ids is none)
    })
}

fn invariants_for_revisions(before: State, after: State, edit checks: saved_state.Checks) {
  State { last_revision: last, sites, tasks, lists, picks, acceptances, .. } = after

  // Otherwise a later change could be given a revision that isn't later than theirs.
  none_is_early = before.last_revision <= last
    and acceptances.all_new_values(before.acceptances, row => row.revision, it => it <= last)
    and sites.all_new_values(before.sites, row => row.revision, it => it <= last)
    and tasks.all_new_values(before.tasks, row => row.revision, it => it <= last)
    and picks.all_new_values(before.picks, row => row.revision, it => it <= last)
    and lists.all_new_values(before.lists, row => row.revision, it => it <= last)

  checks.guard_rule("no row has a revision that's still to come", none_is_early)
  proved require if checks.have_passed() { none_is_early }  // It's a step toward `is_valid`.
}
