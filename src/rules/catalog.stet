// What guards the sites and the standard tasks.
part of state

fn rules_for_catalog(before: State, after: State, edit tx: saved_state.Tx) {
  same_catalog = after.sites.all_changes(before.sites, (_, _, _) => false)
    and after.tasks.all_changes(before.tasks, (_, _, _) => false)
  kept_catalog =
    tx.keeps_rule("only a leader changes the sites and tasks", is_leader(tx) or same_catalog)
  proved require kept_catalog
}

fn invariants_for_catalog(before: State, after: State, edit checks: saved_state.Checks) {
  nothing_left = after.sites.all_changes(before.sites, (id, _, _) => {
    after.sites.has(id)
      or (after.lists.count_under(id) == 0
        and after.once_listed.count_under(id) == 0
        and after.picks.count_under(id) == 0
        and after.acceptances.count_under(id) == 0
        and after.messages.count_under(id) == 0
        and after.deeds.count_under(id) == 0
        and after.dismissals.count_under(id) == 0
        and after.day_news.count_under(id) == 0
        and after.offers.count_under(id) == 0
        and not after.days.all().values().any(day => day.site_id == id))
  })

  checks.guard_rule(
    "a site's lists, plans, conversations and days are removed with it",
    nothing_left,
  )
}
