// What guards the log of the dives that were made.
part of state

fn rules_for_log(before: State, after: State, edit tx: saved_state.Tx) {
  only_notes_change = after.log.all_changes(before.log, (_, old_entry, new_entry) => {
    was = old_entry else return true
    new_entry is some(now) and now == LogRow { ..was, note: now.note }
  })

  kept_entries =
    tx.keeps_rule("a logged dive stays as it is, apart from its note", only_notes_change)
  proved require kept_entries

  only_booked_dives = after.log.all_changes(before.log, (date, old_entry, new_entry) => {
    entry = new_entry else return true
    is_leader(tx)
      and (old_entry is not none
        or before.days.get(date) == DayRow { site_id: entry.site_id, booking: entry.booking })
  })

  kept_log =
    tx.keeps_rule("only a leader writes in the log, and only what a day had", only_booked_dives)
  proved require kept_log
}

fn invariants_for_log(before: State, after: State, edit checks: saved_state.Checks) {
  State { days, log, .. } = after
  one_each = days.all_changes(before.days, (date, _, day) => day is none or not log.has(date))
    and log.all_changes(before.log, (date, _, entry) => entry is none or not days.has(date))
  checks.guard_rule("a date that's in the log has no other day", one_each)
}
