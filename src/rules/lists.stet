// What guards the scientists' lists.
part of state

fn rules_for_lists(before: State, after: State, edit tx: saved_state.Tx) {
  only_own_lists = after.lists.all_changes(before.lists, (key, _, list) => {
    key.1 == tx.user_id or (is_leader(tx) and list is none)
  })

  kept_lists =
    tx.keeps_rule("only its owner changes a list, though a leader may remove it", only_own_lists)
  proved require kept_lists

  none_forgotten = after.once_listed.all_changes(before.once_listed, (key, old_ids, ids) => {
    not after.sites.has(key.0) or (old_ids else []).all(id => ids?.has(id) == true)
  })

  tx.guard_rule(
    "a task that has been on a list is remembered",
    none_forgotten and remembers_tasks_taken_off(before, after),
  )
}

fn remembers_tasks_taken_off(before: State, after: State) -> Bool {
  after.lists.all_changes(before.lists, (key, old_list, list) => {
    was = old_list else return true
    remembered = after.once_listed.get(key) else []
    not after.sites.has(key.0)
      or was.needs.all((id, _) => list?.needs.has(id) == true or remembered.has(id))
  })
}

fn invariants_for_lists(before: State, after: State, edit checks: saved_state.Checks) {
  lists_are_known = after.lists.all_changes(before.lists, (key, _, list) => {
    saved = list else return true
    after.sites.has(key.0) and saved.needs.all((task_id, _) => after.tasks.has(task_id))
  })

  checks.guard_rule("a list's site and tasks exist", lists_are_known)
  proved require if checks.have_passed() { lists_are_known }  // It's a step toward `is_valid`.

  wanted_tasks_stay = after.tasks.all_changes(before.tasks, (id, _, _) => {
    after.tasks.has(id) or not is_wanted(after, id)
  })

  checks.guard_rule("a task isn't removed while someone wants it", wanted_tasks_stay)
}

fn is_wanted(db: State, task_id: Str) -> Bool {
  claim result or every key: (Text, Text) { db.lists.row(key)?.needs.has(task_id) != true }

  db.lists.all().values().any(list => list.needs.has(task_id))
}
