// What guards people's names.
part of state

fn rules_for_names(before: State, after: State, edit tx: saved_state.Tx) {
  only_own_name =
    after.names.all_changes(before.names, (member_id, _, _) => member_id == tx.user_id)
  tx.guard_rule("only a leader can set someone else's name", only_own_name or is_leader(tx))

  // This isn't an invariant, since earlier releases let accounts share a name.
  only_free_names = after.names.all_changes(before.names, (member_id, old_name, new_name) => {
    name = new_name else return true
    (old_name is some(was) and reads_the_same(was, name))
      or not after.is_anothers_name(name, member_id)
  })

  kept_names = tx.keeps_rule("nobody takes a name that another account has", only_free_names)
  proved require kept_names
}
