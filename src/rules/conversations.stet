// What guards a pair's messages, and the deeds that record their edits and answers.
part of state

fn rules_for_conversations(before: State, after: State, edit tx: saved_state.Tx) {
  only_own_messages = after.messages.all_changes(before.messages, (key, old_row, row) => {
    if row is none { return not after.sites.has(key.0) }
    old_row is none and (tx.user_id == key.1 or tx.user_id == key.2)
  })

  kept_messages = tx.keeps_rule(
    "only a pair adds to their conversation, and nobody rewrites or removes a message",
    only_own_messages,
  )
  proved require kept_messages

  only_own_deeds = after.deeds.all_changes(before.deeds, (key, old_row, row) => {
    is_own = tx.user_id == key.1 or tx.user_id == key.2
    if row is none { is_own or not after.sites.has(key.0) } else { is_own and old_row is none }
  })

  kept_deeds = tx.keeps_rule(
    "only a pair changes their conversation, and nobody rewrites a deed",
    only_own_deeds,
  )
  proved require kept_deeds

  only_oldest_go = after.deeds.all_changes(before.deeds, (key, _, row) => {
    row is not none
      or not after.sites.has(key.0)
      or after.deeds.all().under((key.0, key.1, key.2)).after(key).count() >= most_deeds
  })

  tx.guard_rule("a conversation keeps its latest deeds", only_oldest_go)
  tx.guard_rule(
    "a conversation doesn't grow past its limits",
    none_overgrows(before, after, tx.user_id),
  )
}

// A new row among the messages has to be one of the caller's 200. Someone whom an earlier release
// let write more keeps them.
fn none_overgrows(before: State, after: State, user_id: Str) -> Bool {
  after.messages.all_changes(before.messages, (key, _, row) => {
    pair_key = (key.0, key.1, key.2)
    row is none
      or before.messages_by(pair_key, user_id)
        < after.messages_by(pair_key, user_id)
        <= most_messages
  })
    and after.deeds.all_changes(before.deeds, (key, _, _) => {
      after.deeds.count_under((key.0, key.1, key.2)) <= most_deeds
    })
}
