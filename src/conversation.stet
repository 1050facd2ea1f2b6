// What two scientists have said and done about their plan. Only they can read it.
import server/backend { Tx, User }
import server/private_rows { Private }
import ./access
import ./pairs { Pair }
import ./state { EntryRow, State, most_entries }

pub type Event = state.Event
pub type Message = state.Message

pub data Entry { is_mine: Bool, at: Moment, event: Event }

// Gives the latest entries, oldest first.
export query with_partner(user: User, db: State, site_id: Text, partner_id: Text) -> List<Entry> {
  claim before access.latest_entries(_, read_for, _) { read_for.first_id == user.id }

  pair = access.pair(db, user.id, site_id, partner_id)
  access.latest_entries(db, pair, most_entries)
    .reversed()
    .map(row => Entry { is_mine: row.author_id == user.id, at: row.at, event: row.event })
}

export mutation send(
  edit db: State,
  edit tx: Tx,
  site_id: Text,
  partner_id: Text,
  message: Message,
) {
  pair = access.pair(db, tx.user_id, site_id, partner_id)
  record(edit db, edit tx, pair, :said(message))
}

// Adds something that the first of the pair has said or done. If the conversation is full, its
// oldest line makes way, so that it takes no more room and nobody is refused.
pub fn record(edit db: State, edit tx: Tx, pair: Pair, event: Event) {
  proved require pair.first_id == tx.user_id  // Nobody writes a line in their partner's name.

  // It rewrites no line, and touches no other conversation.
  claim every key: (Text, Text, Text, Text) {
    identical(db.entries.row(key), (old db).entries.row(key))
      or ((key.0, key.1, key.2) == pair.key()
        and (db.entries.row(key) is none or (old db).entries.row(key) is none))
  }

  (site_id, low_id, high_id) = pair.key()
  row = EntryRow { author_id: pair.first_id, at: tx.now, event }
  db.entries.insert((site_id, low_id, high_id, tx.new_id()), Private(access.owner(pair), row))
  if db.entries.count_under(pair.key()) > most_entries {
    _ = db.entries.remove_range(:under(pair.key()), limit: 1)
  }
}

// The partner has withdrawn, and all that's happened since is that they've written messages.
pub fn has_partner_withdrawn(db: State, pair: Pair) -> Bool {
  for row in access.latest_entries(db, pair, most_entries) {
    if row.author_id != pair.second_id { return false }
    if row.event is not :said(_) { return row.event == :withdrew }
  }

  false
}

// The partner's message, if it's the latest line.
pub fn unanswered(db: State, pair: Pair) -> Text? {
  latest = access.latest_entries(db, pair, 1)
  row = try latest.first()
  if row.author_id == pair.second_id and row.event is :said(message) { message } else { none }
}
