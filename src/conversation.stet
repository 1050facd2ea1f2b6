// What two scientists have said and done about their plan. Only they can read it.
import calls
import server/backend { Tx, User }
import server/private_rows { Private }
import ./access
import ./account
import ./dives { Scientist }
import ./pairs { Pair }
import ./state { Deed, DeedRow, EntryRow, LineKey, State, most_deeds, most_messages }

pub type Event = state.Event
pub type Message = state.Message

pub data Entry { is_mine: Bool, at: Moment, event: Event }

// `number` counts its author's messages in the conversation, from 1.
pub data Unanswered { number: Int, message: Text }

// Gives every line that's kept, oldest first.
export query with_partner(user: User, db: State, site_id: Text, partner_id: Text) -> List<Entry> {
  claim before access.latest_entries(_, read_for, _) { read_for.first_id == user.id }

  pair = access.pair(db, user.id, site_id, partner_id)
  access.latest_entries(db, pair, db.messages.count_under(pair.key()) + most_deeds)
    .reversed()
    .map(row => Entry { is_mine: row.author_id == user.id, at: row.at, event: row.event })
}

// Those with whom the caller has a conversation at a site that has a message and can be opened.
export query partners_at(user: User, db: State, site_id: Text) -> List<Scientist> {
  claim succeeds and every id: Text {
    (any partner in result { partner.id == id })
      == (pairs.have_both_chosen(db, Pair { site_id, first_id: user.id, second_id: id })
        and id != user.id
        and has_message(db, Pair { site_id, first_id: user.id, second_id: id }))
  }

  talking = access.open_pairs(db, user.id, site_id).filter(own => has_message(db, own))
  ids = account.by_name(db, talking.map(own => own.second_id))
  prove every id: Text {
    ids.has(id) == talking.has(Pair { site_id, first_id: user.id, second_id: id })
  }

  ids.map(id => dives.scientist(db, id))
}

fn has_message(db: State, pair: Pair) -> Bool {
  db.messages_by(pair.key(), pair.first_id) > 0 or db.messages_by(pair.key(), pair.second_id) > 0
}

export mutation send(
  edit db: State,
  edit tx: Tx,
  site_id: Text,
  partner_id: Text,
  message: Message,
) {
  // Nothing that their partner has written or done can use up their room.
  spec own = Pair { site_id, first_id: old tx.user_id, second_id: partner_id }
  claim succeeds
    == (access.may_plan(old db, own) and (old db).messages_by(own.key(), own.first_id) < 200)

  // It's saved as it was written, in the table from which rules/conversations.stet lets nothing go.
  spec sent = EntryRow { author_id: own.first_id, at: old tx.now, event: :said(message) }
  claim if succeeds {
    any key: LineKey {
      (key.0, key.1, key.2) == own.key()
        and (old db).messages.row(key) is none
        and db.messages.row(key) == Private(access.owner(own), sent)
    }
  }

  pair = access.pair(db, tx.user_id, site_id, partner_id)
  if db.messages_by(pair.key(), tx.user_id) >= most_messages {
    fail calls.invalid(
      "You've written {most_messages} messages in this conversation, which is the most that one person can.",
      field: "message",
    )
  }

  row = EntryRow { author_id: tx.user_id, at: tx.now, event: :said(message) }
  db.messages.insert(new_key(edit tx, pair), Private(access.owner(pair), row))
}

// Adds something that the first of the pair has done. If the conversation has its fill of deeds,
// the oldest makes way, so that nobody is refused.
pub fn record(edit db: State, edit tx: Tx, pair: Pair, deed: Deed) {
  proved require pair.first_id == tx.user_id  // Nobody writes a line in their partner's name.

  // It rewrites no line, and touches no other conversation.
  claim every key: LineKey {
    identical(db.deeds.row(key), (old db).deeds.row(key))
      or ((key.0, key.1, key.2) == pair.key()
        and (db.deeds.row(key) is none or (old db).deeds.row(key) is none))
  }

  row = DeedRow { author_id: pair.first_id, at: tx.now, deed }
  db.deeds.insert(new_key(edit tx, pair), Private(access.owner(pair), row))
  if db.deeds.count_under(pair.key()) > most_deeds {
    _ = db.deeds.remove_range(:under(pair.key()), limit: 1)
  }
}

fn new_key(edit tx: Tx, pair: Pair) -> LineKey {
  (site_id, low_id, high_id) = pair.key()
  (site_id, low_id, high_id, tx.new_id())
}

// The partner has withdrawn, and all that's happened since is that they've written messages.
pub fn has_partner_withdrawn(db: State, pair: Pair) -> Bool {
  for row in access.latest_entries(db, pair, most_messages + 1) {
    if row.author_id != pair.second_id { return false }
    if row.event is not :said(_) { return row.event == :withdrew }
  }

  false
}

// The partner's latest message, until the first of the pair replies or dismisses it. Nothing that
// happens to their plan makes any difference.
pub fn unanswered(db: State, pair: Pair) -> Unanswered? {
  number = db.messages_by(pair.key(), pair.second_id)
  if number <= (db.dismissals.get((pair.site_id, pair.first_id, pair.second_id)) else 0) {
    return none
  }

  (author_id, message) = try access.latest_message(db, pair)
  if author_id == pair.second_id { Unanswered { number, message } } else { none }
}

// The message is named by its number, so that an old screen can't dismiss one that has come since.
export mutation dismiss(edit db: State, edit tx: Tx, site_id: Text, partner_id: Text, number: Int) {
  pair = access.pair(db, tx.user_id, site_id, partner_id)
  if number == db.messages_by(pair.key(), partner_id) {
    db.dismissals.put((site_id, tx.user_id, partner_id), number)
  }
}
