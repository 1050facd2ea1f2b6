// After a dive, each scientist chooses whether to take the tasks that were done off their list.
// That's the only thing that's called an offer.
import calls { Seen }
import time { Date }
import server/backend { Tx }
import ./access
import ./answers
import ./lists
import ./pairs { Pair }
import ./state { ListRow, OfferRow, State }
import ./unlogged

// It names the done tasks that are on their list now.
pub data Offer { site_id: Text, date: Date, task_names: List<Text>, is_whole_list: Bool }

// Makes the offer to the first of the pair, if their list has any of the tasks.
pub fn offer(edit db: State, own: Pair, date: Date, done_ids: List<Text>) {
  if still_wanted(db, own.site_id, own.first_id, done_ids).is_empty() { return }
  db.offers.put((own.site_id, own.first_id, date), OfferRow { partner_id: own.second_id, done_ids })
}

pub fn shown(db: State, user_id: Str, site_id: Str, date: Date, row: OfferRow) -> Offer {
  task_ids = still_wanted(db, site_id, user_id, row.done_ids)
  Offer {
    site_id,
    date,
    task_names: task_ids.map(id => db.tasks.get(id)?.details.name else panic("it's on a list")),
    is_whole_list: db.lists.get((site_id, user_id))?.needs.size == task_ids.size,
  }
}

fn still_wanted(db: State, site_id: Str, scientist_id: Str, done_ids: [Text]) -> List<Text> {
  list = db.lists.get((site_id, scientist_id)) else return []
  done_ids.filter(id => list.needs.has(id))
}

// Unlike saving a list, this is allowed if the essentials that remain are too long, since it can
// only shorten them.
export mutation take_off(edit db: State, edit tx: Tx, seen: Seen<Offer>, warned: List<Date> = []) {
  claim if succeeds { unlogged.loses_only(old db, db, warned) }

  // Their list loses the done tasks and nothing else, and only goes if that's all of it.
  spec own_key = (seen.value.site_id, old tx.user_id)
  claim if succeeds {
    (old db).offers.row((own_key.0, own_key.1, seen.value.date)) is some(offered)
      and every task_id: Text {
        db.lists.row(own_key)?.needs.get(task_id)
          == if offered.done_ids.has(task_id) {
            none
          } else {
            (old db).lists.row(own_key)?.needs.get(task_id)
          }
      }
  }

  Offer { site_id, date, .. } = seen.value
  row = db.offers.get((site_id, tx.user_id, date))
    else fail calls.not_found("There's nothing left to take off for that dive.")
  seen.check_unchanged(shown(db, tx.user_id, site_id, date, row))

  list = access.own_list(db, tx.user_id, site_id) else panic("an offer goes with its list")
  var needs = copy list.needs
  needs.retain((task_id, _) => not row.done_ids.has(task_id))
  if needs.is_empty() {
    unlogged.check_warned(db, tx.user_id, :leaving(site_id), warned)
    answers.withdraw_any(edit db, edit tx, site_id)
    return lists.remove(edit db, site_id, tx.user_id)
  }

  revision = db.next_revision()
  lists.put(edit db, site_id, tx.user_id, ListRow { goal: list.goal, needs, revision })
}

export mutation keep(edit db: State, edit tx: Tx, site_id: Text, date: Date) {
  db.offers.remove((site_id, tx.user_id, date))
}

// An offer goes once there's nothing left for it to take off. So it doesn't come back if they
// choose those tasks again.
pub fn drop_spent_offers(edit db: State, site_id: Str, scientist_id: Str) {
  claim every key: (Text, Text, Date) {
    (key.0, key.1) == (site_id, scientist_id)
      or identical(db.offers.row(key), (old db).offers.row(key))
  }

  for (date, row) in access.own_offers(db, scientist_id, site_id) {
    if still_wanted(db, site_id, scientist_id, row.done_ids).is_empty() {
      db.offers.remove((site_id, scientist_id, date))
    }
  }
}
