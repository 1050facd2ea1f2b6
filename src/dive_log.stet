// The dives that were made, which leaders record and the whole team can read.
import calls { Edit, Seen }
import fields
import time { Date }
import server/backend { Staff, User }
import ../share/booking { Slot }
import ../share/plan { Plan }
import ./access
import ./account
import ./answers
import ./dives { Scientist }
import ./done_tasks
import ./pairs { Pair }
import ./state { LogRow, State }

pub type Note = state.Note

pub data LogEntry {
  key date: Date,
  site_name: Text,
  depth: Int,
  first: Scientist,
  second: Scientist,
  plan: Plan,
  done_ids: List<Text>,
  note: Note,
}

// Gives the latest first.
export query entries(_user: User, db: State) -> List<LogEntry> {
  // It has every logged dive as it was saved, and nothing else.
  claim succeeds and every entry in result { is_as_saved(db, entry) }
  claim every date: Date {
    if db.log.row(date) is not none {
      succeeds and any entry in result { entry.date == date }
    }
  }

  db.log.all().to_list().map(((date, row)) => entry_of(db, date, row)).reversed()
}

fn entry_of(db: State, date: Date, row: LogRow) -> LogEntry {
  LogEntry {
    date,
    site_name: row.site_name,
    depth: row.depth,
    first: dives.scientist(db, row.booking.first_id),
    second: dives.scientist(db, row.booking.second_id),
    plan: row.booking.plan,
    done_ids: row.done_ids,
    note: row.note,
  }
}

pub data Tally { key id: Text, name: Text, dives: Int }

pub Tally is fields.Fields

// Gives everyone who has made a dive or has chosen a site, in order of name. Other accounts are
// only shown to leaders.
export query tallies(_user: User, db: State) -> List<Tally> {
  var counts = Map<Text, Int>()
  for (_, id) in db.lists.all().keys() { counts[id] = 0 }
  for row in db.log.all().values() {
    counts.get_or_insert(row.booking.first_id, 0) += 1
    counts.get_or_insert(row.booking.second_id, 0) += 1
  }

  account.by_name(db, counts.keys()).map(id => Tally {
    id,
    name: account.name_of(db, id),
    dives: counts.get(id) else panic("it's one of the keys"),
  })
}

// A held day counts too, since people change their lists as soon as they surface.
export mutation record(
  _: Staff,
  edit db: State,
  seen: Seen<Slot>,
  done_ids: List<Text>,
  note: Note,
) {
  // The entry has the pair and the plan that the leader saw, with their ticks and their note.
  claim if succeeds {
    db.log.row(seen.value.date) is some(entry)
      and seen.value.booking == entry.booking
      and entry.note == note
      and (every id: Text { entry.done_ids.has(id) == done_ids.has(id) })
      and db.sites.row(seen.value.site_id) is some(at)
      and (entry.site_name, entry.depth) == (at.details.name, at.details.depth)
  }

  // Neither is left with an acceptance of a plan with the other, so the dive is off the board.
  claim if succeeds and seen.value.booking is some(made) {
    db.acceptances.row((seen.value.site_id, made.first_id))?.partner_id != made.second_id
      and db.acceptances.row((seen.value.site_id, made.second_id))?.partner_id != made.first_id
  }

  claim identical(db.lists, (old db).lists) and identical(db.picks, (old db).picks)
  claim identical(db.messages, (old db).messages) and identical(db.deeds, (old db).deeds)

  booking = access.booking_as_seen(db, seen)
  Slot { date, site_id, .. } = seen.value
  planned_ids = booking.plan.task_ids()
  if not done_ids.all(id => planned_ids.has(id)) {
    fail calls.invalid("Only a task that's in the plan can be ticked.")
  }

  site = access.site(db, site_id).details
  in_order = planned_ids.filter(id => done_ids.has(id))
  db.days.remove(date)
  db.log.insert(date, LogRow {
    site_id,
    site_name: site.name,
    depth: site.depth,
    booking,
    done_ids: in_order,
    note,
  })

  pair = Pair { site_id, first_id: booking.first_id, second_id: booking.second_id }
  answers.use_up(edit db, pair)
  done_tasks.offer(edit db, pair, date, in_order)
  done_tasks.offer(edit db, pair.reversed(), date, in_order)
}

export mutation correct_note(_: Staff, edit db: State, date: Date, change: Edit<Note>) -> Note {
  row = access.log_entry(db, date)
  note = change.over(row.note)
  db.log.put(date, LogRow { ..row, note })
  note
}

spec fn is_as_saved(db: State, entry: LogEntry) -> Bool {
  row = db.log.row(entry.date) else return false
  (entry.site_name, entry.depth) == (row.site_name, row.depth)
    and (entry.first.id, entry.second.id) == (row.booking.first_id, row.booking.second_id)
    and entry.plan == row.booking.plan
    and entry.done_ids == row.done_ids
    and entry.note == row.note
}
