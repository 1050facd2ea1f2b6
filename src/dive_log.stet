// The dives that were made, which leaders record and the whole team can read.
import calls { Edit, Seen }
import fields
import time { Date }
import server/backend { Staff, User }
import ../share/booking { Slot }
import ../share/plan { Plan }
import ./access
import ./account
import ./answers
import ./dives { Scientist }
import ./done_tasks
import ./pairs { Pair }
import ./state { LogRow, State }

pub type Note = state.Note

pub data LogEntry {
  key date: Date,
  site_name: Text,
  depth: Int,
  first: Scientist,
  second: Scientist,
  plan: Plan,
  done_ids: List<Text>,
  note: Note,
}

// Gives the latest first.
export query entries(_user: User, db: State) -> List<LogEntry> {
  db.log.all().to_list().map(((date, row)) => entry_of(db, date, row)).reversed()
}

fn entry_of(db: State, date: Date, row: LogRow) -> LogEntry {
  LogEntry {
    date,
    site_name: row.site_name,
    depth: row.depth,
    first: dives.scientist(db, row.booking.first_id),
    second: dives.scientist(db, row.booking.second_id),
    plan: row.booking.plan,
    done_ids: row.done_ids,
    note: row.note,
  }
}

pub data Tally { key id: Text, name: Text, dives: Int }

pub Tally is fields.Fields

// Gives everyone who has made a dive or has chosen a site, in order of name. Other accounts are
// only shown to leaders.
export query tallies(_user: User, db: State) -> List<Tally> {
  var counts = Map<Text, Int>()
  for (_, id) in db.lists.all().keys() { counts[id] = 0 }
  for row in db.log.all().values() {
    counts.get_or_insert(row.booking.first_id, 0) += 1
    counts.get_or_insert(row.booking.second_id, 0) += 1
  }

  account.by_name(db, counts.keys()).map(id => Tally {
    id,
    name: account.name_of(db, id),
    dives: counts.get(id) else panic("it's one of the keys"),
  })
}

// A held day counts too, since people change their lists as soon as they surface.
export mutation record(
  _: Staff,
  edit db: State,
  seen: Seen<Slot>,
  done_ids: List<Text>,
  note: Note,
) {
  booking = access.booking_as_seen(db, seen)
  Slot { date, site_id, .. } = seen.value
  planned_ids = booking.plan.task_ids()
  if not done_ids.all(id => planned_ids.has(id)) {
    fail calls.invalid("Only a task that's in the plan can be ticked.")
  }

  site = access.site(db, site_id).details
  in_order = planned_ids.filter(id => done_ids.has(id))
  db.days.remove(date)
  db.log.insert(date, LogRow {
    site_id,
    site_name: site.name,
    depth: site.depth,
    booking,
    done_ids: in_order,
    note,
  })

  pair = Pair { site_id, first_id: booking.first_id, second_id: booking.second_id }
  answers.use_up(edit db, pair)
  done_tasks.offer(edit db, pair, date, in_order)
  done_tasks.offer(edit db, pair.reversed(), date, in_order)
}

export mutation correct_note(_: Staff, edit db: State, date: Date, change: Edit<Note>) -> Note {
  row = access.log_entry(db, date)
  note = change.over(row.note)
  db.log.put(date, LogRow { ..row, note })
  note
}
