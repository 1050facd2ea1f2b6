// The dive days, which leaders list and the whole team can see.
import calls { Seen }
import fields
import time { Date }
import server/backend { Staff, User }
import ../share/booking { Booking, Slot }
import ./access
import ./account
import ./bookings
import ./dives { Dive }
import ./pairs { Pair }
import ./sites { Site }
import ./state { DayRow, LogRow, State }

// A day is `held` for a pair whose dive is no longer agreed.
pub type Status = free | booked | held | made

// `names` has those of its two scientists, unless it's free.
pub data Day { slot: Slot, site_name: Text, status: Status, names: List<Text> }

pub Day is fields.Fields

// An agreed dive that has no day.
pub data WaitingDive { site: Site, dive: Dive }

pub WaitingDive is fields.Fields

// Gives the earliest first.
export query schedule(_user: User, db: State) -> List<Day> {
  claim succeeds and every day in result { is_as_saved(db, day) }
  claim every date: Date {
    if db.days.row(date) is not none or db.log.row(date) is not none {
      succeeds and any day in result { day.slot.date == date }
    }
  }

  claim succeeds and every i in 1..result.size { result[i - 1].slot.date <= result[i].slot.date }

  made = db.log.all().to_list().map(((date, row)) => made_day(db, date, row))
  to_make = db.days.all().to_list().map(((date, row)) => day_of(db, date, row))
  (made + to_make).sorted_by(day => day.slot.date)
}

fn made_day(db: State, date: Date, row: LogRow) -> Day {
  Day {
    slot: Slot { date, site_id: row.site_id, booking: row.booking },
    site_name: row.site_name,
    status: :made,
    names: names_in(db, row.booking),
  }
}

fn day_of(db: State, date: Date, row: DayRow) -> Day {
  site = db.sites.get(row.site_id) else panic("a site's days are removed with it")
  Day {
    slot: Slot { date, site_id: row.site_id, booking: row.booking },
    site_name: site.details.name,
    status: if row.booking is none {
      :free
    } else if bookings.is_agreed(db, row) {
      :booked
    } else {
      :held
    },
    names: if row.booking is some(booking) { names_in(db, booking) } else { [] },
  }
}

fn names_in(db: State, booking: Booking) -> List<Text> {
  [account.name_of(db, booking.first_id), account.name_of(db, booking.second_id)]
}

// Gives them in the board's order.
export query waiting(_user: User, db: State) -> List<WaitingDive> {
  var found = List<WaitingDive>()
  for site in sites.all(db) {
    for dive in dives.at_site(db, site).dives {
      if dive.date is none { found.push(WaitingDive { site, dive }) }
    }
  }

  found
}

export mutation add(_: Staff, edit db: State, date: Date, site_id: Text) {
  _ = access.site(db, site_id)
  if db.days.has(date) or db.log.has(date) {
    fail calls.invalid("There's already a dive day on that date.", field: "date")
  }

  db.days.insert(date, DayRow { site_id })
}

export mutation remove(_: Staff, edit db: State, seen: Seen<Slot>) {
  // No booking is lost with it.
  claim if succeeds {
    (old db).days.row(seen.value.date) is some(day) and day.booking is none
  }

  if access.day_as_seen(db, seen).booking is not none {
    fail calls.invalid("Only a free day can be removed.")
  }

  db.days.remove(seen.value.date)
}

// It has the saved site, pair and plan, and is booked exactly while both accept that plan.
spec fn is_as_saved(db: State, day: Day) -> Bool {
  Slot { date, site_id, booking } = day.slot
  if day.status == :made {
    return db.log.row(date) is some(entry) and entry.site_id == site_id and booking == entry.booking
  }

  row = DayRow { site_id, booking }
  db.days.row(date) == row
    and (day.status == :free) == (booking is none)
    and (day.status == :booked) == bookings.is_as_accepted(db, row)
}
