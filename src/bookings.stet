// Which dive is on which day. Leaders decide that, and a day then follows what its pair does.
import calls { Seen }
import time { Date }
import server/backend { Staff }
import ../share/booking { Booking, Slot }
import ./access
import ./agreement
import ./pairs { Pair }
import ./state { DayNews, DayRow, State }

// The day is booked, and not free or only held.
pub fn is_agreed(db: State, day: DayRow) -> Bool {
  claim result == is_as_accepted(db, day)

  pair = day.pair() else return false
  access.agreed_plan(db, pair) is some(plan) and day.booking?.plan == plan
}

// The date that's booked or held for a pair.
pub fn date_of(db: State, pair: Pair) -> Date? {
  (date, day) = try db.day_for(pair.site_id, pair.first_id)
  if day.pair() == pair or day.pair() == pair.reversed() { date } else { none }
}

// The date that's held for someone at a site, whoever it's with.
pub fn held_date(db: State, site_id: Str, scientist_id: Str) -> Date? {
  claim every date: Date {
    (result == date)
      == (db.days.row(date) is some(day)
        and day.is_for(site_id, scientist_id)
        and not is_as_accepted(db, day))
  }

  (date, day) = try db.day_for(site_id, scientist_id)
  if is_agreed(db, day) { none } else { date }
}

// ## What a leader does

export mutation book(
  _: Staff,
  edit db: State,
  date: Date,
  site_id: Text,
  first_id: Text,
  second_id: Text,
) {
  // It's refused unless the day is free and at that site, and the dive is agreed and has no day.
  spec dive = Pair { site_id, first_id, second_id }
  claim succeeds
    == (is_free_at(old db, date, site_id)
      and agreement.both_have_accepted(old db, dive)
      and date_of(old db, dive) is none)
  claim if succeeds {
    db.days.row(date)?.pair() == dive and db.days.differs_only_at((old db).days, date)
  }

  claim leaves_plans_alone(old db, db)

  pair = Pair { site_id, first_id, second_id }
  check_is_free(db, date, site_id)
  plan =
    access.agreed_plan(db, pair) else fail calls.invalid("That dive isn't agreed at the moment.")
  if date_of(db, pair) is not none { fail calls.invalid("That dive already has a day.") }
  booking = Booking { first_id, second_id, plan }
  db.days.put(date, DayRow { site_id, booking })
  tell_both(edit db, site_id, booking, :booked(date))
}

// A held day's booking moves too, with the plan that it shows.
export mutation move(_: Staff, edit db: State, seen: Seen<Slot>, to: Date) {
  // The day that it goes to was free and at its site, and the one that it leaves is then free.
  claim if succeeds {
    is_free_at(old db, to, seen.value.site_id)
      and db.days.row(to) == (old db).days.row(seen.value.date)
      and db.days.row(seen.value.date) == DayRow { site_id: seen.value.site_id }
  }

  claim leaves_plans_alone(old db, db)

  booking = access.booking_as_seen(db, seen)
  Slot { date, site_id, .. } = seen.value
  check_is_free(db, to, site_id)
  db.days.put(date, DayRow { site_id })
  db.days.put(to, DayRow { site_id, booking })
  tell_both(edit db, site_id, booking, :moved(date, to))
}

export mutation free(_: Staff, edit db: State, seen: Seen<Slot>) {
  claim if succeeds {
    db.days.row(seen.value.date) == DayRow { site_id: seen.value.site_id }
  }

  claim leaves_plans_alone(old db, db)

  booking = access.booking_as_seen(db, seen)
  release(edit db, seen.value.site_id, booking.first_id)
}

fn check_is_free(db: State, date: Date, site_id: Str) {
  day = access.day(db, date)
  if day.site_id != site_id { fail calls.invalid("That day is at another site.") }
  if day.booking is not none { fail calls.invalid("That day isn't free.") }
}

// ## What follows from a scientist's change

// If a dive is agreed, the day that was held for it is booked again with the new plan, and one that
// either had with someone else is free.
pub fn follow_agreement(edit db: State, dive: Pair) {
  proved require dive.first_id != dive.second_id

  claim every date: Date {
    db.days.row(date)
      == if (old db).days.row(date) is some(day) and agreement.both_have_accepted(old db, dive) {
        once_agreed(old db, day, dive)
      } else {
        (old db).days.row(date)
      }
  }

  claim every date: Date {
    identical(db.days.row(date), (old db).days.row(date))
      or (db.days.row(date) is some(day) and (day.booking is none or is_as_accepted(db, day)))
  }

  if not agreement.is_agreed(db, dive) { return }
  follow_for(edit db, dive)
  follow_for(edit db, dive.reversed())
}

// A booking's plan is from its first scientist's side, so it's renewed on their turn.
fn follow_for(edit db: State, own: Pair) {
  (date, day) = db.day_for(own.site_id, own.first_id) else return
  if day.pair() == own {
    plan = access.agreed_plan(db, own) else panic("they've agreed")
    booking = Booking { first_id: own.first_id, second_id: own.second_id, plan }
    db.days.put(date, DayRow { site_id: own.site_id, booking })
  } else if day.pair() != own.reversed() {
    release(edit db, own.site_id, own.first_id)
  }
}

// Frees the day that's booked or held for someone at a site, if there is one.
pub fn release(edit db: State, site_id: Str, scientist_id: Str) {
  claim every date: Date {
    if (old db).days.row(date) is some(day) and day.is_for(site_id, scientist_id) {
      db.days.row(date) == DayRow { site_id }
    } else {
      identical(db.days.row(date), (old db).days.row(date))
    }
  }

  (date, day) = db.day_for(site_id, scientist_id) else return
  booking = day.booking else panic("it was found by its booking")
  db.days.put(date, DayRow { site_id })
  tell_both(edit db, site_id, booking, :freed(date))
}

// This replaces earlier news, so that nobody is left with a date that's no longer theirs.
fn tell_both(edit db: State, site_id: Str, booking: Booking, news: DayNews) {
  db.day_news.put((site_id, booking.first_id, booking.second_id), news)
  db.day_news.put((site_id, booking.second_id, booking.first_id), news)
}

// ## What the claims above mean

// Both have accepted their plan as it stands, and it's the one that the day shows.
pub spec fn is_as_accepted(db: State, day: DayRow) -> Bool {
  booking = day.booking else return false
  pair = Pair { site_id: day.site_id, first_id: booking.first_id, second_id: booking.second_id }
  agreement.both_have_accepted(db, pair)
    and db.acceptances.row((day.site_id, booking.first_id))?.plan == booking.plan
}

spec fn is_free_at(db: State, date: Date, site_id: Text) -> Bool {
  db.days.row(date) == DayRow { site_id } and db.log.row(date) is none
}

spec fn leaves_plans_alone(before: State, after: State) -> Bool {
  identical(after.acceptances, before.acceptances)
    and identical(after.picks, before.picks)
    and identical(after.lists, before.lists)
    and identical(after.tasks, before.tasks)
    and identical(after.sites, before.sites)
}

// What becomes of a day when a dive is agreed.
pub spec fn once_agreed(db: State, day: DayRow, dive: Pair) -> DayRow {
  booking = day.booking else return day
  (has_first, has_second) =
    (day.is_for(dive.site_id, dive.first_id), day.is_for(dive.site_id, dive.second_id))
  if not has_first and not has_second { return day }
  if not has_first or not has_second { return DayRow { site_id: day.site_id } }
  accepted = db.acceptances.row((day.site_id, booking.first_id)) else return day
  DayRow { site_id: day.site_id, booking: Booking { ..booking, plan: accepted.plan } }
}
