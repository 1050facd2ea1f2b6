// Which dive is on which day. Leaders decide that, and a day then follows what its pair does.
import calls { Seen }
import time { Date }
import server/backend { Staff }
import ../share/booking { Booking, Slot }
import ./access
import ./agreement
import ./pairs { Pair }
import ./state { DayNews, DayRow, State }

// The day is booked, and not free or only held.
pub fn is_agreed(db: State, day: DayRow) -> Bool {
  pair = day.pair() else return false
  access.agreed_plan(db, pair) is some(plan) and day.booking?.plan == plan
}

// The date that's booked or held for a pair.
pub fn date_of(db: State, pair: Pair) -> Date? {
  (date, day) = try db.day_for(pair.site_id, pair.first_id)
  if day.pair() == pair or day.pair() == pair.reversed() { date } else { none }
}

// ## What a leader does

export mutation book(
  _: Staff,
  edit db: State,
  date: Date,
  site_id: Text,
  first_id: Text,
  second_id: Text,
) {
  pair = Pair { site_id, first_id, second_id }
  check_is_free(db, date, site_id)
  plan =
    access.agreed_plan(db, pair) else fail calls.invalid("That dive isn't agreed at the moment.")
  if date_of(db, pair) is not none { fail calls.invalid("That dive already has a day.") }
  booking = Booking { first_id, second_id, plan }
  db.days.put(date, DayRow { site_id, booking })
  tell_both(edit db, site_id, booking, :booked(date))
}

// A held day's booking moves too, with the plan that it shows.
export mutation move(_: Staff, edit db: State, seen: Seen<Slot>, to: Date) {
  booking = access.booking_as_seen(db, seen)
  Slot { date, site_id, .. } = seen.value
  check_is_free(db, to, site_id)
  db.days.put(date, DayRow { site_id })
  db.days.put(to, DayRow { site_id, booking })
  tell_both(edit db, site_id, booking, :moved(date, to))
}

export mutation free(_: Staff, edit db: State, seen: Seen<Slot>) {
  booking = access.booking_as_seen(db, seen)
  release(edit db, seen.value.site_id, booking.first_id)
}

fn check_is_free(db: State, date: Date, site_id: Str) {
  day = access.day(db, date)
  if day.site_id != site_id { fail calls.invalid("That day is at another site.") }
  if day.booking is not none { fail calls.invalid("That day isn't free.") }
}

// ## What follows from a scientist's change

// If a dive is agreed, the day that was held for it is booked again with the new plan, and one that
// either had with someone else is free.
pub fn follow_agreement(edit db: State, dive: Pair) {
  if not agreement.is_agreed(db, dive) { return }
  follow_for(edit db, dive)
  follow_for(edit db, dive.reversed())
}

// A booking's plan is from its first scientist's side, so it's renewed on their turn.
fn follow_for(edit db: State, own: Pair) {
  (date, day) = db.day_for(own.site_id, own.first_id) else return
  if day.pair() == own {
    plan = access.agreed_plan(db, own) else panic("they've agreed")
    booking = Booking { first_id: own.first_id, second_id: own.second_id, plan }
    db.days.put(date, DayRow { site_id: own.site_id, booking })
  } else if day.pair() != own.reversed() {
    release(edit db, own.site_id, own.first_id)
  }
}

// Frees the day that's booked or held for someone at a site, if there is one.
pub fn release(edit db: State, site_id: Str, scientist_id: Str) {
  (date, day) = db.day_for(site_id, scientist_id) else return
  booking = day.booking else panic("it was found by its booking")
  db.days.put(date, DayRow { site_id })
  tell_both(edit db, site_id, booking, :freed(date))
}

// This replaces earlier news, so that nobody is left with a date that's no longer theirs.
fn tell_both(edit db: State, site_id: Str, booking: Booking, news: DayNews) {
  db.day_news.put((site_id, booking.first_id, booking.second_id), news)
  db.day_news.put((site_id, booking.second_id, booking.first_id), news)
}
