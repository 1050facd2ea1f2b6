// The app can't know that a dive was made until it's logged. So a change that would lose a booked
// or held day has to bring the dates that its maker was warned of.
import calls
import time { Date }
import server/backend { User }
import ./state { DayRow, State }

// It's the caller who is leaving.
pub type Cause = leaving(site_id: Text) | disabling(scientist_id: Text) | removing(site_id: Text)

// Gives the earliest first. Anyone can tell these from the schedule.
export query dates(user: User, db: State, cause: Cause) -> List<Date> {
  lost_to(db, user.id, cause)
}

pub fn check_warned(db: State, user_id: Str, cause: Cause, warned: [Date]) {
  claim succeeds == every date: Date {
    if db.days.row(date) is some(day) and is_lost(day, user_id, cause) { warned.has(date) }
  }

  if not lost_to(db, user_id, cause).all(date => warned.has(date)) {
    fail calls.invalid("The schedule has changed since you were asked. Press again to see how.")
  }
}

fn lost_to(db: State, user_id: Str, cause: Cause) -> List<Date> {
  claim every date: Date {
    result.has(date) == (db.days.row(date) is some(day) and is_lost(day, user_id, cause))
  }

  db.days.all()
    .keys()
    .filter(date => db.days.get(date) is some(day) and is_lost(day, user_id, cause))
}

fn is_lost(day: DayRow, user_id: Str, cause: Cause) -> Bool {
  pair = day.pair() else return false
  match cause {
    :leaving(site_id) => pair.site_id == site_id and pair.has(user_id)
    :disabling(scientist_id) => pair.has(scientist_id)
    :removing(site_id) => pair.site_id == site_id
  }
}

// Every booked or held day is as it was, apart from those.
pub spec fn loses_only(before: State, after: State, warned: [Date]) -> Bool {
  every date: Date {
    if before.days.row(date)?.booking is not none and not warned.has(date) {
      after.days.row(date) == before.days.row(date)
    }
  }
}
