// The dive days, which leaders list and the whole team can see.
import calls
import fields
import time { Date }
import server/backend { Staff, User }
import ./access
import ./dives { Dive }
import ./sites { Site }
import ./state { DayRow, State }

pub type Status = free

pub data Day { key date: Date, site_id: Text, site_name: Text, status: Status }

pub Day is fields.Fields

// An agreed dive that has no day.
pub data WaitingDive { site: Site, dive: Dive }

pub WaitingDive is fields.Fields

// Gives the earliest first.
export query schedule(_user: User, db: State) -> List<Day> {
  db.days.all().to_list().map(((date, row)) => day_of(db, date, row))
}

fn day_of(db: State, date: Date, row: DayRow) -> Day {
  site = db.sites.get(row.site_id) else panic("a site's days are removed with it")
  Day { date, site_id: row.site_id, site_name: site.details.name, status: :free }
}

// Gives them in the board's order.
export query waiting(_user: User, db: State) -> List<WaitingDive> {
  sites.all(db)
    .flat_map(site => dives.at_site(db, site).dives.map(dive => WaitingDive { site, dive }))
}

export mutation add(_: Staff, edit db: State, date: Date, site_id: Text) {
  _ = access.site(db, site_id)
  if db.days.has(date) {
    fail calls.invalid("There's already a dive day on that date.", field: "date")
  }

  db.days.insert(date, DayRow { site_id })
}

// The site is named, so that an old screen can't remove a day that has since taken the date.
export mutation remove(_: Staff, edit db: State, date: Date, site_id: Text) {
  if access.day(db, date).site_id != site_id {
    fail calls.invalid("That day is now at another site.")
  }

  db.days.remove(date)
}
