// The dive sites, which leaders list.
import calls { Edit, Seen }
import fields
import time { Date }
import server/backend { Staff, Tx, User }
import ../share/catalog { SiteDetails }
import ./access
import ./naming { reads_the_same }
import ./state { SiteRow, State }
import ./unlogged

pub data Site { key id: Text, details: SiteDetails }

pub Site is fields.Fields

// Gives the shallowest first.
pub fn all(db: State) -> List<Site> {
  claim every id: Text {
    if db.sites.row(id) is not none {
      any site in result { site.id == id }
    }
  }

  sites = db.sites.all().map(row => Site { id: row.key(), details: row.value().details })
  sites.sorted_by(site => site.details.depth)
}

export query list(_user: User, db: State) -> List<Site> { all(db) }

export query one(_user: User, db: State, id: Text) -> Site {
  Site { id, details: access.site(db, id).details }
}

export mutation add(_: Staff, edit db: State, edit tx: Tx, details: SiteDetails) -> Text {
  insert(edit db, edit tx, details)
}

pub fn insert(edit db: State, edit tx: Tx, details: SiteDetails) -> Text {
  id = tx.new_id()
  check_name_is_free(db, id, details.name)
  revision = db.next_revision()
  db.sites.insert(id, SiteRow { details, revision })
  id
}

export mutation update(
  _: Staff,
  edit db: State,
  id: Text,
  change: Edit<SiteDetails>,
) -> SiteDetails {
  saved = access.site(db, id)
  details = change.over(saved.details)
  check_name_is_free(db, id, details.name)
  is_same_time = details.bottom_minutes == saved.details.bottom_minutes
  revision = if is_same_time { saved.revision } else { db.next_revision() }
  db.sites.put(id, SiteRow { details, revision })
  details
}

export mutation remove(staff: Staff, edit db: State, seen: Seen<Site>, warned: List<Date> = []) {
  claim if succeeds { unlogged.loses_only(old db, db, warned) }

  id = seen.value.id
  seen.check_unchanged(Site { id, details: access.site(db, id).details })
  unlogged.check_warned(db, staff.id, :removing(id), warned)
  db.sites.remove(id)
  _ = db.lists.remove_range(:under(id))
  _ = db.once_listed.remove_range(:under(id))
  _ = db.messages.remove_range(:under(id))
  _ = db.deeds.remove_range(:under(id))
  _ = db.dismissals.remove_range(:under(id))
  _ = db.picks.remove_range(:under(id))
  _ = db.day_news.remove_range(:under(id))
  _ = db.offers.remove_range(:under(id))
  db.remove_acceptances_at(id)
  for (date, day) in db.days.all().to_list() {
    invariant every it: Date {
      db.days.row(it) is none or identical(db.days.row(it), (old db).days.row(it))
    }

    if day.site_id == id { db.days.remove(date) }
  }
}

fn check_name_is_free(db: State, own_id: Str, name: Str) {
  if db.sites.all()
      .any(row => row.key() != own_id and reads_the_same(row.value().details.name, name)) {
    fail calls.invalid("There's already a site with that name.", field: "name")
  }
}
