// The agreed dives, which the whole team can see.
import calls
import time { Date }
import server/backend { User }
import ../share/plan { Plan }
import ./access
import ./account
import ./agreement
import ./bookings
import ./pairs { Pair }
import ./sites { Site }
import ./state { State }

pub data Scientist { id: Text, name: Text }

// It has no date while it's waiting for a day.
pub data Dive { first: Scientist, second: Scientist, plan: Plan, date: Date? }

// `unpaired` has the names of those who have chosen the site and have no agreed dive there.
pub data SiteDives { site: Site, dives: List<Dive>, unpaired: List<Text> }

// Leaves out the sites that nobody has chosen.
export query board(_user: User, db: State) -> List<SiteDives> {
  claim succeeds and every listed in result {
    every dive in listed.dives { is_agreed_dive(db, listed.site.id, dive) }
  }

  // No agreed dive is missing.
  claim every pair: Pair {
    if agreement.both_have_accepted(db, pair) {
      succeeds and any listed in result {
        listed.site.id == pair.site_id and lists_pair(listed.dives, pair.first_id, pair.second_id)
      }
    }
  }

  sites.all(db).map(site => at_site(db, site)).filter(it => it.dives.size + it.unpaired.size > 0)
}

// One dive, by its site and its two scientists.
export query sheet(_user: User, db: State, site_id: Text, first_id: Text, second_id: Text) -> Dive {
  claim succeeds == agreement.both_have_accepted(db, Pair { site_id, first_id, second_id })
  claim if succeeds {
    (result.first.id, result.second.id) == (first_id, second_id)
      and is_agreed_dive(db, site_id, result)
  }

  dive_of(db, Pair { site_id, first_id, second_id })
    else fail calls.not_found("That dive isn't agreed at the moment.")
}

pub fn at_site(db: State, site: Site) -> SiteDives {
  claim result.site == site
  claim every dive in result.dives { is_agreed_dive(db, site.id, dive) }
  claim every pair: Pair {
    if pair.site_id == site.id and agreement.both_have_accepted(db, pair) {
      lists_pair(result.dives, pair.first_id, pair.second_id)
    }
  }

  var dives = List<Dive>(), unpaired = List<Text>()
  ids = account.by_name(db, access.scientists_at(db, site.id))
  prove every id: Text { ids.has(id) == (db.lists.row((site.id, id)) is not none) }
  for at, id in ids {
    invariant every dive in dives { is_agreed_dive(db, site.id, dive) }
    invariant every pair: Pair {
      if pair.site_id == site.id
          and ids[..at].has(pair.first_id)
          and agreement.both_have_accepted(db, pair) {
        lists_pair(dives, pair.first_id, pair.second_id)
      }
    }

    if agreement.chosen_pair(db, site.id, id) is some(pair) and dive_of(db, pair) is some(dive) {
      if not dives.any(listed => listed.second.id == id) { dives.push(dive) }
    } else {
      unpaired.push(account.name_of(db, id))
    }
  }

  SiteDives { site, dives, unpaired }
}

fn dive_of(db: State, pair: Pair) -> Dive? {
  plan = try access.agreed_plan(db, pair)
  Dive {
    first: scientist(db, pair.first_id),
    second: scientist(db, pair.second_id),
    plan,
    date: bookings.date_of(db, pair),
  }
}

pub fn scientist(db: State, id: Str) -> Scientist {
  Scientist { id, name: account.name_of(db, id) }
}

// Both have accepted, and it's the plan that they accepted.
spec fn is_agreed_dive(db: State, site_id: Text, dive: Dive) -> Bool {
  agreement.both_have_accepted(db, Pair {
    site_id,
    first_id: dive.first.id,
    second_id: dive.second.id,
  }) and db.acceptances.row((site_id, dive.first.id))?.plan == dive.plan
}

spec fn lists_pair(dives: [Dive], one_id: Text, other_id: Text) -> Bool {
  any dive in dives {
    (dive.first.id == one_id and dive.second.id == other_id)
      or (dive.first.id == other_id and dive.second.id == one_id)
  }
}
