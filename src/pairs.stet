// What follows from the saved rows for two scientists at a site. A plan isn't saved, but is worked
// out each time, so it can't fall behind their lists or the leader's durations.
import ../share/plan { Plan, Step }
import ./planner
import ./state { State }
import ./suggestion

// Two scientists, as the first of them sees it.
pub data Pair { site_id: Text, first_id: Text, second_id: Text }

// Every task that either of them wants, once. There are none unless both have chosen the site.
pub fn wanted(db: State, pair: Pair) -> List<Step> {
  firsts = db.lists.get((pair.site_id, pair.first_id)) else return []
  seconds = db.lists.get((pair.site_id, pair.second_id)) else return []
  var steps = List<Step>()
  for task_id in db.tasks.all().keys() {
    (first, second) = (firsts.need(task_id), seconds.need(task_id))
    if first == :skip and second == :skip { continue }
    it = (db.tasks.get(task_id) else panic("its key was just listed")).details
    steps.push(Step { task_id, name: it.name, kind: it.kind, minutes: it.minutes, first, second })
  }

  steps
}

// Returns none if either hasn't chosen the site, or if their essentials don't fit.
pub fn plan_of(db: State, pair: Pair) -> Plan? {
  if not db.lists.has((pair.site_id, pair.first_id)) { return none }
  if not db.lists.has((pair.site_id, pair.second_id)) { return none }
  bottom_minutes = (try db.sites.get(pair.site_id)).details.bottom_minutes
  steps = wanted(db, pair)
  planner.fit(steps, suggestion.suggest(steps, bottom_minutes), bottom_minutes)
}
