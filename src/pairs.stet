// What follows from the saved rows for two scientists at a site. A plan isn't saved, but is worked
// out each time, so it can't fall behind their lists or the leader's durations.
import ../share/plan { Plan, Step }
import ./planner
import ./state { PicksRow, Revision, State }
import ./suggestion

// Two scientists, as the first of them sees it.
pub data Pair { site_id: Text, first_id: Text, second_id: Text }

pub fn Pair.reversed(self) -> Pair {
  Pair { site_id: @site_id, first_id: @second_id, second_id: @first_id }
}

// It's the same whichever of them is first.
pub fn Pair.key(self) -> (Text, Text, Text) {
  if @first_id < @second_id {
    (@site_id, @first_id, @second_id)
  } else {
    (@site_id, @second_id, @first_id)
  }
}

// Every task that either of them wants, once. There are none unless both have chosen the site.
pub fn wanted(db: State, pair: Pair) -> List<Step> {
  firsts = db.lists.get((pair.site_id, pair.first_id)) else return []
  seconds = db.lists.get((pair.site_id, pair.second_id)) else return []
  var steps = List<Step>()
  for task_id in db.tasks.all().keys() {
    (first, second) = (firsts.need(task_id), seconds.need(task_id))
    if first == :skip and second == :skip { continue }
    it = (db.tasks.get(task_id) else panic("its key was just listed")).details
    steps.push(Step { task_id, name: it.name, kind: it.kind, minutes: it.minutes, first, second })
  }

  steps
}

// Returns none if either hasn't chosen the site, or if their essentials don't fit.
pub fn plan_of(db: State, pair: Pair) -> Plan? {
  if not db.lists.has((pair.site_id, pair.first_id)) { return none }
  if not db.lists.has((pair.site_id, pair.second_id)) { return none }
  bottom_minutes = (try db.sites.get(pair.site_id)).details.bottom_minutes
  steps = wanted(db, pair)
  picked = picks_of(db, pair) else suggestion.suggest(steps, bottom_minutes)
  planner.fit(steps, picked, bottom_minutes)
}

// What they've picked. Once either list changes, that lapses and they get a fresh suggestion.
pub fn picks_of(db: State, pair: Pair) -> List<Text>? {
  picks = try db.picks.get(pair.key())
  if picks.revision > lists_revision(db, pair) { picks.task_ids } else { none }
}

pub fn pick(edit db: State, pair: Pair, task_ids: [Text]) {
  revision = db.next_revision()
  db.picks.put(pair.key(), PicksRow { task_ids, revision })
}

// The latest revision of anything that their plan is made from.
pub fn revision_of(db: State, pair: Pair, plan: Plan) -> Revision {
  of_tasks = plan.steps.map(step => db.tasks.get(step.task_id)?.revision else 0).max() else 0
  of_site = db.sites.get(pair.site_id)?.revision else 0
  of_picks = db.picks.get(pair.key())?.revision else 0
  max(max(of_tasks, of_site), max(of_picks, lists_revision(db, pair)))
}

fn lists_revision(db: State, pair: Pair) -> Revision {
  max(
    db.lists.get((pair.site_id, pair.first_id))?.revision else 0,
    db.lists.get((pair.site_id, pair.second_id))?.revision else 0,
  )
}
