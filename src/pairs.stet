// What follows from the saved rows for two scientists at a site. A plan isn't saved, but is worked
// out each time, so it can't fall behind their lists or the leader's durations.
import ../share/no_plan { NoPlan }
import ../share/plan { Need, Plan, Step, essential_minutes }
import ./agreement
import ./planner { chosen_minutes, chosen_saving, is_chosen, place }
import ./state { PicksRow, Revision, State }
import ./suggestion

// Two scientists, as the first of them sees it.
pub data Pair { site_id: Text, first_id: Text, second_id: Text }

pub fn Pair.reversed(self) -> Pair {
  // The code and the claims about agreeing both call this, so only this claim would notice a slip.
  claim result.site_id == @site_id
    and result.first_id == @second_id
    and result.second_id == @first_id

  Pair { site_id: @site_id, first_id: @second_id, second_id: @first_id }
}

pub fn Pair.has(self, scientist_id: Str) -> Bool {
  scientist_id == @first_id or scientist_id == @second_id
}

// It's the same whichever of them is first.
pub fn Pair.key(self) -> (Text, Text, Text) {
  // The rules and the claims call this too. No other pair has this key.
  claim result.0 == @site_id
    and result.1 <= result.2
    and ((result.1, result.2) == (@first_id, @second_id)
      or (result.2, result.1) == (@first_id, @second_id))

  if @first_id < @second_id {
    (@site_id, @first_id, @second_id)
  } else {
    (@site_id, @second_id, @first_id)
  }
}

// Every task that either of them wants, once. There are none unless both have chosen the site.
pub fn wanted(db: State, pair: Pair) -> List<Step> {
  claim result.all_distinct(step => step.task_id)
  claim every step in result { is_as_saved(db, pair, step) }
  claim if have_both_chosen(db, pair) {
    every task_id: Text {
      if is_wanted_by_either(db, pair, task_id) {
        any step in result { step.task_id == task_id }
      }
    }
  }

  firsts = db.lists.get((pair.site_id, pair.first_id)) else return []
  seconds = db.lists.get((pair.site_id, pair.second_id)) else return []
  var steps = List<Step>()
  listed = db.tasks.all().to_list()
  for at, (task_id, row) in listed {
    // The tasks come in order of id, so none that's still to come is a step already.
    invariant every step in steps {
      every later in at..listed.size { step.task_id < listed[later].0 }
    }

    (first, second) = (firsts.need(task_id), seconds.need(task_id))
    if first == :skip and second == :skip { continue }
    it = row.details
    steps.push(Step { task_id, name: it.name, kind: it.kind, minutes: it.minutes, first, second })
  }

  steps
}

pub fn is_out_of_service(db: State, step: Step) -> Bool {
  db.tasks.get(step.task_id)?.is_out_of_service == true
}

pub fn in_service(db: State, steps: [Step]) -> List<Step> {
  // The claims on `plan_of` call this too, so only this one would notice a slip.
  claim result == steps.filter(step => not is_marked_out(db, step.task_id))

  steps.filter(step => not is_out_of_service(db, step))
}

pub fn out_of_service(db: State, steps: [Step]) -> List<Step> {
  steps.filter(step => is_out_of_service(db, step))
}

// The essentials that are out of service. A plan can neither have one nor go without it.
fn blockers(db: State, steps: [Step]) -> List<Step> {
  steps.filter(step => step.is_essential() and is_out_of_service(db, step))
}

// Returns none if either hasn't chosen the site, or if their essentials don't fit or aren't all in
// service.
pub fn plan_of(db: State, pair: Pair) -> Plan? {
  // Whatever is saved as their picks, a plan has everything that's essential on either saved list.
  claim if result is some(made) {
    every task_id: Text {
      if is_essential_to_either(db, pair, task_id) {
        any step in made.steps { step.task_id == task_id }
      }
    }
  }

  // It has each task once, at the leader's duration, and is over within the site's time.
  claim if result is some(made) {
    made.steps.all_distinct(step => step.task_id)
      and (every step in made.steps { is_as_saved(db, pair, step) })
      and db.sites.row(pair.site_id) is some(site)
      and made.bottom_minutes == site.details.bottom_minutes
      and made.steps.sum(step => step.minutes) <= site.details.bottom_minutes
  }

  claim if result is some(made) {
    every step in made.steps { not is_marked_out(db, step.task_id) }
  }

  claim result is none or have_both_chosen(db, pair)

  // Two people who have chosen a site go without a plan only if their essentials are too long, or
  // one is out of service.
  claim if have_both_chosen(db, pair) and db.sites.row(pair.site_id) is some(site) {
    (result is not none)
      == (essential_minutes(wanted(db, pair)) <= site.details.bottom_minutes
        and every task_id: Text {
          not (is_essential_to_either(db, pair, task_id) and is_marked_out(db, task_id))
        })
  }

  // Unless an acceptance or an edit fixes its tasks, no other choice among those in service that
  // fits would save more, and none of them is left out that there's time for.
  claim if result is some(made) and picks_of(db, pair) is none {
    (every other: [Text] {
      if chosen_minutes(in_service(db, wanted(db, pair)), other) <= made.bottom_minutes {
        chosen_saving(in_service(db, wanted(db, pair)), other) <= made.saved_minutes()
      }
    })
      and every step in in_service(db, wanted(db, pair)) {
        made.steps.has(step) or has_no_time_for(made, step)
      }
  }

  // If one does, it has those picks that are in service and that there's time for, in order, and no
  // other optional task.
  claim if result is some(made) and picks_of(db, pair) is some(picked) {
    (every step in wanted(db, pair) {
      if made.steps.has(step) {
        is_chosen(step, picked)
      } else {
        not picked.has(step.task_id)
          or has_no_time_for(made, step)
          or is_marked_out(db, step.task_id)
      }
    })
      and every i in 1..made.steps.size {
        place(made.steps[i - 1], picked) <= place(made.steps[i], picked)
      }
  }

  if not db.lists.has((pair.site_id, pair.first_id)) { return none }
  if not db.lists.has((pair.site_id, pair.second_id)) { return none }
  bottom_minutes = (try db.sites.get(pair.site_id)).details.bottom_minutes
  all_wanted = wanted(db, pair)
  if not blockers(db, all_wanted).is_empty() { return none }
  steps = in_service(db, all_wanted)
  picked = picks_of(db, pair) else suggestion.suggest(steps, bottom_minutes)
  plan = try planner.fit(steps, picked, bottom_minutes)
  prove if chosen_minutes(steps, picked) <= bottom_minutes {
    plan.steps.sum(step => step.minutes) == chosen_minutes(steps, picked)
      and plan.saved_minutes() == chosen_saving(steps, picked)
  } by {
    planner.chosen_totals(steps, plan.steps, picked)
  }

  plan
}

// For two who have both chosen the site, and to whom `plan_of` gives none. If both reasons apply,
// it gives the tasks that are out of service.
pub fn why_no_plan(db: State, pair: Pair) -> NoPlan {
  steps = wanted(db, pair)
  blocking = blockers(db, steps)
  if not blocking.is_empty() { return :out_of_service(blocking.map(step => step.name)) }
  site = db.sites.get(pair.site_id) else panic("a list's site exists")
  :too_long(essential_minutes(steps) - site.details.bottom_minutes)
}

// The tasks that their plan is held to, or none if it's today's suggestion. A suggestion could
// shift with a task that isn't even in it, so an acceptance fixes the tasks for as long as it
// stands.
pub fn picks_of(db: State, pair: Pair) -> List<Text>? {
  claim (result is none)
    == (edits_of(db, pair) is none
      and not agreement.stands(db, pair)
      and not agreement.stands(db, pair.reversed()))
  claim agreement.stands(db, pair)
    or agreement.stands(db, pair.reversed())
    or result == edits_of(db, pair)

  if agreement.standing_plan(db, pair) is some(own) { return own.task_ids() }
  if agreement.standing_plan(db, pair.reversed()) is some(theirs) { return theirs.task_ids() }
  edits_of(db, pair)
}

// What their last edit left. Once either list changes, that lapses and they get a fresh suggestion.
pub fn edits_of(db: State, pair: Pair) -> List<Text>? {
  claim result
    == if db.picks.row(pair.key()) is some(row)
        and row.revision > (db.lists.row((pair.site_id, pair.first_id))?.revision else 0)
        and row.revision > (db.lists.row((pair.site_id, pair.second_id))?.revision else 0) {
          row.task_ids
        } else {
          none
        }

  picks = try db.picks.get(pair.key())
  if picks.revision > lists_revision(db, pair) { picks.task_ids } else { none }
}

// Changes the plan to these tasks, or with none to the suggestion, so both have to accept again.
pub fn pick(edit db: State, pair: Pair, task_ids: List<Text>?) {
  revision = db.next_revision()
  db.picks.put(pair.key(), PicksRow { task_ids, revision })
}

// Makes a plan unedited without ending an acceptance, for when it already has the suggested tasks.
pub fn forget_edits(edit db: State, pair: Pair) {
  _ = db.picks.update(pair.key(), row => { row.task_ids = none })
}

// The latest revision of anything that their plan is made from.
pub fn revision_of(db: State, pair: Pair, plan: Plan) -> Revision {
  claim every revision: Revision { (result == revision) == is_latest(db, pair, plan, revision) }

  of_site = db.sites.get(pair.site_id)?.revision else 0
  of_tasks = plan.steps.map(step => db.tasks.get(step.task_id)?.revision else 0).max() else of_site
  of_picks = db.picks.get(pair.key())?.revision else 0
  max(max(of_tasks, of_site), max(of_picks, lists_revision(db, pair)))
}

fn lists_revision(db: State, pair: Pair) -> Revision {
  max(
    db.lists.get((pair.site_id, pair.first_id))?.revision else 0,
    db.lists.get((pair.site_id, pair.second_id))?.revision else 0,
  )
}

// ## What the claims above mean

pub spec fn have_both_chosen(db: State, pair: Pair) -> Bool {
  db.lists.row((pair.site_id, pair.first_id)) is not none
    and db.lists.row((pair.site_id, pair.second_id)) is not none
}

spec fn saved_need(db: State, site_id: Text, scientist_id: Text, task_id: Text) -> Need {
  db.lists.row((site_id, scientist_id))?.needs.get(task_id) else :skip
}

spec fn is_wanted_by_either(db: State, pair: Pair, task_id: Text) -> Bool {
  db.tasks.row(task_id) is not none
    and (saved_need(db, pair.site_id, pair.first_id, task_id) != :skip
      or saved_need(db, pair.site_id, pair.second_id, task_id) != :skip)
}

pub spec fn is_essential_to_either(db: State, pair: Pair, task_id: Text) -> Bool {
  db.tasks.row(task_id) is not none
    and (saved_need(db, pair.site_id, pair.first_id, task_id) == :essential
      or saved_need(db, pair.site_id, pair.second_id, task_id) == :essential)
}

pub spec fn is_marked_out(db: State, task_id: Text) -> Bool {
  db.tasks.row(task_id)?.is_out_of_service == true
}

pub spec fn is_as_saved(db: State, pair: Pair, step: Step) -> Bool {
  db.tasks.row(step.task_id) is some(task)
    and task.details.name == step.name
    and task.details.kind == step.kind
    and task.details.minutes == step.minutes
    and step.first == saved_need(db, pair.site_id, pair.first_id, step.task_id)
    and step.second == saved_need(db, pair.site_id, pair.second_id, step.task_id)
}

spec fn has_no_time_for(plan: Plan, step: Step) -> Bool {
  plan.steps.sum(it => it.minutes) + step.minutes > plan.bottom_minutes
}

// None of the rows that the plan is made from has been revised since `revision`.
pub spec fn is_unrevised(db: State, pair: Pair, plan: Plan, revision: Int) -> Bool {
  (db.sites.row(pair.site_id)?.revision else 0) <= revision
    and (db.lists.row((pair.site_id, pair.first_id))?.revision else 0) <= revision
    and (db.lists.row((pair.site_id, pair.second_id))?.revision else 0) <= revision
    and (db.picks.row(pair.key())?.revision else 0) <= revision
    and every step in plan.steps { (db.tasks.row(step.task_id)?.revision else 0) <= revision }
}

// It's the earliest revision of which that's true.
pub spec fn is_latest(db: State, pair: Pair, plan: Plan, revision: Int) -> Bool {
  is_unrevised(db, pair, plan, revision) and not is_unrevised(db, pair, plan, revision - 1)
}

// The pair's plan is held to the tasks of this one.
pub spec fn is_pinned(db: State, pair: Pair, plan: Plan) -> Bool {
  picks_of(db, pair) is some(picked) and picked == plan.steps.map(step => step.task_id)
}

// ## Lemmas

// A plan that's pinned is the plan, as long as its tasks are as saved and in service, and it has
// every essential.
pub proof fn pinned_tasks_give_the_plan(db: State, pair: Pair, plan: Plan) {
  require is_pinned(db, pair, plan), have_both_chosen(db, pair)
  require db.sites.row(pair.site_id)?.details.bottom_minutes == plan.bottom_minutes
  require every step in plan.steps {
    is_as_saved(db, pair, step) and not is_marked_out(db, step.task_id)
  }

  require every task_id: Text {
    if is_essential_to_either(db, pair, task_id) {
      any step in plan.steps { step.task_id == task_id }
    }
  }

  claim if plan_of(db, pair) returns then { then == plan }

  if in_service(db, wanted(db, pair)) returns steps and picks_of(db, pair) is some(picked) {
    planner.picking_a_plan_gives_it(steps, plan, picked)
  }
}
