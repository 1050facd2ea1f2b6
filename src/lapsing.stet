// Proves that after any change to a plan's tasks, both have to accept again, even if the change is
// undone, and that an acceptance fixes those tasks only while it counts. None of this code is run.
//
// `before`, `between` and `after` stand for any three moments, in that order. What's required of
// them holds in every history:
// - rules.stet proves that each change leaves the data valid, and that it `follows` the data
//   before. By `following_adds_up`, it then follows the data of any earlier moment.
// - Only `answers.accept` saves an acceptance (main.stet), and it claims that a new one counts.
//   Nothing else changes that row, except to remove it or mark it as overtaken
//   (rules/agreeing.stet). So if it hasn't been given again, and still counts, it has been the same
//   row all along.
import ../share/plan { Plan, Step }
import ./agreement { has_accepted, stands }
import ./pairs { Pair }
import ./state { State }

// If an acceptance still counts, nothing that its plan is made from was different at any moment
// since it was saved.
pub proof fn a_change_is_never_forgotten(before: State, between: State, after: State, pair: Pair) {
  require before.is_valid(), between.follows(before), after.follows(between)

  claim if after.acceptances.row((pair.site_id, pair.first_id)) is some(accepted)
      and before.acceptances.row((pair.site_id, pair.first_id)) == accepted
      and has_accepted(after, pair) {
    has_same_makings(before, between, pair, accepted.plan)
  }
}

// The same, without relying on that list of what a plan is made from: the plan itself was never
// any other. Here `before` is when the acceptance was saved.
pub proof fn the_plan_was_never_another(
  before: State,
  between: State,
  after: State,
  pair: Pair,
  plan: Plan,
) {
  require before.is_valid(), between.follows(before), after.follows(between)
  require before.acceptances.row((pair.site_id, pair.first_id))?.plan == plan
  require has_same_acceptance(before, between, pair), has_same_acceptance(before, after, pair)
  require has_accepted(before, pair)

  claim if has_accepted(after, pair) and pairs.plan_of(between, pair) returns then {
    then == plan and has_accepted(between, pair)
  }

  if has_accepted(after, pair) {
    // Its makings were the same then, so the plan was too.
    a_change_is_never_forgotten(before, between, after, pair)
    accepted_plan_stays(before, between, pair, plan)
  }
}

// An acceptance fixes a plan's tasks while it stands, and that's only while it counts.
pub proof fn only_one_that_counts_fixes_a_plan(
  before: State,
  after: State,
  pair: Pair,
  plan: Plan,
) {
  require before.is_valid(), after.is_valid(), after.follows(before)
  require before.acceptances.row((pair.site_id, pair.first_id))?.plan == plan
  require has_same_acceptance(before, after, pair), has_accepted(before, pair)

  claim if stands(after, pair) and pairs.plan_of(after, pair) is not none {
    has_accepted(after, pair)
  }

  if stands(after, pair) and pairs.plan_of(after, pair) is not none {
    // Each task is still on a list, so it hasn't been removed.
    prove every step in plan.steps {
      after.lists.row((pair.site_id, pair.first_id))?.needs.has(step.task_id) == true
        or after.lists.row((pair.site_id, pair.second_id))?.needs.has(step.task_id) == true
    }

    accepted_plan_stays(before, after, pair, plan)
  }
}

// Whoever accepts second is shown the same tasks in the same order, though each scientist's plan is
// worked out from their own side.
pub proof fn both_accept_the_same_tasks(db: State, pair: Pair, theirs: Plan) {
  require db.acceptances.row((pair.site_id, pair.second_id))?.plan == theirs
  require has_accepted(db, pair.reversed()), not stands(db, pair)

  claim if pairs.plan_of(db, pair) returns shown {
    shown is some(own)
      and own.steps.map(step => step.task_id) == theirs.steps.map(step => step.task_id)
  }

  steps = theirs.steps.map(step => Step { ..step, first: step.second, second: step.first })
  pairs.pinned_tasks_give_the_plan(db, pair, Plan { ..theirs, steps })
}

// A change to anything but its makings, such as a task that isn't in it, leaves an accepted plan
// alone.
pub proof fn accepted_plan_stays(before: State, after: State, pair: Pair, plan: Plan) {
  require before.is_valid(), has_accepted(before, pair)
  require before.acceptances.row((pair.site_id, pair.first_id))?.plan == plan
  require has_same_acceptance(before, after, pair), has_same_makings(before, after, pair, plan)

  claim if pairs.plan_of(after, pair) returns then { then == plan and stands(after, pair) }

  pairs.pinned_tasks_give_the_plan(after, pair, plan)
}

spec fn has_same_acceptance(one: State, other: State, pair: Pair) -> Bool {
  one.acceptances.row((pair.site_id, pair.first_id))
    == other.acceptances.row((pair.site_id, pair.first_id))
}

// The time on the bottom, the two lists' tasks, the pair's last edit and each task in the plan.
spec fn has_same_makings(one: State, other: State, pair: Pair, plan: Plan) -> Bool {
  one.sites.row(pair.site_id)?.details.bottom_minutes
      == other.sites.row(pair.site_id)?.details.bottom_minutes
    and has_same_list(one, other, (pair.site_id, pair.first_id))
    and has_same_list(one, other, (pair.site_id, pair.second_id))
    and one.sites.row(pair.site_id)?.revision == other.sites.row(pair.site_id)?.revision
    and one.picks.row(pair.key())?.revision == other.picks.row(pair.key())?.revision
    and every step in plan.steps { one.tasks.row(step.task_id) == other.tasks.row(step.task_id) }
}

spec fn has_same_list(one: State, other: State, key: (Text, Text)) -> Bool {
  one.lists.row(key)?.needs == other.lists.row(key)?.needs
    and one.lists.row(key)?.revision == other.lists.row(key)?.revision
}
