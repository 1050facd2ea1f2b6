// Proves that after any change to a plan's tasks, both have to accept again, even if the change is
// undone. Nothing calls this code.
//
// `before`, `between` and `after` stand for any three moments, in that order. What's required of
// them holds in every history:
// - rules.stet proves that each change leaves the data valid, and that it `follows` the data
//   before. By `following_adds_up`, it then follows the data of any earlier moment.
// - Only `answers.accept` saves an acceptance (main.stet), and it claims that a new one counts and
//   that its plan is pinned.
import ../share/plan { Plan }
import ./agreement { has_accepted }
import ./pairs { Pair }
import ./state { State }

// If an acceptance still counts, nothing that its plan is made from was different at any moment
// since it was saved.
pub proof fn a_change_is_never_forgotten(before: State, between: State, after: State, pair: Pair) {
  require before.is_valid(), between.follows(before), after.follows(between)

  claim if after.acceptances.row((pair.site_id, pair.first_id)) is some(accepted)
      and before.acceptances.row((pair.site_id, pair.first_id)) == accepted
      and has_accepted(after, pair) {
    has_same_makings(before, between, pair, accepted.plan)
  }
}

// The same, without relying on that list of what a plan is made from: the plan itself was never
// any other. Here `before` is when the acceptance was saved.
pub proof fn the_plan_was_never_another(
  before: State,
  between: State,
  after: State,
  pair: Pair,
  plan: Plan,
) {
  require before.is_valid(), between.follows(before), after.follows(between)
  require before.acceptances.row((pair.site_id, pair.first_id))?.plan == plan
  require after.acceptances.row((pair.site_id, pair.first_id))
    == before.acceptances.row((pair.site_id, pair.first_id))
  require has_accepted(before, pair), pairs.is_pinned(before, pair, plan)

  claim if has_accepted(after, pair) and pairs.plan_of(between, pair) returns then { then == plan }
  claim if has_accepted(after, pair) { pairs.is_pinned(after, pair, plan) }

  if has_accepted(after, pair) {
    // Its makings were the same then, so the plan was too.
    a_change_is_never_forgotten(before, between, after, pair)
    pinned_plan_stays(before, between, pair, plan)
  }
}

// Both acceptances of an agreed dive are pinned, which makes them of the same tasks in the same
// order, though each scientist's plan is worked out from their own side.
pub proof fn both_accept_the_same_tasks(db: State, pair: Pair, firsts: Plan, seconds: Plan) {
  require pairs.is_pinned(db, pair, firsts), pairs.is_pinned(db, pair.reversed(), seconds)

  claim firsts.steps.map(step => step.task_id) == seconds.steps.map(step => step.task_id)
}

// A change to anything but its makings, such as a task that isn't in it, leaves a pinned plan
// alone.
pub proof fn pinned_plan_stays(before: State, after: State, pair: Pair, plan: Plan) {
  require before.is_valid(),
    pairs.plan_of(before, pair) == plan,
    pairs.is_pinned(before, pair, plan)
  require has_same_makings(before, after, pair, plan)

  claim if pairs.plan_of(after, pair) returns then { then == plan }

  pairs.pinned_tasks_give_the_plan(before, after, pair, plan)
}

// The time on the bottom, the two lists' tasks, the pair's picks and each task in the plan.
spec fn has_same_makings(one: State, other: State, pair: Pair, plan: Plan) -> Bool {
  one.sites.row(pair.site_id)?.details.bottom_minutes
      == other.sites.row(pair.site_id)?.details.bottom_minutes
    and has_same_list(one, other, (pair.site_id, pair.first_id))
    and has_same_list(one, other, (pair.site_id, pair.second_id))
    and one.picks.row(pair.key()) == other.picks.row(pair.key())
    and every step in plan.steps { one.tasks.row(step.task_id) == other.tasks.row(step.task_id) }
}

spec fn has_same_list(one: State, other: State, key: (Text, Text)) -> Bool {
  one.lists.row(key)?.needs == other.lists.row(key)?.needs
    and one.lists.row(key)?.revision == other.lists.row(key)?.revision
}
