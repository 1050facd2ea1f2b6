// Changes that either scientist makes to their plan. Each is made to the plan as it is now, so if
// both edit at once, neither's change is lost.
import calls { Seen }
import server/backend { Tx }
import ../share/plan { Plan, Step, moved }
import ../share/wording { duration }
import ./access
import ./account
import ./conversation
import ./pairs { Pair }
import ./state { State }
import ./suggestion

export mutation add_task(
  edit db: State,
  edit tx: Tx,
  site_id: Text,
  partner_id: Text,
  task_id: Text,
) {
  pair = access.pair(db, tx.user_id, site_id, partner_id)
  plan = access.plan(db, pair)
  if plan.task_ids().has(task_id) { return }
  step = pairs.wanted(db, pair).first_where(it => it.task_id == task_id)
    else fail calls.invalid("Neither of you has that task on your list.")

  if pairs.is_out_of_service(db, step) {
    fail calls.invalid("{step.name} is out of service, so it can't be added.")
  }

  if step.minutes > plan.spare_minutes() {
    fail calls.invalid(
      "{step.name} takes {duration(step.minutes)}, and there's only {duration(plan.spare_minutes())} spare. Remove an optional task first."
    )
  }

  pairs.pick(edit db, pair, plan.task_ids() + [task_id])
  conversation.record(edit db, edit tx, pair, :added(step.name))
}

export mutation remove_task(
  edit db: State,
  edit tx: Tx,
  site_id: Text,
  partner_id: Text,
  task_id: Text,
) {
  pair = access.pair(db, tx.user_id, site_id, partner_id)
  plan = access.plan(db, pair)
  step = plan.steps.first_where(it => it.task_id == task_id) else return
  check_is_optional(step, account.name_of(db, partner_id))
  pairs.pick(edit db, pair, plan.task_ids().filter(id => id != task_id))
  conversation.record(edit db, edit tx, pair, :removed(step.name))
}

fn check_is_optional(step: Step, partner_name: Str) {
  claim fails == (step.first == :essential or step.second == :essential)

  if step.second == :essential {
    fail calls.forbidden("{step.name} is essential to {partner_name}, so you can't remove it.")
  }

  if step.first == :essential {
    fail calls.invalid("{step.name} is one of your essentials. To drop it, edit your tasks.")
  }
}

// Puts a task just before another, or last.
export mutation move_task(
  edit db: State,
  edit tx: Tx,
  site_id: Text,
  partner_id: Text,
  task_id: Text,
  before: Text?,
) {
  pair = access.pair(db, tx.user_id, site_id, partner_id)
  plan = access.plan(db, pair)
  task_ids = moved(plan.steps, task_id, before).map(step => step.task_id)
  if task_ids == plan.task_ids() { return }
  pairs.pick(edit db, pair, task_ids)
  conversation.record(edit db, edit tx, pair, :reordered)
}

// This discards both people's edits, so it's refused if there are any that the caller hasn't seen.
export mutation start_over(
  edit db: State,
  edit tx: Tx,
  site_id: Text,
  partner_id: Text,
  seen: Seen<Plan>,
) {
  // The plan is then unedited.
  spec own = Pair { site_id, first_id: old tx.user_id, second_id: partner_id }
  claim if succeeds { pairs.edits_of(db, own) is none }

  pair = access.pair(db, tx.user_id, site_id, partner_id)
  plan = access.plan_as_seen(db, pair, seen)
  if suggested(db, pair, plan) == plan.task_ids() { return pairs.forget_edits(edit db, pair) }
  pairs.pick(edit db, pair, none)
  conversation.record(edit db, edit tx, pair, :started_over)
}

pub fn suggested(db: State, pair: Pair, plan: Plan) -> List<Text> {
  suggestion.suggest(pairs.in_service(db, pairs.wanted(db, pair)), plan.bottom_minutes)
}
