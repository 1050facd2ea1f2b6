// Tells someone what has changed since they accepted a plan, so they needn't hunt for it.
import ../share/plan { Need, Plan, Step }
import ../share/wording { duration }

// Returns a sentence for each difference. There may be none, as when a change was undone.
pub fn between(was: Plan, now: Plan) -> List<Text> {
  var lines = List<Text>()
  if now.bottom_minutes != was.bottom_minutes {
    lines.push(
      "The time on the bottom is now {duration(now.bottom_minutes)}, and was {duration(was.bottom_minutes)}."
    )
  }

  for step in was.steps {
    if not now.task_ids().has(step.task_id) { lines.push("{step.name} was taken out.") }
  }

  for step in now.steps {
    if was.steps.first_where(it => it.task_id == step.task_id) is some(earlier) {
      lines.extend(step_changes(earlier, step))
    } else {
      lines.push("{step.name} was added.")
    }
  }

  if order_of_common_tasks(was, now) != order_of_common_tasks(now, was) {
    lines.push("The tasks are in a new order.")
  }

  lines
}

fn step_changes(was: Step, now: Step) -> List<Text> {
  var lines = List<Text>()
  if now.name != was.name { lines.push("{was.name} is now called {now.name}.") }
  if now.minutes != was.minutes {
    lines.push("{now.name} now takes {duration(now.minutes)}, and took {duration(was.minutes)}.")
  }

  if now.first != was.first { lines.push("{now.name} is {need_now(now.first)} you.") }
  if now.second != was.second {
    lines.push("{now.name} is {need_now(now.second)} your partner.")
  }

  lines
}

table need_now(need: Need) -> Str {
  :essential => "now essential to"
  :optional  => "now optional for"
  :skip      => "no longer wanted by"
}

fn order_of_common_tasks(plan: Plan, other: Plan) -> List<Text> {
  plan.task_ids().filter(id => other.task_ids().has(id))
}
