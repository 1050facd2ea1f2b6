// Tells someone what has changed since they accepted a plan, so they needn't hunt for it.
import ../share/plan { Need, Plan, Step }
import ../share/wording { duration }

// Returns a line for each difference. There may be none, as when a change was undone.
pub fn between(was: Plan, now: Plan) -> List<Text> {
  var lines = List<Text>()
  if now.bottom_minutes != was.bottom_minutes {
    lines.push(
      "Time on the bottom: {duration(now.bottom_minutes)} instead of {duration(was.bottom_minutes)}"
    )
  }

  for step in was.steps {
    if not now.task_ids().has(step.task_id) { lines.push("Taken out: {step.name}") }
  }

  for step in now.steps {
    if was.steps.first_where(it => it.task_id == step.task_id) is some(earlier) {
      lines.extend(step_changes(earlier, step))
    } else {
      lines.push("Added: {step.name}")
    }
  }

  if order_of_common_tasks(was, now) != order_of_common_tasks(now, was) {
    lines.push("The tasks are in a new order")
  }

  lines
}

fn step_changes(was: Step, now: Step) -> List<Text> {
  var lines = List<Text>()
  if now.name != was.name { lines.push("{was.name}: now called {now.name}") }
  if now.kind != was.kind {
    lines.push("{now.name}: {now.kind.label} instead of {was.kind.label}")
  }

  if now.minutes != was.minutes {
    lines.push("{now.name}: {duration(now.minutes)} instead of {duration(was.minutes)}")
  }

  if now.first != was.first { lines.push("{now.name}: {need_now(now.first)} you") }
  if now.second != was.second {
    lines.push("{now.name}: {need_now(now.second)} your partner")
  }

  lines
}

table need_now(need: Need) -> Str {
  :essential => "now essential to"
  :optional  => "now optional for"
  :skip      => "no longer wanted by"
}

fn order_of_common_tasks(plan: Plan, other: Plan) -> List<Text> {
  plan.task_ids().filter(id => other.task_ids().has(id))
}
