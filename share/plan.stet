// What a dive's plan is made of.
import ./catalog { BottomMinutes, TaskKind, TaskMinutes }

// How much a scientist wants a task.
pub table Need | label: Str {
  skip         | "Skip"
  optional     | "Optional"
  essential    | "Essential"
}

// A task, and how much each of a pair wants it.
pub data Step {
  key task_id: Text,
  name: Text,
  kind: TaskKind,
  minutes: TaskMinutes,
  first: Need,
  second: Need,
} where first != :skip or second != :skip

pub fn Step.is_essential(self) -> Bool { @first == :essential or @second == :essential }
pub fn Step.is_shared(self) -> Bool { @first != :skip and @second != :skip }

pub fn minutes_of(steps: [Step]) -> Int { steps.sum(step => step.minutes) }

pub fn essential_minutes(steps: [Step]) -> Int {
  steps.sum(step => if step.is_essential() { step.minutes } else { 0 })
}

pub fn has_no_repeats(steps: [Step]) -> Bool {
  claim result == steps.all_distinct(step => step.task_id)

  for at, step in steps {
    if steps[..at].any(earlier => earlier.task_id == step.task_id) { return false }
  }

  true
}

// The tasks of one dive, in order. No Plan can be too long, or have a task twice.
pub data Plan { bottom_minutes: BottomMinutes, steps: List<Step> }
  where minutes_of(steps) <= bottom_minutes and has_no_repeats(steps)

pub fn Plan.minutes(self) -> Int { minutes_of(@steps) }
pub fn Plan.spare_minutes(self) -> Int { @bottom_minutes - @minutes() }
pub fn Plan.task_ids(self) -> List<Text> { @steps.map(step => step.task_id) }

pub fn Plan.saved_minutes(self) -> Int {
  // It's how much longer the same work would take if each of them dived alone.
  claim result
    == @steps.sum(step => if step.first != :skip { step.minutes } else { 0 })
      + @steps.sum(step => if step.second != :skip { step.minutes } else { 0 })
      - @steps.sum(step => step.minutes)

  @steps.sum(step => if step.is_shared() { step.minutes } else { 0 })
}

// Puts one step just before another, or last. If either has gone, the order stays as it is.
pub fn moved(steps: [Step], task_id: Str, before: Str?) -> List<Step> {
  step = steps.first_where(it => it.task_id == task_id) else return steps
  var rest = steps.filter(it => it.task_id != task_id)
  at = if before is none {
    rest.size
  } else {
    rest.find_where(it => it.task_id == before) else return steps
  }

  rest.insert(at, step)
  rest
}
