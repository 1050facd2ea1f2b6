// The steps that prove the claims in suggestion.stet.
part of suggestion

spec fn picked_minutes(steps: [Step], picked: [Text]) -> Int {
  steps.sum(step => if picked.has(step.task_id) { step.minutes } else { 0 })
}

// `way` has the positions of some different steps before `end`, which take `total` minutes.
spec fn adds_up(steps: [Step], way: [Int], end: Int, total: Int) -> Bool {
  (every at in way { 0 <= at < end <= steps.size })
    and way.all_distinct(at => at)
    and way.sum(at => steps[at].minutes) == total
}

spec fn saving(steps: [Step]) -> Int {
  steps.sum(step => if step.is_shared() { step.minutes } else { 0 })
}

spec fn essential_saving(wanted: [Step]) -> Int {
  wanted.sum(step => if step.is_essential() and step.is_shared() { step.minutes } else { 0 })
}

// They're some of the wanted steps, with none twice.
spec fn is_selection(steps: [Step], wanted: [Step]) -> Bool {
  steps.all_distinct(step => step.task_id) and every step in steps { wanted.has(step) }
}

// Any choice is the essentials, some of the shared optional tasks, and others that save nothing.
proof fn split_choice(wanted: [Step], shared: [Step], picked: [Text]) {
  require shared == wanted.filter(step => not step.is_essential() and step.is_shared())

  claim chosen_minutes(wanted, picked) >= essential_minutes(wanted) + picked_minutes(shared, picked)
  claim chosen_saving(wanted, picked) == essential_saving(wanted) + picked_minutes(shared, picked)
}

// If another step fitted beside the fullest choice, that would make a fuller one.
proof fn fullest_has_no_room(shared: [Step], fullest: [Step], step: Step, room: Int) {
  require shared.all_distinct(it => it.task_id), every it in shared { not it.is_essential() }
  require is_selection(fullest, shared), shared.has(step)
  require every other: [Text] {
    if picked_minutes(shared, other) <= room {
      picked_minutes(shared, other) <= minutes_of(fullest)
    }
  }

  claim fullest.has(step) or minutes_of(fullest) + step.minutes > room

  if fullest.has(step) { return }
  spec more = fullest + [step]
  spec other = more.map(it => it.task_id)
  ids_choose_their_steps(shared, more, other)

  // The `every` above is over lists that code could hold, so this one mustn't be too long.
  pigeonhole(more, it => it, shared)
  prove other.size <= shared.size
}

proof fn ids_choose_their_steps(wanted: [Step], steps: [Step], picked: [Text]) {
  require wanted.all_distinct(step => step.task_id), is_selection(steps, wanted)
  require picked == steps.map(step => step.task_id)
  require every step in wanted { steps.has(step) or not step.is_essential() }

  claim every step in wanted { is_chosen(step, picked) == steps.has(step) }
  claim chosen_minutes(wanted, picked) == steps.sum(step => step.minutes)
  claim chosen_saving(wanted, picked) == saving(steps)

  planner.chosen_totals(wanted, steps, picked)
}
