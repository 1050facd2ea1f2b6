// Every plan is made here, whether the app suggested its tasks or the pair picked them. So what's
// proved of `fit` holds for any suggestion and any edit.
import ../share/catalog { BottomMinutes }
import ../share/plan { Plan, Step, essential_minutes, has_no_repeats, minutes_of }

// Makes a plan from the tasks that a pair wants, or returns none if their essentials don't fit. It
// has every essential, and each of the `picked` tasks that there's still time for, in that order.
pub fn fit(wanted: [Step], picked: [Text], bottom_minutes: BottomMinutes) -> Plan? {
  proved require has_no_repeats(wanted)

  // A pair has a plan exactly when everything that either of them calls essential fits.
  claim (result is not none)
    == (wanted.sum(step => if step.first == :essential or step.second == :essential {
      step.minutes
    } else {
      0
    }) <= bottom_minutes)

  // Nobody loses an essential, whatever was picked.
  claim if result is some(made) {
    every step in wanted {
      if step.first == :essential or step.second == :essential { made.steps.has(step) }
    }
  }

  // The dive doesn't overrun, and no time goes on a task twice, or on one that nobody asked for.
  claim if result is some(made) {
    made.bottom_minutes == bottom_minutes
      and made.steps.sum(step => step.minutes) <= bottom_minutes
      and made.steps.all_distinct(step => step.task_id)
      and every step in made.steps { wanted.has(step) }
  }

  // A task that was picked is only left out for lack of time, and no other optional one is put in.
  claim if result is some(made) {
    every step in wanted {
      if made.steps.has(step) {
        is_chosen(step, picked)
      } else {
        not picked.has(step.task_id)
          or made.steps.sum(it => it.minutes) + step.minutes > bottom_minutes
      }
    }
  }

  // So if there's time for all that was picked, the plan has it all.
  claim if result is some(made) and chosen_minutes(wanted, picked) <= bottom_minutes {
    every step in wanted { made.steps.has(step) == is_chosen(step, picked) }
  }

  // The tasks are in the order that they were picked.
  claim if result is some(made) {
    every i in 0..made.steps.size {
      every j in i..made.steps.size { place(made.steps[i], picked) <= place(made.steps[j], picked) }
    }
  }

  var spare = bottom_minutes - essential_minutes(wanted)
  if spare < 0 { return none }

  // An essential that wasn't picked goes first.
  in_order = wanted.sorted_by(step => picked.find(step.task_id) else -1)
  var steps = List<Step>()
  for at, step in in_order {
    invariant spare == bottom_minutes - minutes_of(steps) - essential_minutes(in_order[at..])
    invariant every kept in steps { is_chosen(kept, picked) }
    invariant every i in 0..at {
      steps.has(in_order[i])
        or not is_chosen(in_order[i], picked)
        or (not in_order[i].is_essential() and in_order[i].minutes > spare)
    }

    invariant if chosen_minutes(in_order, picked) <= bottom_minutes {
      minutes_of(steps) + chosen_minutes(in_order[at..], picked) == chosen_minutes(in_order, picked)
        and every i in 0..at { steps.has(in_order[i]) or not is_chosen(in_order[i], picked) }
    }

    invariant every i in 0..steps.size {
      (every j in i..steps.size { place(steps[i], picked) <= place(steps[j], picked) })
        and every j in at..in_order.size { place(steps[i], picked) <= place(in_order[j], picked) }
    }

    prove essential_minutes(in_order[at + 1..]) <= chosen_minutes(in_order[at + 1..], picked)
    if step.is_essential() {
      steps.push(step)
    } else if picked.has(step.task_id) and step.minutes <= spare {
      steps.push(step)
      spare -= step.minutes
    }
  }

  Plan { bottom_minutes, steps }
}

// ## What the claims above mean

// An essential is chosen whether or not it was picked.
pub spec fn is_chosen(step: Step, picked: [Text]) -> Bool {
  step.first == :essential or step.second == :essential or picked.has(step.task_id)
}

pub spec fn chosen_minutes(wanted: [Step], picked: [Text]) -> Int {
  wanted.sum(step => if is_chosen(step, picked) { step.minutes } else { 0 })
}

pub spec fn chosen_saving(wanted: [Step], picked: [Text]) -> Int {
  wanted.sum(step => if is_chosen(step, picked) and step.first != :skip and step.second != :skip {
    step.minutes
  } else {
    0
  })
}

pub spec fn place(step: Step, picked: [Text]) -> Int { picked.find(step.task_id) else -1 }

// ## Lemmas

// If `steps` are the chosen tasks in some order, they take and save what those do.
pub proof fn chosen_totals(wanted: [Step], steps: [Step], picked: [Text]) {
  require wanted.all_distinct(step => step.task_id), steps.all_distinct(step => step.task_id)
  require every step in steps { wanted.has(step) }
  require every step in wanted { steps.has(step) == is_chosen(step, picked) }

  claim chosen_minutes(wanted, picked) == steps.sum(step => step.minutes)
  claim chosen_saving(wanted, picked)
    == steps.sum(step => if step.is_shared() { step.minutes } else { 0 })

  spec chosen = wanted.filter(step => is_chosen(step, picked))
  prove is_permutation(chosen, steps)
  prove chosen_minutes(wanted, picked) == chosen.sum(step => step.minutes)
  prove chosen_saving(wanted, picked)
    == chosen.sum(step => if step.is_shared() { step.minutes } else { 0 })
}

// Picking the tasks of a plan gives that very plan.
pub proof fn picking_a_plan_gives_it(wanted: [Step], plan: Plan, picked: [Text]) {
  require wanted.all_distinct(step => step.task_id)
  require picked == plan.steps.map(step => step.task_id)
  require every step in plan.steps { wanted.has(step) }
  require every step in wanted { plan.steps.has(step) or not step.is_essential() }

  claim if fit(wanted, picked, plan.bottom_minutes) returns made { made == plan }

  chosen_totals(wanted, plan.steps, picked)

  prove every i in 0..plan.steps.size { place(plan.steps[i], picked) == i }
  again = fit(wanted, picked, plan.bottom_minutes) else return
  same_members_sorted(again.steps, plan.steps, (a, b) => place(a, picked) < place(b, picked))
}
