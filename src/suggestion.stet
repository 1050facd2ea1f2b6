// Picks the tasks that the app suggests to a pair. It only proposes, and planner.fit makes the
// plan.
part proofs/suggestion

import ../share/plan { Step, essential_minutes, minutes_of }
import ./planner { chosen_minutes, chosen_saving, is_chosen }

// Returns the ids of the tasks in order. The essentials are first, so that they're done even if the
// dive is cut short. Then come the shared tasks that save the most, and then whatever else fits.
pub fn suggest(wanted: [Step], bottom_minutes: Int) -> List<Text> {
  proved require wanted.all_distinct(step => step.task_id)

  // If the essentials fit, so does the suggestion, and it leaves out nothing that there's time for.
  claim if essential_minutes(wanted) <= bottom_minutes {
    chosen_minutes(wanted, result) <= bottom_minutes and every step in wanted {
      is_chosen(step, result) or chosen_minutes(wanted, result) + step.minutes > bottom_minutes
    }
  }

  // No other choice that has the essentials and fits would save more.
  claim every other: [Text] {
    if chosen_minutes(wanted, other) <= bottom_minutes {
      chosen_saving(wanted, other) <= chosen_saving(wanted, result)
    }
  }

  var picked = best_start(wanted, bottom_minutes)
  spec start = picked
  loop {
    invariant is_selection(picked, wanted) and every step in start { picked.has(step) }
    invariant minutes_of(start) <= minutes_of(picked) <= max(bottom_minutes, minutes_of(start))
    invariant saving(picked) >= saving(start)

    picked.push(next_solo_task(wanted, picked, bottom_minutes) else break)
  }

  task_ids = picked.map(step => step.task_id)
  proof ids_choose_their_steps(wanted, picked, task_ids)
  task_ids
}

// The essentials, and the shared tasks that save the most in the time that those leave.
fn best_start(wanted: [Step], bottom_minutes: Int) -> List<Step> {
  proved require wanted.all_distinct(step => step.task_id)

  claim is_selection(result, wanted)
  claim minutes_of(result) <= max(bottom_minutes, essential_minutes(wanted))
  claim every step in wanted {
    result.has(step)
      or (not step.is_essential()
        and (not step.is_shared() or minutes_of(result) + step.minutes > bottom_minutes))
  }

  claim every other: [Text] {
    if chosen_minutes(wanted, other) <= bottom_minutes {
      chosen_saving(wanted, other) <= saving(result)
    }
  }

  essentials = wanted.filter(step => step.is_essential()).sorted_by(step => not step.is_shared())
  shared = wanted.filter(step => not step.is_essential() and step.is_shared())
  fullest = fullest_choice(shared, bottom_minutes - minutes_of(essentials))
  prove minutes_of(essentials) == essential_minutes(wanted)
  prove saving(essentials) == essential_saving(wanted)
  prove every step in fullest {
    step.is_shared() and not step.is_essential() and wanted.has(step)
  }

  prove saving(fullest) == minutes_of(fullest)
  prove every other: [Text] {
    if chosen_minutes(wanted, other) <= bottom_minutes {
      chosen_saving(wanted, other) <= saving(essentials) + saving(fullest)
    }
  } by {
    split_choice(wanted, shared, other)
  }

  prove every step in shared {
    fullest.has(step)
      or minutes_of(essentials) + minutes_of(fullest) + step.minutes > bottom_minutes
  } by {
    fullest_has_no_room(shared, fullest, step, bottom_minutes - minutes_of(essentials))
  }

  essentials + fullest
}

// Returns the steps that come closest to filling `room`. Taking the longest first isn't enough:
// with an hour to fill, 35 and 25 minutes save more than 45 does.
fn fullest_choice(steps: [Step], room: Int) -> List<Step> {
  proved require steps.all_distinct(step => step.task_id)

  claim is_selection(result, steps)
  claim minutes_of(result) <= max(room, 0)
  claim every other: [Text] {
    if picked_minutes(steps, other) <= room { picked_minutes(steps, other) <= minutes_of(result) }
  }

  // Each total that the steps so far can add up to, and the positions of some that do.
  var ways = Map<Int, List<Int>>()
  ways[0] = []
  for at, step in steps {
    invariant ways.has(0)
    invariant every total, way in ways { total <= max(room, 0) and adds_up(steps, way, at, total) }
    invariant every other: [Text] {
      if picked_minutes(steps[..at], other) <= room { ways.has(picked_minutes(steps[..at], other)) }
    }

    spec earlier = ways
    totals = ways.keys()
    for done, total in totals {
      invariant every sum, way in earlier { ways.get(sum) == way }
      invariant every sum, way in ways { sum <= max(room, 0) and adds_up(steps, way, at + 1, sum) }
      invariant every i in 0..done {
        totals[i] + step.minutes > room or ways.has(totals[i] + step.minutes)
      }

      longer = total + step.minutes
      if longer <= room and not ways.has(longer) { ways[longer] = ways[total] + [at] }
    }

    prove every sum, _ in earlier { sum + step.minutes > room or ways.has(sum + step.minutes) }
    prove every other: [Text] {
      picked_minutes(steps[..at + 1], other)
        == picked_minutes(steps[..at], other)
          + if other.has(step.task_id) { step.minutes } else { 0 }
    }
  }

  ways[ways.keys().max() else 0].map(at => steps[at])
}

// The turn goes to whoever has had less time to themselves, and they get their longest task that
// fits. If none of theirs does, it's the other's turn.
fn next_solo_task(wanted: [Step], picked: [Step], bottom_minutes: Int) -> Step? {
  claim if result is some(next) {
    wanted.has(next)
      and not picked.has(next)
      and minutes_of(picked) + next.minutes <= bottom_minutes
  } else {
    every step in wanted {
      step.is_shared() or picked.has(step) or minutes_of(picked) + step.minutes > bottom_minutes
    }
  }

  spare = bottom_minutes - minutes_of(picked)
  firsts_time = minutes_of(picked.filter(step => step.second == :skip))
  seconds_time = minutes_of(picked.filter(step => step.first == :skip))
  wanted
    .filter(step => not step.is_shared() and not picked.has(step) and step.minutes <= spare)
    .min_by(step => (if step.second == :skip { firsts_time } else { seconds_time }, -step.minutes))
}
