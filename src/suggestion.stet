// Picks the tasks that the app suggests to a pair. It only proposes, and planner.fit makes the
// plan.
import ../share/plan { Step, minutes_of }

// Returns the ids of the tasks in order. The essentials are first, so that they're done even if the
// dive is cut short. Then come the shared tasks that save the most, and then whatever else fits.
pub fn suggest(wanted: [Step], bottom_minutes: Int) -> List<Text> {
  var picked = wanted.filter(step => step.is_essential()).sorted_by(step => not step.is_shared())
  shared = wanted.filter(step => not step.is_essential() and step.is_shared())
  picked.extend(fullest_choice(shared, bottom_minutes - minutes_of(picked)))

  for _ in 0..wanted.size {
    picked.push(next_solo_task(wanted, picked, bottom_minutes) else break)
  }

  picked.map(step => step.task_id)
}

// Returns the steps that come closest to filling `room`. Taking the longest first isn't enough:
// with an hour to fill, 35 and 25 minutes save more than 45 does.
fn fullest_choice(steps: [Step], room: Int) -> List<Step> {
  // Each total that the steps so far can add up to, and the positions of some that do.
  var ways = Map<Int, List<Int>>()
  ways[0] = []
  for at, step in steps {
    for total in ways.keys() {
      longer = total + step.minutes
      if longer <= room and not ways.has(longer) { ways[longer] = ways[total] + [at] }
    }
  }

  ways[ways.keys().max() else 0].map(at => steps[at])
}

// The turn goes to whoever has had less time to themselves, and they get their longest task that
// fits. If none of theirs does, it's the other's turn.
fn next_solo_task(wanted: [Step], picked: [Step], bottom_minutes: Int) -> Step? {
  spare = bottom_minutes - minutes_of(picked)
  firsts_time = minutes_of(picked.filter(step => step.second == :skip))
  seconds_time = minutes_of(picked.filter(step => step.first == :skip))
  wanted
    .filter(step => not step.is_shared() and not picked.has(step) and step.minutes <= spare)
    .min_by(step => (if step.second == :skip { firsts_time } else { seconds_time }, -step.minutes))
}
