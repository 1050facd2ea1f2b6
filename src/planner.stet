// Every plan is made here, whether the app suggested its tasks or the pair picked them. So what's
// proved of `fit` holds for any suggestion and any edit.
import ../share/catalog { BottomMinutes }
import ../share/plan { Plan, Step, essential_minutes, has_no_repeats, minutes_of }

// Makes a plan from the tasks that a pair wants, or returns none if their essentials don't fit. It
// has every essential, and each of the `picked` tasks that there's still time for, in that order.
pub fn fit(wanted: [Step], picked: [Text], bottom_minutes: BottomMinutes) -> Plan? {
  proved require has_no_repeats(wanted)

  // A pair has a plan exactly when everything that either of them calls essential fits.
  claim (result is not none)
    == (wanted.sum(step => if step.first == :essential or step.second == :essential {
      step.minutes
    } else {
      0
    }) <= bottom_minutes)

  // Nobody loses an essential, whatever was picked.
  claim if result is some(made) {
    every step in wanted {
      if step.first == :essential or step.second == :essential { made.steps.has(step) }
    }
  }

  // The dive doesn't overrun, and no time goes on a task twice, or on one that nobody asked for.
  claim if result is some(made) {
    made.bottom_minutes == bottom_minutes
      and made.steps.sum(step => step.minutes) <= bottom_minutes
      and made.steps.all_distinct(step => step.task_id)
      and every step in made.steps { wanted.has(step) }
  }

  var spare = bottom_minutes - essential_minutes(wanted)
  if spare < 0 { return none }

  // An essential that wasn't picked goes first.
  in_order = wanted.sorted_by(step => picked.find(step.task_id) else -1)
  var steps = List<Step>()
  for step in in_order {
    if step.is_essential() {
      steps.push(step)
    } else if picked.has(step.task_id) and step.minutes <= spare {
      steps.push(step)
      spare -= step.minutes
    }
  }

  Plan { bottom_minutes, steps }
}
