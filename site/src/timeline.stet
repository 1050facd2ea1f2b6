// A plan drawn to scale. Each scientist has a lane, and a task that both want spans the two.
import ../../share/plan { Plan, Step, minutes_of }
import ../../share/wording { duration }
import ./pair_names { Labels }

pub table Lane | class: Literal {
  first        | "lane-first"
  second       | "lane-second"
  both         | "lane-both"
}

pub fn lane_of(step: Step) -> Lane {
  if step.is_shared() { :both } else if step.first != :skip { :first } else { :second }
}

pub view Timeline(plan: Plan, labels: Labels) {
  fn percent(minutes: Int) -> F64 {
    (F64(minutes) * 1000.0 / F64(plan.bottom_minutes)).round() / 10.0
  }

  <div
    class="timeline"
    role="img"
    aria-label="{duration(plan.minutes())} of {duration(plan.bottom_minutes)}: {plan.steps.map(step => step.name).join(", ")}"
  >
    <div class="lane-names"><span>{labels.first}</span><span>{labels.second}</span></div>
    <div class="track">
      for at, step in plan.steps {
        <span
          class="block {lane_of(step).class}"
          class.is-optional={not step.is_essential()}
          style.left="{percent(minutes_of(plan.steps[..at]))}%"
          style.width="{percent(step.minutes)}%"
          data-tip="{step.name}, {duration(step.minutes)}"
        >
          <span>{step.name}</span>
        </span>
      }
    </div>
    <div class="hours">
      for hour in 0..=plan.bottom_minutes / 60 {
        <span style.left="{percent(hour * 60)}%">"{hour} h"</span>
      }
    </div>
  </div>
}

pub view Legend(labels: Labels) {
  <p class="legend">
    <span><i class="lane-both"></i>"Shared"</span>
    <span><i class="lane-first"></i>{labels.first}</span>
    <span><i class="lane-second"></i>{labels.second}</span>
    <span><i class="lane-both is-optional"></i>"Faded tasks are optional"</span>
  </p>
}
