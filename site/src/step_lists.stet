// The tasks that are in a plan, and those that aren't.
import ../../share/plan { Need, Plan, Step, minutes_of }
import ../../share/wording { clock, duration, first_name }
import ../../src/plans { PlanView }
import ./task_icon { TaskIcon }
import ./timeline { Lane }

pub view PlannedSteps(shown: PlanView, plan: Plan) {
  <h2>"In the plan"</h2>
  <ol class="steps planned">
    for at, step in plan.steps {
      <li>
        <div class="step">
          <time class="muted">{clock(minutes_of(plan.steps[..at]))}</time>
          <StepText step={step} first_name="You" second_name={first_name(shown.partner_name)}/>
        </div>
      </li>
    }
  </ol>
}

pub view LeftOut(shown: PlanView, plan: Plan) {
  if not shown.left_out.is_empty() {
    <h2>"Left out"</h2>
    <ul class="steps left-out">
      for step in shown.left_out {
        <li>
          <div class="step">
            <StepText step={step} first_name="You" second_name={first_name(shown.partner_name)}/>
            if step.minutes > plan.spare_minutes() {
              <small class="muted shortfall">
                "Needs {duration(step.minutes - plan.spare_minutes())} more"
              </small>
            }
          </div>
        </li>
      }
    </ul>
  }
}

view StepText(step: Step, first_name: Str, second_name: Str) {
  <TaskIcon kind={step.kind}/>
  <div class="step-text">
    <p><strong>{step.name}</strong>" "<span class="muted">{duration(step.minutes)}</span></p>
    <p class="wants">
      <Want name={first_name} need={step.first} lane={:first}/>
      <Want name={second_name} need={step.second} lane={:second}/>
    </p>
  </div>
}

view Want(name: Str, need: Need, lane: Lane) {
  if need != :skip {
    <span class="want {lane.class}" class.is-essential={need == :essential}>
      "{name}: {need.name}"
    </span>
  }
}
