// The tasks that are in a plan and those that aren't, with the controls that change them.
import calls
import icons { Icon }
import extra/sortable { Sortable }
import ../../share/plan { Need, Plan, Step, minutes_of, moved }
import ../../share/wording { clock, duration }
import ../../src/edits
import ../../src/plans { PlanView }
import ./pair_names { Labels, you_and }
import ./service_mark { ServiceMark }
import ./task_icon { TaskIcon }
import ./timeline { Lane }

// An agreed plan has no controls until they're asked for, so that a slip can't undo the agreement.
pub view StepLists(shown: PlanView, plan: Plan, is_agreed: Bool) {
  var is_unlocked = false
  live decision = calls.deciding_on(plan)
  live may_edit = @is_unlocked or not is_agreed

  <div class="row">
    <h2>"In the plan"</h2>
    if not @may_edit {
      <button class="small end" on.click={@is_unlocked = true}>"Change the plan"</button>
    } else if not shown.is_as_suggested {
      <button
        class="small end"
        on.click={await Server.edits.start_over(shown.site_id, shown.partner_id, @decision.seen)}
      >
        "Back to the suggestion"
      </button>
    }
  </div>
  if is_agreed and @is_unlocked {
    <p class="alert warning">"After any change, you'll both have to accept the plan again."</p>
  }
  if plan.steps.is_empty() {
    <p class="empty">"There are no tasks in this plan."</p>
  } else if @may_edit {
    <EditableSteps shown={shown} plan={plan}/>
  } else {
    <FixedSteps plan={plan} labels={you_and(shown.partner_name)}/>
  }
  if not shown.left_out.is_empty() {
    <h2>"Left out"</h2>
    <ul class="steps left-out">
      for step in shown.left_out {
        <LeftOutStep shown={shown} step={step} spare={plan.spare_minutes()} may_edit={@may_edit}/>
      }
    </ul>
  }
}

// For a pair who have no plan.
pub view OutOfServiceSteps(shown: PlanView) {
  <ul class="steps left-out">
    for step in shown.out_of_service {
      <LeftOutStep shown={shown} step={step} spare={0} may_edit={false}/>
    }
  </ul>
}

pub view FixedSteps(plan: Plan, labels: Labels) {
  <ol class="steps planned">
    for step in plan.steps {
      <li>
        <div class="step">
          <StartTime steps={plan.steps} step={step}/>
          <StepText step={step} labels={labels}/>
        </div>
      </li>
    }
  </ol>
}

view EditableSteps(shown: PlanView, plan: Plan) {
  live steps = with_pending_moves(shown, plan)

  <Sortable
    class="steps planned"
    label="Tasks in the plan"
    items={@steps}
    id={step => step.task_id}
    name={step => step.name}
    on.move={Server.edits.move_task(shown.site_id, shown.partner_id, value.id, value.before)}
  >
    view row(step) {
      <div class="step">
        <StartTime steps={@steps} step={step}/>
        <StepText step={step} labels={you_and(shown.partner_name)}/>
        <RemoveButton shown={shown} step={step}/>
      </div>
    }
  </Sortable>
}

// A dragged task stays where it was dropped while the move is being saved.
fn with_pending_moves(shown: PlanView, plan: Plan) -> List<Step> {
  var steps = copy plan.steps
  for call in Server.edits.move_task.pending {
    if call.args.site_id == shown.site_id and call.args.partner_id == shown.partner_id {
      steps = moved(steps, call.args.task_id, call.args.before)
    }
  }

  steps
}

view RemoveButton(shown: PlanView, step: Step) {
  if step.is_essential() {
    <span
      class="lock muted"
      role="img"
      aria-label="Essential"
      data-tip="An essential task stays in the plan"
    >
      <Icon name={icons.lock}/>
    </span>
  } else {
    <button
      class="ghost icon small remove"
      aria-label="Remove {step.name}"
      on.click={await Server.edits.remove_task(shown.site_id, shown.partner_id, step.task_id)}
    >
      <Icon name={icons.x}/>
    </button>
  }
}

view LeftOutStep(shown: PlanView, step: Step, spare: Int, may_edit: Bool) {
  <li>
    <div class="step">
      <StepText step={step} labels={you_and(shown.partner_name)}/>
      if shown.out_of_service.has(step) {
        <ServiceMark/>
      } else if step.minutes > spare {
        <small class="muted shortfall">"Needs {duration(step.minutes - spare)} more"</small>
      } else if may_edit {
        <button
          class="small"
          aria-label="Add {step.name}"
          on.click={await Server.edits.add_task(shown.site_id, shown.partner_id, step.task_id)}
        >
          <Icon name={icons.plus}/>"Add"
        </button>
      }
    </div>
  </li>
}

view StartTime(steps: List<Step>, step: Step) {
  <time class="muted">{clock(minutes_of(steps[..steps.find(step) else 0]))}</time>
}

pub view StepText(step: Step, labels: Labels) {
  <TaskIcon kind={step.kind}/>
  <div class="step-text">
    <p><strong>{step.name}</strong>" "<span class="muted">{duration(step.minutes)}</span></p>
    <p class="wants">
      <Want name={labels.first} need={step.first} lane={:first}/>
      <Want name={labels.second} need={step.second} lane={:second}/>
    </p>
  </div>
}

view Want(name: Str, need: Need, lane: Lane) {
  if need != :skip {
    <span class="want {lane.class}" class.is-essential={need == :essential}>
      "{name}: {need.name}"
    </span>
  }
}
