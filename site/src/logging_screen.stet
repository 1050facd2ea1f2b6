// Where a leader logs a day's dive as made.
import calls
import router
import time { Date }
import widgets/dialog
import ../../share/booking { Slot }
import ../../share/plan { Plan, Step }
import ../../share/wording { duration }
import ../../src/account
import ../../src/days { Day }
import ../../src/dive_log
import ./dates { written }
import ./layout { BackLink, Shell }
import ./pair_names { together }

view LoggingScreen(date: Date) at "/schedule/{date}/log" in Shell {
  live all_days = await Server.days.schedule()
  live is_leader = await Server.account.is_leader()

  <title>"Log {written(date)}"</title>
  <BackLink href="/schedule">"Schedule"</BackLink>
  <header><h1>"Log {written(date)}"</h1></header>
  match @all_days.first_where(day => day.slot.date == date) {
    none => <p class="empty">"That day isn't on the schedule."</p>
    some(day) if day.status == :made => <p class="empty">
      <a href="/log">"That day's dive is in the log."</a>
    </p>
    some(day) if @is_leader => <LoggingForm day={day}/>
    else => <p class="empty">"Only an expedition leader can log a dive."</p>
  }
}

// It stays if the day's booking changes or goes, so that the note isn't lost.
view LoggingForm(day: Day) {
  live decision = calls.deciding_on(day.slot)

  fn log(seen: calls.Seen<Slot>, done_ids: List<Text>, note: dive_log.Note) {
    // A free day has nothing to ask about, and the server says why it can't be logged.
    if day.slot.booking is some(booking) {
      is_sure = await dialog.confirm(
        "Log {written(day.slot.date)} as made?",
        detail: "{who_dived(day)}.\n\n{outcome(booking.plan, done_ids)}\n\nOnly the note can be corrected afterward.",
        accept: "Log the dive",
        decline: "Go back",
        is_destructive: true,
      )

      if not is_sure { return }
    }

    await Server.dive_log.record(seen, done_ids, note)
    router.push("/log")
  }

  <form class="card logging" on.submit={await log(@decision.seen, form)}>
    if day.slot.booking is some(booking) {
      <h2>{who_dived(day)}</h2>
      if day.status == :held {
        <p class="alert warning">"No longer agreed. This is the plan that they last agreed."</p>
      }
      <DoneTasks key={(booking.first_id, booking.second_id)} plan={booking.plan}/>
    } else {
      <p class="alert warning">"This day is free, so there's no dive to log."</p>
    }
    <div><label>"Note" <textarea name="note"></textarea></label></div>
    <small class="muted">"Once the dive is logged, only its note can be corrected."</small>
    <footer>
      <button
        type="button"
        on.click={
          form.reset()
          router.push("/schedule")
        }
      >
        "Cancel"
      </button>
      <button class="primary">"Log as made"</button>
    </footer>
  </form>
}

fn who_dived(day: Day) -> Text { "{together(day.names)} at {day.site_name}" }

fn outcome(plan: Plan, done_ids: [Text]) -> Text {
  done = plan.steps.filter(step => done_ids.has(step.task_id))
  not_done = plan.steps.filter(step => not done_ids.has(step.task_id))
  "Done: {task_names(done)}.\nNot done: {task_names(not_done)}."
}

fn task_names(steps: [Step]) -> Text {
  if steps.is_empty() { "none" } else { steps.map(step => step.name).join(", ") }
}

view DoneTasks(plan: Plan) {
  // Enter on a tick is a slip for the space bar, so it doesn't send the form.
  <fieldset on.keydown.enter.prevent={}>
    <legend>"Tick the tasks that were done"</legend>
    for step in plan.steps {
      <label>
        <input type="checkbox" name="done_ids" value={step.task_id}/>
        "{step.name}, {duration(step.minutes)}"
      </label>
    }
  </fieldset>
}
