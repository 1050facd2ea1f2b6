// Where a leader logs a day's dive as made.
import calls
import router
import time { Date }
import ../../share/plan { Plan }
import ../../share/wording { duration }
import ../../src/account
import ../../src/days { Day }
import ../../src/dive_log
import ./dates { written }
import ./layout { BackLink, Shell }

view LoggingScreen(date: Date) at "/schedule/{date}/log" in Shell {
  live all_days = await Server.days.schedule()
  live is_leader = await Server.account.is_leader()

  <title>"Log {written(date)}"</title>
  <BackLink href="/schedule">"Schedule"</BackLink>
  <header><h1>"Log {written(date)}"</h1></header>
  match @all_days.first_where(day => day.slot.date == date) {
    none => <p class="empty">"That day isn't on the schedule."</p>
    some(day) if day.status == :made => <p class="empty">
      <a href="/log">"That day's dive is in the log."</a>
    </p>
    some(day) if @is_leader => <LoggingForm day={day}/>
    else => <p class="empty">"Only an expedition leader can log a dive."</p>
  }
}

// It stays if the day's booking changes or goes, so that the note isn't lost.
view LoggingForm(day: Day) {
  live decision = calls.deciding_on(day.slot)

  <form
    class="card logging"
    on.submit={
      await Server.dive_log.record(@decision.seen, form)
      router.push("/log")
    }
  >
    if day.slot.booking is some(booking) {
      <h2>"{day.names.join(" and ")} at {day.site_name}"</h2>
      if day.status == :held {
        <p class="alert warning">"No longer agreed. This is the plan that they last agreed."</p>
      }
      <DoneTasks key={(booking.first_id, booking.second_id)} plan={booking.plan}/>
    } else {
      <p class="alert warning">"This day is free, so there's no dive to log."</p>
    }
    <div><label>"Note" <textarea name="note"></textarea></label></div>
    <small class="muted">"Once the dive is logged, only its note can be corrected."</small>
    <footer>
      <button
        type="button"
        on.click={
          form.reset()
          router.push("/schedule")
        }
      >
        "Cancel"
      </button>
      <button class="primary">"Log as made"</button>
    </footer>
  </form>
}

view DoneTasks(plan: Plan) {
  <fieldset>
    <legend>"Tick the tasks that were done"</legend>
    for step in plan.steps {
      <label>
        <input type="checkbox" name="done_ids" value={step.task_id}/>
        "{step.name}, {duration(step.minutes)}"
      </label>
    }
  </fieldset>
}
