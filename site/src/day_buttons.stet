// The buttons with which a leader changes the schedule.
import calls
import time { Date }
import widgets/dialog
import ../../src/bookings
import ../../src/days { Day, WaitingDive }
import ./dates { written }
import ./pair_names { names_of, together }

pub view DayButtons(day: Day, all_days: List<Day>) {
  var is_moving = false
  live decision = calls.deciding_on(day.slot)
  live date = written(day.slot.date)
  live names = together(day.names)

  action free() {
    skip if running

    detail = "{@names} will lose the day, and will both be told."
    if await dialog.confirm("Free {@date}?", detail: detail, accept: "Free the day") {
      await Server.bookings.free(@decision.seen)
    }
  }

  <div class="day-buttons screen-only">
    if day.status == :free {
      <button
        class="small"
        aria-label="Remove {@date}"
        on.click={await Server.days.remove(@decision.seen)}
      >
        "Remove"
      </button>
    } else if day.status != :made {
      <a class="button small" href="/schedule/{day.slot.date}/log" aria-label="Log {@date}">
        "Log"
      </a>
      <button class="small" aria-label="Move {@date}" on.click={@is_moving = true}>"Move"</button>
      <button class="small" aria-label="Free {@date}" on.click={free()}>"Free"</button>
    }
  </div>
  if @is_moving {
    <DayPicker
      heading="Move {@names}"
      dates={free_dates(all_days, day.slot.site_id)}
      on.choose={
        await Server.bookings.move(@decision.seen, value)
        @is_moving = false
      }
      on.close={@is_moving = false}
    />
  }
}

pub view BookButton(waiting: WaitingDive, all_days: List<Day>) {
  var is_booking = false
  live dive = waiting.dive
  live heading = "Book {names_of(@dive)} at {waiting.site.details.name}"

  <div class="day-buttons screen-only">
    <button class="small" aria-label={@heading} on.click={@is_booking = true}>"Book"</button>
  </div>
  if @is_booking {
    <DayPicker
      heading={@heading}
      dates={free_dates(all_days, waiting.site.id)}
      on.choose={
        await Server.bookings.book(value, waiting.site.id, @dive.first.id, @dive.second.id)
      }
      on.close={@is_booking = false}
    />
  }
}

fn free_dates(all_days: [Day], site_id: Str) -> List<Date> {
  all_days
    .filter(day => day.status == :free and day.slot.site_id == site_id)
    .map(day => day.slot.date)
}

// Each date is a button, since a select would fall back to another if someone took the chosen one.
view DayPicker(heading: Str, dates: List<Date>, on.choose: Date, on.close) {
  <dialog.Dialog class="day-picker" aria-label="Choose a day" on.close={on.close()}>
    <h2>{heading}</h2>
    if dates.is_empty() { <p>"There's no free day at this site. Add one first."</p> }
    <div class="row free-days">
      for date in dates key date {
        <button on.click={await on.choose(date)}>{written(date)}</button>
      }
    </div>
    <footer><button on.click={on.close()}>"Cancel"</button></footer>
  </dialog.Dialog>
}
