// The dive days in date order, and the agreed dives that are waiting for one.
import icons { Icon }
import locale
import time { Date }
import extra/data_table
import widgets/toasts
import ../../share/plan { Plan }
import ../../share/wording { duration }
import ../../src/account
import ../../src/days { Day, Status, WaitingDive }
import ../../src/sites { Site }
import ./dates { written }
import ./day_buttons { BookButton, DayButtons }
import ./form_parts { Field }
import ./layout { Shell }
import ./pair_names { names_of, together }

view ScheduleScreen() at "/schedule" in Shell {
  live all_days = await Server.days.schedule()
  live waiting = await Server.days.waiting()
  live all_sites = await Server.sites.list()
  live is_leader = await Server.account.is_leader()

  <title>"Schedule"</title>
  <header>
    <h1>"Schedule"</h1>
    <button class="screen-only" on.click={Window.print()}>
      <Icon name={icons.printer}/>"Print"
    </button>
  </header>
  if @is_leader and not @all_sites.is_empty() { <NewDay all_sites={@all_sites}/> }
  <DayTable all_days={@all_days} is_leader={@is_leader}/>
  <WaitingTable waiting={@waiting} all_days={@all_days} is_leader={@is_leader}/>
}

// The site stays chosen, since several days in a row are often at one.
view NewDay(all_sites: List<Site>) {
  // The new row may be far down the schedule.
  action add(date: Date, site_id: Text) {
    skip if running

    await Server.days.add(date, site_id)
    toasts.show("{written(date)} was added.", kind: :success)
  }

  <form class="new-day screen-only" on.submit={add(form)}>
    <Field label="Date" name="date" type="date" required/>
    <div>
      <label>
        "Site"
        <select name="site_id" required>
          for site in all_sites { <option value={site.id}>{site.details.name}</option> }
        </select>
      </label>
    </div>
    <button class="primary"><Icon name={icons.plus}/>"Add a day"</button>
  </form>
}

// The dive's column gets all the room that the others' widths leave.
view DayTable(all_days: List<Day>, is_leader: Bool) {
  live columns = [
    data_table.column("slot.date", "Date", sortable: false, width: 160, cell_class: "wrap"),
    data_table.column("site_name", "Site", sortable: false, width: 140, cell_class: "wrap"),
    data_table.column("status", "Status", sortable: false, width: 136),
    data_table.column("dive", "Dive", cell_class: "wrap", has_data: false),
  ] + buttons_column(is_leader)
  live table = data_table.table(all_days, day => "{day.slot.date}", @columns, is_paged: false)

  <data_table.Table
    id="days"
    class="in-pane"
    table={@table}
    label="Dive days"
    empty="There are no dive days yet."
  >
    view cell(day, field) {
      match field {
        "slot.date" => {
          <strong>{written(day.slot.date)}</strong>
          <small class="muted below">{locale.date(day.slot.date, style: :weekday)}</small>
        }
        "site_name" => "{day.site_name}"
        "status" => <StatusBadge status={day.status}/>
        "dive" => if day.slot.booking is some(booking) {
          <DiveSummary names={together(day.names)} plan={booking.plan}/>
        }
        else => <DayButtons day={day} all_days={all_days}/>
      }
    }
  </data_table.Table>
}

view StatusBadge(status: Status) {
  match status {
    :free => <span class="badge">"Free"</span>
    :booked => <span class="badge success">"Booked"</span>
    :made => <span class="badge primary">"Made"</span>
    :held => {
      <span class="badge warning">"Held"</span>
      <small class="warning below">"No longer agreed"</small>
    }
  }
}

view WaitingTable(waiting: List<WaitingDive>, all_days: List<Day>, is_leader: Bool) {
  live columns = [
    data_table.column("dive", "Dive", cell_class: "wrap", has_data: false),
    data_table.column("site.details.name", "Site", sortable: false, width: 140, cell_class: "wrap"),
  ] + buttons_column(is_leader)
  live table =
    data_table.table(waiting, it => "{it.site.id} {it.dive.first.id}", @columns, is_paged: false)

  <section id="waiting">
    <h2>"Waiting for a day"</h2>
    <data_table.Table
      table={@table}
      label="Waiting dives"
      empty="No agreed dive is waiting for a day."
    >
      view cell(it, field) {
        match field {
          "dive" => <DiveSummary names={names_of(it.dive)} plan={it.dive.plan}/>
          "site.details.name" => "{it.site.details.name}"
          else => <BookButton waiting={it} all_days={all_days}/>
        }
      }
    </data_table.Table>
  </section>
}

fn buttons_column(is_leader: Bool) -> List<data_table.Column> {
  if is_leader { [data_table.actions_column("Actions", width: 184)] } else { [] }
}

view DiveSummary(names: Str, plan: Plan) {
  <div>
    <strong class="names">{names}</strong>
    <small class="muted below tasks">
      "{plan.steps.map(step => step.name).join(", ")} · {duration(plan.minutes())}"
    </small>
  </div>
}
