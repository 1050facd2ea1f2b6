// The leader's table of standard tasks, and the forms that add and edit one.
import calls
import editing { Draft }
import icons { Icon }
import extra/data_table
import widgets/dialog
import ../../share/catalog { TaskDetails, TaskKind }
import ../../share/wording { duration }
import ../../src/standard_tasks { StandardTask }
import ./form_parts { Field, FormButtons }
import ./service_mark { ServiceMark }
import ./setup_parts { RowButtons }
import ./task_icon { TaskIcon }

pub view TaskTable(all_tasks: List<StandardTask>) {
  var is_adding = false
  var edited_id: Text? = none
  live columns = [
    data_table.column("details.name", "Task", cell_class: "wrap"),
    data_table.column("details.kind", "Kind", width: 112),
    data_table.column("details.minutes", "Takes", width: 112),
    data_table.column("is_out_of_service", "Service", width: 240),
    data_table.actions_column("Actions", width: 104),
  ]
  live table = data_table.table(all_tasks, it => it.id, @columns, is_paged: false)

  <section id="tasks">
    <header>
      <h2>"Standard tasks"</h2>
      <button on.click={@is_adding = true}><Icon name={icons.plus}/>"Add a task"</button>
    </header>
    <data_table.Table
      class="in-pane"
      table={@table}
      label="Standard tasks"
      empty="There are no tasks yet."
    >
      view cell(listed, field) {
        match field {
          "details.name" => <strong class="row">
            <TaskIcon kind={listed.details.kind}/>{listed.details.name}
          </strong>
          "details.kind" => "{listed.details.kind.label}"
          "details.minutes" => "{duration(listed.details.minutes)}"
          "is_out_of_service" => <ServiceSwitch listed={listed}/>
          else => <TaskButtons listed={listed} on.change={@edited_id = listed.id}/>
        }
      }
    </data_table.Table>
    if @is_adding { <NewTask on.close={@is_adding = false}/> }
    if all_tasks.first_where(it => it.id == @edited_id) is some(edited) {
      <TaskEditor listed={edited} on.close={@edited_id = none}/>
    }
  </section>
}

view ServiceSwitch(listed: StandardTask) {
  live name = listed.details.name

  action mark() {
    skip if running

    detail = "Plans at every site will leave it out, and any that had it will need accepting again. Anyone to whom it's essential will have no plan."
    if await dialog.confirm("Mark {@name} out of service?", detail: detail, accept: "Mark it") {
      await Server.standard_tasks.set_out_of_service(listed.id, true)
    }
  }

  <span class="row">
    if listed.is_out_of_service {
      <ServiceMark/>
      <button
        class="small"
        aria-label="Put back {@name}"
        on.click={await Server.standard_tasks.set_out_of_service(listed.id, false)}
      >
        "Put back"
      </button>
    } else {
      <button class="small" aria-label="Mark {@name} out of service" on.click={mark()}>
        "Mark out of service"
      </button>
    }
  </span>
}

view TaskButtons(listed: StandardTask, on.change) {
  live name = listed.details.name
  live decision = calls.deciding_on(listed)

  action remove() {
    skip if running

    if await dialog.confirm("Remove {@name}?", accept: "Remove task", is_destructive: true) {
      await Server.standard_tasks.remove(@decision.seen)
    }
  }

  <RowButtons name={@name} on.change={on.change()} on.remove={remove()}/>
}

view NewTask(on.close) {
  var draft = Draft<TaskDetails>.blank()

  <dialog.AlertDialog aria-label="New task" on.close={on.close()}>
    <h2>"New task"</h2>
    <form
      edits={edit @draft}
      key="new task"
      on.submit={
        _ = await Server.standard_tasks.add(form)
        on.close()
      }
    >
      <TaskFields details={edit @draft}/>
      <FormButtons on.cancel={on.close()}/>
    </form>
  </dialog.AlertDialog>
}

view TaskEditor(listed: StandardTask, on.close) {
  var draft = Draft.of(listed.details)

  <dialog.AlertDialog aria-label="Edit task" on.close={on.close()}>
    <h2>"Edit task"</h2>
    <form
      edits={edit @draft}
      key={listed.id}
      on.submit={
        await Server.standard_tasks.update(listed.id, form)
        on.close()
      }
    >
      <TaskFields details={edit @draft}/>
      <small class="muted">"Pairs whose plan has this task will have to accept it again."</small>
      <FormButtons on.cancel={on.close()}/>
    </form>
  </dialog.AlertDialog>
}

view TaskFields(edit details: Draft<TaskDetails>) {
  <Field label="Name" value={edit @details.name} required autofocus/>
  <div class="field-pair">
    <label>
      "Kind"
      <select value={edit @details.kind}>
        for kind in TaskKind.all { <option value={kind.name}>{kind.label}</option> }
      </select>
    </label>
    <Field label="Minutes" inputmode="numeric" value={edit @details.minutes} required/>
  </div>
}
