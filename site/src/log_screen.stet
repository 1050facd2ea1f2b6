// The dives that were made, and how many each scientist has.
import editing { Draft }
import icons { Icon }
import extra/data_table
import widgets/dialog
import ../../src/account
import ../../src/dive_log { LogEntry, Tally }
import ./dates { written }
import ./facts { DiveFacts }
import ./form_parts { FormButtons }
import ./layout { Shell }
import ./pair_names { labels_of, together }
import ./step_lists { StepText }

view LogScreen() at "/log" in Shell {
  live entries = await Server.dive_log.entries()
  live tallies = await Server.dive_log.tallies()
  live is_leader = await Server.account.is_leader()

  <title>"Dive log"</title>
  <h1>"Dive log"</h1>
  <div class="with-aside">
    <div class="stack entries">
      if @entries.is_empty() { <p class="empty">"No dive has been logged yet."</p> }
      for entry in @entries row_height 400 { <EntryCard entry={entry} is_leader={@is_leader}/> }
    </div>
    <TallyTable tallies={@tallies}/>
  </div>
}

view EntryCard(entry: LogEntry, is_leader: Bool) {
  var is_correcting = false
  live labels = labels_of(entry.first.name, entry.second.name)

  <div class="card stack entry">
    <hgroup>
      <h2>"{written(entry.date)}: {entry.site_name}"</h2>
      <p class="names">{together([entry.first.name, entry.second.name])}</p>
      <DiveFacts depth={entry.depth} bottom_minutes={entry.plan.bottom_minutes}/>
    </hgroup>
    <ol class="logged-steps">
      for step in entry.plan.steps {
        <li>
          <StepText step={step} labels={@labels}/>
          if entry.done_ids.has(step.task_id) {
            <span class="outcome success"><Icon name={icons.circle_check}/>"Done"</span>
          } else {
            <span class="outcome muted"><Icon name={icons.circle_dashed}/>"Not done"</span>
          }
        </li>
      }
    </ol>
    if not entry.note.is_blank() { <p class="note">{entry.note}</p> }
    if is_leader {
      <button
        class="small screen-only"
        aria-label="Correct the note for {written(entry.date)}"
        on.click={@is_correcting = true}
      >
        <Icon name={icons.pencil}/>"Correct the note"
      </button>
    }
    if @is_correcting {
      <NoteEditor entry={entry} on.close={@is_correcting = false}/>
    }
  </div>
}

view NoteEditor(entry: LogEntry, on.close) {
  var draft = Draft.of(entry.note)

  <dialog.AlertDialog aria-label="Correct the note" on.close={on.close()}>
    <h2>{written(entry.date)}</h2>
    <form
      edits={edit @draft}
      key={entry.date}
      on.submit={
        await Server.dive_log.correct_note(entry.date, form)
        on.close()
      }
    >
      <div><label>"Note" <textarea value={edit @draft} autofocus></textarea></label></div>
      <FormButtons on.cancel={on.close()}/>
    </form>
  </dialog.AlertDialog>
}

view TallyTable(tallies: List<Tally>) {
  live columns = [
    data_table.column("name", "Scientist", cell_class: "wrap"),
    data_table.column("dives", "Dives made"),
  ]
  live table = data_table.table(tallies, tally => tally.id, @columns, is_paged: false)

  <data_table.Table
    id="tallies"
    table={@table}
    label="Dives made"
    empty="Nobody has chosen a site yet."
    cards={false}
  />
}
