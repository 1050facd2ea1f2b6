// The leader's table of dive sites, and the forms that add and edit one.
import calls
import editing { Draft }
import icons { Icon }
import extra/data_table
import widgets/dialog
import ../../share/catalog { SiteDetails }
import ../../share/wording { duration }
import ../../src/sites { Site }
import ./form_parts { Field, FormButtons }
import ./setup_parts { RowButtons }
import ./unlogged_question { confirm_losing }

pub view SiteTable(all_sites: List<Site>) {
  var is_adding = false
  var edited_id: Text? = none
  live columns = [
    data_table.column("details.name", "Site", cell_class: "wrap"),
    data_table.column("details.depth", "Depth"),
    data_table.column("details.bottom_minutes", "Time on the bottom"),
    data_table.actions_column("Actions", width: 104),
  ]
  live table = data_table.table(all_sites, site => site.id, @columns, is_paged: false)

  <section id="sites">
    <header>
      <h2>"Dive sites"</h2>
      <button on.click={@is_adding = true}><Icon name={icons.plus}/>"Add a site"</button>
    </header>
    <data_table.Table table={@table} label="Dive sites" empty="There are no sites yet.">
      view cell(site, field) {
        match field {
          "details.name" => <strong>{site.details.name}</strong>
          "details.depth" => "{site.details.depth.with_commas()} m"
          "details.bottom_minutes" => "{duration(site.details.bottom_minutes)}"
          else => <SiteButtons site={site} on.change={@edited_id = site.id}/>
        }
      }
    </data_table.Table>
    if @is_adding { <NewSite on.close={@is_adding = false}/> }
    if all_sites.first_where(site => site.id == @edited_id) is some(edited) {
      <SiteEditor site={edited} on.close={@edited_id = none}/>
    }
  </section>
}

view SiteButtons(site: Site, on.change) {
  live name = site.details.name
  live decision = calls.deciding_on(site)

  action remove() {
    skip if running

    warned = await confirm_losing(
      :removing(site.id),
      "Remove {@name}?",
      "Remove site",
      detail: "Its dive days, and everyone's lists and plans for it, go with it. Dives that are already logged stay in the log.",
    ) else return

    await Server.sites.remove(@decision.seen, warned)
  }

  <RowButtons name={@name} on.change={on.change()} on.remove={remove()}/>
}

view NewSite(on.close) {
  var draft = Draft<SiteDetails>.blank()

  <dialog.AlertDialog aria-label="New site" on.close={on.close()}>
    <h2>"New site"</h2>
    <form
      edits={edit @draft}
      key="new site"
      on.submit={
        _ = await Server.sites.add(form)
        on.close()
      }
    >
      <SiteFields details={edit @draft}/>
      <FormButtons on.cancel={on.close()}/>
    </form>
  </dialog.AlertDialog>
}

view SiteEditor(site: Site, on.close) {
  var draft = Draft.of(site.details)

  <dialog.AlertDialog aria-label="Edit site" on.close={on.close()}>
    <h2>"Edit site"</h2>
    <form
      edits={edit @draft}
      key={site.id}
      on.submit={
        await Server.sites.update(site.id, form)
        on.close()
      }
    >
      <SiteFields details={edit @draft}/>
      <small class="muted">
        "If you change the minutes, every pair here will have to accept their plan again."
      </small>
      <FormButtons on.cancel={on.close()}/>
    </form>
  </dialog.AlertDialog>
}

view SiteFields(edit details: Draft<SiteDetails>) {
  <Field label="Name" value={edit @details.name} required autofocus/>
  <div class="field-pair">
    <Field label="Depth in meters" inputmode="numeric" value={edit @details.depth} required/>
    <Field
      label="Minutes on the bottom"
      inputmode="numeric"
      value={edit @details.bottom_minutes}
      required
    />
  </div>
  <div><label>"Description" <textarea value={edit @details.description}></textarea></label></div>
}
