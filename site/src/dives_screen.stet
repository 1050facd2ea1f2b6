// The agreed dives, and a sheet for each that can be printed and taken down.
import avatar { Avatar }
import icons { Icon }
import ../../share/wording { duration }
import ../../src/dives { Dive, SiteDives }
import ../../src/sites
import ./dates { written }
import ./facts { SiteFacts }
import ./layout { BackLink, Shell }
import ./pair_names { labels_of, names_of }
import ./plan_overview { Overview }
import ./step_lists { FixedSteps }
import ./timeline { Timeline }

view DivesScreen() at "/dives" in Shell {
  live board = await Server.dives.board()
  live agreed = @board.flat_map(at_site => at_site.dives)

  <title>"Agreed dives"</title>
  <header>
    <hgroup>
      <h1>"Agreed dives"</h1>
      <p>"A dive is listed for as long as both scientists have accepted its plan."</p>
    </hgroup>
  </header>
  <dl class="stats">
    <div><dt>"Dives agreed"</dt><dd>"{@agreed.size}"</dd></div>
    <div>
      <dt>"Saved by sharing"</dt>
      <dd>"{@agreed.sum(dive => dive.plan.saved_minutes()).with_commas()} min"</dd>
    </div>
    <div>
      <dt>"Partners still needed"</dt><dd>"{@board.sum(at_site => at_site.unpaired.size)}"</dd>
    </div>
  </dl>
  if @board.is_empty() { <p class="empty">"Nobody has chosen a site yet."</p> }
  for at_site in @board key at_site.site.id { <SiteSection at_site={at_site}/> }
}

view SiteSection(at_site: SiteDives) {
  <section class="stack">
    <header>
      <h2>{at_site.site.details.name}</h2>
      <SiteFacts details={at_site.site.details}/>
    </header>
    for dive in at_site.dives key dive.first.id {
      <DiveCard site_id={at_site.site.id} dive={dive}/>
    }
    if not at_site.unpaired.is_empty() {
      <p class="muted unpaired">"Still looking for a partner: {at_site.unpaired.join(", ")}"</p>
    }
  </section>
}

view DiveCard(site_id: Str, dive: Dive) {
  live names = names_of(dive)

  <div class="card dive">
    <div class="row">
      <span class="crew"><Avatar name={dive.first.name}/><Avatar name={dive.second.name}/></span>
      <div>
        <h3>{@names}</h3>
        <small class="muted">
          "{duration(dive.plan.minutes())} planned · {dive.plan.saved_minutes()} min saved"
        </small>
        <DiveDate dive={dive}/>
      </div>
      <a
        class="button end"
        href="/dives/{site_id}/{dive.first.id}/{dive.second.id}"
        aria-label="Dive sheet for {@names}"
      >
        "Dive sheet"
      </a>
    </div>
    <Timeline plan={dive.plan} labels={labels_of(dive.first.name, dive.second.name)}/>
  </div>
}

view DiveDate(dive: Dive) {
  <p class="dive-date">
    if dive.date is some(date) {
      <span class="badge success">"Booked for {written(date)}"</span>
    } else {
      <span class="badge">"Waiting for a day"</span>
    }
  </p>
}

view DiveSheet(
  site_id: Text,
  first_id: Text,
  second_id: Text,
) at "/dives/{site_id}/{first_id}/{second_id}" in Shell {
  live site = await Server.sites.one(site_id)
  live dive = await Server.dives.sheet(site_id, first_id, second_id)
  live heading = "{@site.details.name}: {names_of(@dive)}"
  live labels = labels_of(@dive.first.name, @dive.second.name)

  <title>{@heading}</title>
  <BackLink href="/dives">"Agreed dives"</BackLink>
  <header>
    <hgroup>
      <h1>{@heading}</h1>
      <SiteFacts details={@site.details}/>
      <DiveDate dive={@dive}/>
    </hgroup>
    <button class="screen-only" on.click={Window.print()}>
      <Icon name={icons.printer}/>"Print"
    </button>
  </header>
  <Overview plan={@dive.plan} labels={@labels}/>
  <FixedSteps plan={@dive.plan} labels={@labels}/>
}
