// The first screen, which has every dive site.
import ../../src/account
import ../../src/notices
import ../../src/overview { Progress, SiteProgress }
import ./facts { SiteFacts }
import ./layout { Shell }
import ./notice_list { NoticeList }
import ./seascape { Seascape }

view SitesScreen() at "/" in Shell {
  live all_sites = await Server.overview.mine()
  live my_notices = await Server.notices.mine()
  live is_leader = await Server.account.is_leader()

  <title>"Dive sites"</title>
  <header>
    <hgroup>
      <h1>"Dive sites"</h1>
      <p>"Choose a site, mark what you need done there, and find someone to share the dive."</p>
    </hgroup>
  </header>
  <NoticeList notices={@my_notices}/>
  if @all_sites.is_empty() {
    <div class="empty">
      <p>"The expedition leader hasn't listed any dive sites yet."</p>
      if @is_leader {
        <a class="button primary" href="/setup">"Set up the expedition"</a>
      }
    </div>
  }
  <ul class="site-cards">
    for listed in @all_sites key listed.site.id { <SiteCard listed={listed}/> }
  </ul>
}

view SiteCard(listed: SiteProgress) {
  live details = listed.site.details

  <li class="card site-card">
    <Seascape class="picture" depth={@details.depth}></Seascape>
    <h2><a href="/sites/{listed.site.id}">{@details.name}</a></h2>
    <SiteFacts details={@details}/>
    <p class="about">{@details.description}</p>
    <p class="progress">
      <ProgressBadge progress={listed.progress}/>
      <small class="muted">{listed.scientists.with_noun("scientist", "scientists")}</small>
    </p>
  </li>
}

view ProgressBadge(progress: Progress) {
  match progress {
    :not_chosen => <span class="primary">"Choose your tasks"</span>
    :no_partners => <span class="badge">"No partners yet"</span>
    :choosing(count, most_saved) => <span class="badge primary">
      "{count.with_noun("partner", "partners")}, saving up to {most_saved} min"
    </span>
    :waiting(name) => <span class="badge warning">"Waiting for {name}"</span>
    :agreed(name) => <span class="badge success">"Diving with {name}"</span>
  }
}
