// The first screen, which has every dive site.
import icons { Icon }
import ../../share/catalog { SiteDetails }
import ../../share/wording { duration }
import ../../src/account
import ../../src/notices
import ../../src/sites { Site }
import ./layout { Shell }
import ./notice_list { NoticeList }

view SitesScreen() at "/" in Shell {
  live all_sites = await Server.sites.list()
  live my_notices = await Server.notices.mine()
  live is_leader = await Server.account.is_leader()

  <title>"Dive sites"</title>
  <header>
    <hgroup>
      <h1>"Dive sites"</h1>
      <p>"Choose a site, mark what you need done there, and find someone to share the dive."</p>
    </hgroup>
  </header>
  <NoticeList notices={@my_notices}/>
  if @all_sites.is_empty() {
    <div class="empty">
      <p>"The expedition leader hasn't listed any dive sites yet."</p>
      if @is_leader {
        <a class="button primary" href="/setup">"Set up the expedition"</a>
      }
    </div>
  }
  <ul class="site-cards">
    for listed in @all_sites { <SiteCard site={listed}/> }
  </ul>
}

view SiteCard(site: Site) {
  <li class="card site-card">
    <h2><a href="/sites/{site.id}">{site.details.name}</a></h2>
    <SiteFacts details={site.details}/>
    <p class="muted">{site.details.description}</p>
  </li>
}

pub view SiteFacts(details: SiteDetails) {
  <p class="facts">
    <span><Icon name={icons.arrow_down_to_line}/>"{details.depth.with_commas()} m deep"</span>
    <span><Icon name={icons.timer}/>"{duration(details.bottom_minutes)} on the bottom"</span>
  </p>
}
