// Where a leader lists the dive sites.
import calls
import ../../src/account
import ../../src/sites
import ./layout { Shell }
import ./setup_sites { SiteTable }

view SetupScreen() at "/setup" in Shell {
  live is_leader = await Server.account.is_leader()
  live all_sites = await Server.sites.list()

  <title>"Expedition setup"</title>
  <h1>"Expedition setup"</h1>
  if @is_leader {
    <SiteTable all_sites={@all_sites}/>
  } else {
    <p class="empty">"Only an expedition leader can change the sites and tasks."</p>
  }
}
