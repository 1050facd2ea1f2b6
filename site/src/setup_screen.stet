// Where a leader lists the dive sites and the standard tasks.
import ../../src/account
import ../../src/examples
import ../../src/sites
import ../../src/standard_tasks
import ./layout { Shell }
import ./setup_sites { SiteTable }
import ./setup_tasks { TaskTable }

view SetupScreen() at "/setup" in Shell {
  live is_leader = await Server.account.is_leader()
  live all_sites = await Server.sites.list()
  live all_tasks = await Server.standard_tasks.list()

  <title>"Expedition setup"</title>
  <h1>"Expedition setup"</h1>
  if @is_leader {
    if @all_sites.is_empty() and @all_tasks.is_empty() {
      <div class="empty">
        <p>
          "Add your own sites and tasks below, or start from a cruise on the Mid-Atlantic Ridge."
        </p>
        <button class="primary" on.click={await Server.examples.load()}>"Load the examples"</button>
      </div>
    }
    <SiteTable all_sites={@all_sites}/>
    <TaskTable all_tasks={@all_tasks}/>
  } else {
    <p class="empty">"Only an expedition leader can change the sites and tasks."</p>
  }
}
