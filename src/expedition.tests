// A small expedition for scenes to start from, with figures that are easy to work out by hand.
import calls { Edit }
import server/scenarios { TestClient }
import ../share/catalog { SiteDetails, TaskDetails }
import ../share/plan { Need }
import ./account { signed_in }
import ./lists { Mark, Wishes }
import ./people { invited }
import ./sites
import ./standard_tasks { StandardTask }

const task_minutes = [
  ("Survey", 60),
  ("Mosaic", 70),
  ("Fluids", 45),
  ("Cores", 35),
  ("Rocks", 30),
  ("Mussels", 25),
  ("Probe", 15),
]

// It has one site, Rainbow, with three hours on the bottom, and the tasks above.
pub data Expedition { leader: TestClient, site_id: Text }

pub data Diver { client: TestClient, id: Text, site_id: Text }

pub fn set_up() -> Expedition {
  leader = signed_in("admin")
  for (name, minutes) in task_minutes {
    _ = leader.send(Server.standard_tasks.add(TaskDetails { name, minutes }))
  }

  rainbow = SiteDetails { name: "Rainbow", description: "", depth: 2_300, bottom_minutes: 180 }
  Expedition { site_id: leader.send(Server.sites.add(rainbow)), leader }
}

// Returns a new scientist, who has chosen the site if any tasks are given.
pub fn Expedition.diver(self, name: Str, essential: [Str] = [], optional: [Str] = []) -> Diver {
  (client, id) = invited(name)
  diver = Diver { client, id, site_id: @site_id }
  if essential.size + optional.size > 0 { diver.mark(essential, optional: optional) }
  diver
}

pub fn Expedition.standard(self, name: Str) -> StandardTask {
  listed = @leader.send(Server.standard_tasks.list())
  listed.first_where(it => it.details.name == name) else panic("there's no such task")
}

// Replaces their list.
pub fn Diver.mark(self, essential: [Str], optional: [Str] = [], goal: Str = "") {
  list = @client.send(Server.lists.mine(@site_id))
  marks = list.choices.map(choice => {
    name = choice.details.name
    need: Need = if essential.has(name) {
      :essential
    } else if optional.has(name) {
      :optional
    } else {
      :skip
    }

    Mark { task_id: choice.id, need }
  })

  _ = @client.send(Server.lists.save(@site_id, Edit.of(list.wishes, Wishes { goal, marks })))
}

pub fn Diver.wishes(self) -> Wishes { @client.send(Server.lists.mine(@site_id)).wishes }
