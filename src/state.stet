// What the server saves, and the rules that it follows. Rows are held in memory, and each change is
// synced to a log on disk before the reply is sent.
import unicode
import server/members
import server/saved_state
import server/store
import ../share/catalog { Description, SiteDetails, TaskDetails }
import ../share/plan { Need }
import ./roles { Role }

// A form shows the message that follows each `where`.
pub type UserName = Text
  where not it.is_blank() and it.char_count() <= 100, "Enter a name of up to 100 characters."

pub data SiteRow { details: SiteDetails }

// No two sites have the same name, however it's spaced or capitalized.
pub data SiteIndexes { name: store.Index<Text> }

pub SiteIndexes is store.Indexes<Text, SiteRow> {
  fn add_keys(edit self, _id: Text, site: SiteRow) {
    @name.add_unique(unicode.name_key(site.details.name))
  }
}

pub data TaskRow { details: TaskDetails }

// Nor do two tasks.
pub data TaskIndexes { name: store.Index<Text> }

pub TaskIndexes is store.Indexes<Text, TaskRow> {
  fn add_keys(edit self, _id: Text, row: TaskRow) {
    @name.add_unique(unicode.name_key(row.details.name))
  }
}

// What one scientist wants at one site. `needs` is by task id, and leaves out the tasks they skip.
pub data ListRow { goal: Description, needs: Map<Text, Need> }

pub fn ListRow.need(self, task_id: Str) -> Need { @needs.get(task_id) else :skip }

pub type State {
  // By user id. Show these to others, and not email addresses.
  pub names: store.Table<Text, UserName> = store.Table(),
  pub sites: store.Table<Text, SiteRow, store.InMemory, SiteIndexes> = store.Table(),  // by id
  pub tasks: store.Table<Text, TaskRow, store.InMemory, TaskIndexes> = store.Table(),  // by id
  pub lists: store.Table<(Text, Text), ListRow> = store.Table(),  // by site and scientist
}

pub State is store.Tables

pub const database = saved_state.Database<State>.new()

// Users sign in with an email address that they've shown is theirs. Their session is in a cookie.
pub const store_options: saved_state.Options = saved_state.Options {
  members: members.Options {
    token_transport: :cookie,
    names: :confirmed_emails,
    // So that an admin who leaves can be removed by another. Any admin can then demote or disable
    // the rest.
    top_role: Role.admin.rank(),
  },
}

pub State is saved_state.Stored {
  keeps_members = true
  keeps_jobs = true
  staff_role = Role.leader.rank()  // The lowest rank for an export that takes `Staff`.

  // This runs after every change, whichever mutation, job or sign-up made it. If a rule is broken,
  // nothing is saved.
  fn rules(before: State, after: State, edit tx: saved_state.Tx) {
    // A new table won't compile until it's listed here.
    State { names, sites, tasks, lists } = after
    is_leader = tx.role >= Role.leader.rank()

    only_own_name = names.all_changes(before.names, (member_id, _, _) => member_id == tx.user_id)
    tx.guard_rule("only a leader can set someone else's name", only_own_name or is_leader)

    same_sites = sites.all_changes(before.sites, (_, _, _) => false)
    same_tasks = tasks.all_changes(before.tasks, (_, _, _) => false)
    tx.guard_rule(
      "only a leader changes the sites and tasks",
      is_leader or (same_sites and same_tasks),
    )

    only_own_lists = lists.all_changes(before.lists, (key, _, list) => {
      key.1 == tx.user_id or (is_leader and list is none)
    })

    tx.guard_rule("only its owner changes a list, though a leader may remove it", only_own_lists)
  }

  fn invariants(before: State, after: State, edit checks: saved_state.Checks) {
    State { sites, tasks, lists, .. } = after

    lists_are_known = lists.all_changes(before.lists, (key, _, list) => {
      saved = list else return true
      sites.has(key.0) and saved.needs.all((task_id, _) => tasks.has(task_id))
    })

    checks.guard_rule("a list's site and tasks exist", lists_are_known)

    no_lists_left =
      sites.all_changes(before.sites, (id, _, _) => sites.has(id) or lists.count_under(id) == 0)
    checks.guard_rule("a site's lists are removed with it", no_lists_left)

    wanted_tasks_stay = tasks.all_changes(before.tasks, (id, _, _) => {
      tasks.has(id) or not lists.all().values().any(list => list.needs.has(id))
    })

    checks.guard_rule("a task isn't removed while someone wants it", wanted_tasks_stay)
  }
}
