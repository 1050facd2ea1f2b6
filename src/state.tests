// These tests break each rule in `State.rules` on purpose. The mutations never do, so nothing else
// would notice if a rule were weakened or removed.

const leader = Role.leader.rank()

fn site_row(bottom_minutes: Int) -> SiteRow {
  SiteRow { details: SiteDetails { name: "Vent", description: "", depth: 900, bottom_minutes } }
}

fn task_row(name: Str, minutes: Int) -> TaskRow {
  TaskRow { details: TaskDetails { name, minutes } }
}

fn list_row(task_id: Str, need: Need) -> ListRow {
  var needs = Map<Text, Need>()
  needs[task_id] = need
  ListRow { goal: "", needs }
}

fn sample_state() -> State {
  var sample = State {}
  sample.sites.insert("vent", site_row(100))
  sample.tasks.insert("cores", task_row("Cores", 30))
  sample.lists.insert(("vent", "ann"), list_row("cores", :essential))
  sample
}

// Returns the name of the rule that stops `user_id` from making this edit to the sample, or "".
fn broken_rule(user_id: Str, role: Int = 0, make_edit: fn(edit State)) -> Text {
  before = sample_state()
  var after = copy before, tx = saved_state.fake_tx(user_id, Moment.epoch(), role)
  make_edit(edit after)
  saved_state.run_rules(before, after, edit tx)
  if tx.broken_rule is some(broken) { "{broken.text()}" } else { "" }
}

test "only a leader can set someone else's name" {
  expect broken_rule("ann", db => db.names.put("ann", "Ann")) == ""
  expect broken_rule("bo", leader, db => db.names.put("ann", "Ann")) == ""
  expect broken_rule("bo", db => db.names.put("ann", "Ann")).contains("someone else's name")
}

test "only a leader changes the sites" {
  id = each("vent", "seep")
  expect broken_rule("lee", leader, db => db.sites.put(id, site_row(90))) == ""
  expect broken_rule("ann", db => db.sites.put(id, site_row(90))).contains("only a leader")
  expect broken_rule("ann", db => db.sites.remove("vent")).contains("only a leader")
}

test "only a leader changes the tasks" {
  id = each("cores", "rocks")
  expect broken_rule("lee", leader, db => db.tasks.put(id, task_row(id, 5))) == ""
  expect broken_rule("ann", db => db.tasks.put(id, task_row(id, 5))).contains("only a leader")
  expect broken_rule("ann", db => db.tasks.remove("cores")).contains("only a leader")
}

test "only its owner changes a list, though a leader may remove it" {
  key: (Text, Text) = ("vent", "ann")
  weakened = list_row("cores", :optional)
  expect broken_rule("ann", db => db.lists.put(key, weakened)) == ""
  expect broken_rule("lee", leader, db => db.lists.remove(key)) == ""
  expect broken_rule("bo", each(0, leader), db => db.lists.put(key, weakened)).contains("its owner")
  expect broken_rule("bo", db => db.lists.remove(key)).contains("its owner")
}

test "a list's site and tasks exist, and go on existing" {
  (known, unknown) = (list_row("cores", :optional), list_row("treasure", :optional))
  expect broken_rule("bo", db => db.lists.put(("vent", "bo"), unknown)).contains("exist")
  expect broken_rule("bo", db => db.lists.put(("atlantis", "bo"), known)).contains("exist")
  expect broken_rule("lee", leader, db => db.sites.remove("vent")).contains("removed with it")
  expect broken_rule("lee", leader, db => db.tasks.remove("cores")).contains("someone wants it")
}
