// These tests break each rule in rules/ on purpose. The mutations never do, so nothing else
// would notice if a rule were weakened or removed.
import ./answers
import ./expedition { march }

const leader = Role.leader.rank()

pub fn empty_state() -> State { State {} }

fn put_site(edit db: State, id: Str, bottom_minutes: Int) {
  details = SiteDetails { name: id, description: "", depth: 900, bottom_minutes }
  revision = db.next_revision()
  db.sites.put(id, SiteRow { details, revision })
}

fn put_task(edit db: State, id: Str, minutes: Int) {
  revision = db.next_revision()
  db.tasks.put(id, TaskRow { details: TaskDetails { name: id, minutes }, revision })
}

fn put_list(edit db: State, owner_id: Str, task_id: Str, need: Need, site_id: Str = "vent") {
  var needs = Map<Text, Need>()
  needs[task_id] = need
  revision = db.next_revision()
  db.lists.put((site_id, owner_id), ListRow { goal: "", needs, revision })
}

// Ann needs cores at the vent, and Bo would like rocks. Bo has accepted their plan.
fn sample_state() -> State {
  var db = State {}
  put_site(edit db, "vent", 100)
  for id in ["cores", "rocks"] { put_task(edit db, id, 30) }
  put_list(edit db, "ann", "cores", :essential)
  put_list(edit db, "bo", "rocks", :optional)
  db.once_listed.put(("vent", "ann"), ["cores"])
  db.once_listed.put(("vent", "bo"), ["rocks"])
  put_acceptance(edit db, pair("bo", "ann"))
  db.messages.insert(("vent", "ann", "bo", "1"), entry("Hello"))
  db.deeds.insert(("vent", "ann", "bo", "1"), deed(:accepted))
  db.days.insert(march(3), DayRow { site_id: "vent" })
  db
}

// Returns the name of the rule that stops `user_id` from making this edit to the sample, or "".
fn broken_rule(user_id: Str, role: Int = 0, make_edit: fn(edit State)) -> Text {
  before = sample_state()
  var after = copy before
  make_edit(edit after)
  rule_broken_between(before, after, user_id, role: role)
}

fn rule_broken_between(before: State, after: State, user_id: Str, role: Int = 0) -> Text {
  var tx = saved_state.fake_tx(user_id, Moment.epoch(), role)
  saved_state.run_rules(before, after, edit tx)
  if tx.broken_rule is some(broken) { "{broken.text()}" } else { "" }
}

test "only a leader can set someone else's name" {
  expect broken_rule("ann", db => db.names.put("ann", "Ann")) == ""
  expect broken_rule("bo", leader, db => db.names.put("ann", "Ann")) == ""
  expect broken_rule("bo", db => db.names.put("ann", "Ann")).contains("someone else's name")
}

test "nobody takes a name that another account has, but two who share one may keep it" {
  var before = State {}
  for (id, name) in [("ann", "Ann"), ("bo", "Bo"), ("other-bo", "Bo")] {
    before.names.put(id, name)
  }

  (id, name, is_refused) = each(
    ("ann", " bo ", true),
    ("cy", "ANN", true),
    ("bo", "Ann", true),
    ("ann", "Bo K", false),
    ("bo", "BO", false),
  )

  var after = copy before
  after.names.put(id, name)
  expect rule_broken_between(before, after, id).contains("another account") == is_refused
}

test "only a leader changes the sites" {
  id = each("vent", "seep")
  expect broken_rule("lee", leader, db => put_site(edit db, id, 90)) == ""
  expect broken_rule("ann", db => put_site(edit db, id, 90)).contains("only a leader")
  expect broken_rule("ann", db => db.sites.remove("vent")).contains("only a leader")
}

test "only a leader changes the tasks" {
  id = each("cores", "mats")
  expect broken_rule("lee", leader, db => put_task(edit db, id, 5)) == ""
  expect broken_rule("ann", db => put_task(edit db, id, 5)).contains("only a leader")
  expect broken_rule("ann", db => db.tasks.remove("cores")).contains("only a leader")
}

test "only a leader marks a task out of service or puts it back, and either is a revision" {
  (is_out, is_revised, role) = (each(true, false), each(true, false), each(0, leader))
  var before = sample_state()
  _ = before.tasks.update("rocks", row => { row.is_out_of_service = not is_out })
  var after = copy before
  if is_revised { put_task(edit after, "rocks", 30) }
  _ = after.tasks.update("rocks", row => { row.is_out_of_service = is_out })
  broken = rule_broken_between(before, after, "ann", role: role)
  expect if role != leader {
    broken.contains("only a leader")
  } else if is_revised {
    broken == ""
  } else {
    broken.contains("new revision")
  }
}

test "only its owner changes a list, though a leader may remove it" {
  expect broken_rule("ann", db => put_list(edit db, "ann", "cores", :optional)) == ""
  expect broken_rule("lee", leader, db => db.lists.remove(("vent", "ann"))) == ""
  expect broken_rule("bo", each(0, leader), db => put_list(edit db, "ann", "cores", :optional))
    .contains("its owner")
  expect broken_rule("bo", db => db.lists.remove(("vent", "ann"))).contains("its owner")
}

test "a task that has been on a list is remembered" {
  var before = sample_state()
  before.once_listed.remove(("vent", "ann"))
  var after = copy before
  if each(true, false) {
    after.lists.remove(("vent", "ann"))
  } else {
    put_list(edit after, "ann", "rocks", :optional)
  }

  expect rule_broken_between(before, after, "ann").contains("remembered")
  expect broken_rule("ann", db => db.once_listed.put(("vent", "ann"), [])).contains("remembered")
}

test "a list's site and tasks exist, and go on existing" {
  expect broken_rule("bo", db => put_list(edit db, "bo", "treasure", :optional)).contains("exist")
  expect broken_rule("bo", db => put_list(edit db, "bo", "cores", :optional, site_id: "atlantis"))
    .contains("exist")
  expect broken_rule("lee", leader, db => db.sites.remove("vent")).contains("removed with it")
  expect broken_rule("lee", leader, db => db.tasks.remove("cores")).contains("someone wants it")
}

test "a change to what a plan is made from gets a new revision" {
  change = each(0..4)
  broken = broken_rule("ann", leader, db => match change {
    0 => _ = db.sites.update("vent", row => { row.details.bottom_minutes = 90 })
    1 => _ = db.tasks.update("cores", row => { row.details.minutes = 5 })
    2 => _ = db.lists.update(("vent", "ann"), row => { row.needs["rocks"] = :optional })
    else => db.last_revision = 0
  })

  expect broken.contains("new revision")
  expect broken_rule("ann", db => {
    _ = db.lists.update(("vent", "ann"), row => { row.goal = "Mud" })
  }) == ""
}

fn pair(first_id: Str, second_id: Str) -> Pair { Pair { site_id: "vent", first_id, second_id } }

fn put_acceptance(edit db: State, of: Pair) {
  plan = pairs.plan_of(db, of) else panic("it fits")
  acceptance = Acceptance {
    partner_id: of.second_id,
    revision: pairs.revision_of(db, of, plan),
    plan,
  }

  db.acceptances.put((of.site_id, of.first_id), acceptance)
}

test "only its two scientists change a plan" {
  expect broken_rule(each("ann", "bo"), db => pairs.pick(edit db, pair("bo", "ann"), ["cores"]))
    == ""
  expect broken_rule("cy", each(0, leader), db => pairs.pick(edit db, pair("bo", "ann"), ["cores"]))
    .contains("its two scientists")
}

test "no edit leaves out an essential" {
  expect broken_rule("bo", db => pairs.pick(edit db, pair("bo", "ann"), ["rocks"]))
    .contains("an essential")
}

test "nobody accepts or withdraws for someone else" {
  expect broken_rule("ann", db => put_acceptance(edit db, pair("ann", "bo"))) == ""
  expect broken_rule("bo", each(0, leader), db => put_acceptance(edit db, pair("ann", "bo")))
    .contains("for someone else")
  expect broken_rule("ann", each(0, leader), db => db.acceptances.remove(("vent", "bo")))
    .contains("for someone else")
}

test "what's accepted is a pair's plan as it stands" {
  expect broken_rule("ann", db => put_acceptance(edit db, pair("ann", "ann")))
    .contains("as it stands")
  without_rocks = broken_rule("ann", db => {
    put_acceptance(edit db, pair("ann", "bo"))
    _ = db.acceptances.update(("vent", "ann"), row => {
      row.plan = Plan { ..row.plan, steps: row.plan.steps[..1] }
    })
  })

  expect without_rocks.contains("as it stands")
}

// Cy has accepted a plan with Ann or Bo as well.
fn with_rival(partner_id: Str) -> State {
  var db = sample_state()
  put_list(edit db, "cy", "cores", :optional)
  put_acceptance(edit db, pair("cy", partner_id))
  db
}

test "an agreed dive ends everyone else's acceptance of its scientists" {
  before = with_rival(each("ann", "bo"))
  var after = copy before
  put_acceptance(edit after, pair("ann", "bo"))
  expect rule_broken_between(before, after, "ann").contains("everyone else's")
  after.overtake_acceptance("vent", "cy")
  expect rule_broken_between(before, after, "ann") == ""
}

test "an acceptance is only overtaken by its partner's dive, and nobody else can undo that" {
  before = with_rival("ann")
  var after = copy before
  after.overtake_acceptance("vent", "cy")
  expect rule_broken_between(before, after, each("ann", "cy")).contains("only overtaken")
  expect rule_broken_between(after, before, "ann").contains("for someone else")
}

test "a start overtakes the rivals of a dive that an earlier release agreed" {
  var before = with_rival(each("ann", "bo"))
  put_acceptance(edit before, pair("ann", "bo"))
  var after = copy before
  answers.overtake_all_rivals(edit after)
  expect rule_broken_between(before, after, "") == ""
  expect after.acceptances.all().values().map(row => row.is_overtaken) == [false, false, true]
}

// Only rows that something else had saved could lead to this, since a change can't give a row such
// a revision.
test "no row has a revision that's still to come" {
  var before = sample_state(), tx = saved_state.fake_tx("ann", Moment.epoch(), 0)
  before.last_revision -= 1
  var after = copy before
  put_acceptance(edit after, pair("ann", "bo"))
  saved_state.run_rules(before, after, edit tx)
  expect tx.broken_rule is some(broken) and "{broken.text()}".contains("still to come")
}

test "only a pair adds to their conversation, and nobody rewrites it" {
  (greeting, forged) = (entry("Hello"), entry("Take my seat"))
  expect broken_rule("ann", db => db.messages.put(("vent", "ann", "bo", "2"), greeting)) == ""
  expect broken_rule(
    "cy",
    each(0, leader),
    db => db.messages.put(("vent", "ann", "bo", "2"), forged),
  ).contains("conversation")
  expect broken_rule("ann", db => db.messages.put(("vent", "ann", "bo", "1"), forged))
    .contains("conversation")
  expect broken_rule("ann", db => db.messages.remove(("vent", "ann", "bo", "1")))
    .contains("conversation")
}

test "only a pair adds to their deeds, and nobody rewrites one" {
  expect broken_rule("ann", db => add_deeds(edit db, 1)) == ""
  expect broken_rule("cy", each(0, leader), db => add_deeds(edit db, 1)).contains("only a pair")
  expect broken_rule("ann", db => db.deeds.put(("vent", "ann", "bo", "1"), deed(:withdrew)))
    .contains("rewrites a deed")
}

test "a conversation doesn't grow past its limits" {
  expect broken_rule("ann", db => add_lines(edit db, 199)) == ""
  expect broken_rule("ann", db => add_lines(edit db, 200)).contains("its limits")
  expect broken_rule("bo", db => add_lines(edit db, 1)).contains("its limits")  // It's Ann's.
  expect broken_rule("ann", db => add_deeds(edit db, 199)) == ""
  expect broken_rule("ann", db => add_deeds(edit db, 200)).contains("its limits")
}

test "a deed only goes once there are 200 newer ones" {
  expect broken_rule("ann", db => replace_first_deed(edit db, 200)) == ""
  expect broken_rule("cy", leader, db => db.deeds.remove(("vent", "ann", "bo", "1")))
    .contains("only a pair")
  expect broken_rule("ann", db => replace_first_deed(edit db, 199)).contains("its latest deeds")
}

test "a message only goes with its site, however many lines follow it" {
  broken = broken_rule(each("ann", "bo", "cy"), each(0, leader), db => {
    db.messages.remove(("vent", "ann", "bo", "1"))
    add_lines(edit db, each(0, 200))
  })

  expect broken.contains("removes a message")
}

fn replace_first_deed(edit db: State, count: Int) {
  db.deeds.remove(("vent", "ann", "bo", "1"))
  add_deeds(edit db, count)
}

// These and the next come after the sample's own.
fn add_deeds(edit db: State, count: Int) {
  for n in 0..count {
    db.deeds.insert(("vent", "ann", "bo", "2-{n.zero_pad(3)}"), deed(:reordered))
  }
}

fn add_lines(edit db: State, count: Int) {
  for n in 0..count {
    db.messages.insert(("vent", "ann", "bo", "2-{n.zero_pad(3)}"), entry("More"))
  }
}

fn entry(message: Message) -> Private<EntryRow> {
  Private("ann bo", EntryRow { author_id: "ann", at: Moment.epoch(), event: :said(message) })
}

fn deed(done: Deed) -> Private<DeedRow> {
  Private("ann bo", DeedRow { author_id: "ann", at: Moment.epoch(), deed: done })
}

// ## Days

fn put_day(edit db: State, day: Int, site_id: Str = "vent") {
  db.days.put(march(day), DayRow { site_id })
}

test "only a leader changes the schedule" {
  expect broken_rule("lee", leader, db => put_day(edit db, 4)) == ""
  expect broken_rule("ann", db => put_day(edit db, 4)).contains("the schedule")
  expect broken_rule("ann", db => db.days.remove(march(3))).contains("the schedule")
}

test "a day's site exists, and goes on existing" {
  expect broken_rule("lee", leader, db => put_day(edit db, 4, site_id: "seep")).contains("exists")
  var before = State {}
  put_site(edit before, "vent", 100)
  put_day(edit before, 3)
  var after = copy before
  after.sites.remove("vent")
  expect rule_broken_between(before, after, "lee", role: leader).contains("removed with it")
}

// Ann and Bo have agreed, and have 3 March.
fn with_booking() -> State {
  var db = sample_state()
  put_acceptance(edit db, pair("ann", "bo"))
  put_booking(edit db, 3)
  db
}

fn put_booking(edit db: State, day: Int, site_id: Str = "vent") {
  plan = pairs.plan_of(db, pair("ann", "bo")) else panic("it fits")
  db.days.put(march(day), DayRow {
    site_id,
    booking: Booking { first_id: "ann", second_id: "bo", plan },
  })
}

// The same as `broken_rule`, starting from that.
fn broken_once_booked(user_id: Str, role: Int = 0, make_edit: fn(edit State)) -> Text {
  before = with_booking()
  var after = copy before
  make_edit(edit after)
  rule_broken_between(before, after, user_id, role: role)
}

test "a scientist can't book a day, or free one that's still theirs" {
  expect broken_rule("ann", db => {
    put_acceptance(edit db, pair("ann", "bo"))
    put_booking(edit db, 3)
  }).contains("the schedule")

  expect broken_once_booked(each("ann", "cy"), db => put_day(edit db, 3)).contains("frees a day")
  expect broken_once_booked("lee", leader, db => put_day(edit db, 3)) == ""
}

test "a day only gets a plan that both have accepted, at its own site" {
  expect broken_rule("lee", leader, db => put_booking(edit db, 3)).contains("both have accepted")
  expect broken_once_booked("ann", db => {
    pairs.pick(edit db, pair("ann", "bo"), ["cores"])
    put_booking(edit db, 3)
  }).contains("both have accepted")

  expect broken_once_booked("lee", leader, db => {
    put_site(edit db, "seep", 100)
    put_day(edit db, 3)
    put_booking(edit db, 4, site_id: "seep")
  }).contains("both have accepted")
}

test "a new agreement doesn't leave its scientists' day held" {
  var before = with_booking()
  put_list(edit before, "cy", "cores", :optional)
  pairs.pick(edit before, pair("ann", "bo"), ["cores"])
  partner_id = each("bo", "cy")
  put_acceptance(edit before, pair("ann", partner_id))
  var after = copy before
  put_acceptance(edit after, pair(partner_id, "ann"))
  expect rule_broken_between(before, after, partner_id).contains("books or frees")
}

test "a day isn't kept for someone who has left" {
  expect broken_once_booked("bo", db => db.lists.remove(("vent", "bo"))).contains("have chosen")
  expect broken_once_booked("bo", db => {
    db.lists.remove(("vent", "bo"))
    put_day(edit db, 3)
  }) == ""
}

test "nobody dismisses someone else's notice" {
  var before = sample_state()
  before.day_news.put(("vent", "ann", "bo"), :freed(march(3)))
  before.offers.put(("vent", "ann", march(2)), OfferRow { partner_id: "bo", done_ids: ["cores"] })
  var after = copy before
  match each(0..3) {
    0 => after.day_news.remove(("vent", "ann", "bo"))
    1 => after.offers.remove(("vent", "ann", march(2)))
    else => after.dismissals.put(("vent", "ann", "bo"), 1)
  }

  expect rule_broken_between(before, after, "ann") == ""
  expect rule_broken_between(before, after, "bo", role: each(0, leader)).contains("dismisses")
}

// ## The log

fn log_day(edit db: State, day: Int) {
  booking = db.days.get(march(3))?.booking else panic("it's booked")
  entry = LogRow { site_id: "vent", site_name: "vent", depth: 900, booking, done_ids: [], note: "" }
  db.days.remove(march(3))
  db.log.put(march(day), entry)
}

test "only a leader writes in the log, and only what a day had" {
  expect broken_once_booked("lee", leader, db => log_day(edit db, 3)) == ""
  expect broken_once_booked("lee", leader, db => log_day(edit db, 4)).contains("what a day had")
  expect broken_once_booked("ann", db => log_day(edit db, 3)).contains("only a leader")
}

test "an acceptance is only used up by logging its own pair's day" {
  var before = with_booking()
  put_list(edit before, "cy", "cores", :optional)
  (partner_id, is_logged) = each(("ann", true), ("ann", false), ("cy", true))
  put_acceptance(edit before, pair("bo", partner_id))
  var after = copy before
  if is_logged { log_day(edit after, 3) }
  after.remove_acceptance("vent", "bo")
  expect rule_broken_between(before, after, "lee", role: leader).contains("for someone else")
    == (partner_id != "ann" or not is_logged)
}

test "a logged dive stays as it is, apart from its note, and keeps its date to itself" {
  var before = with_booking()
  log_day(edit before, 3)
  var after = copy before
  change = each(0..4)
  match change {
    0 => after.log.remove(march(3))
    1 => _ = after.log.update(march(3), row => { row.done_ids = ["cores"] })
    2 => put_day(edit after, 3)
    else => _ = after.log.update(march(3), row => { row.note = "Rough seas" })
  }

  broken = rule_broken_between(before, after, "lee", role: leader)
  expect match change {
    0 | 1 => broken.contains("stays as it is")
    2 => broken.contains("no other day")
    else => broken == "" and rule_broken_between(before, after, "ann").contains("only a leader")
  }
}
