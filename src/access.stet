// Who may see and do what. Whether someone may reach a pair's plan or conversation is decided only
// here. An export may read for itself the rows that everyone may see, and those under its caller's
// own id. One that's only for leaders takes `Staff` in place of `User`, and people.stet says whose
// accounts they may change.
import calls { Seen }
import time { Date }
import server/backend { Staff }
import server/private_rows
import ../share/booking { Booking, Slot }
import ../share/plan { Plan }
import ./agreement
import ./pairs { Pair }
import ./state {
  DayNews, DayRow, EntryRow, ListRow, LogRow, Message, OfferRow, SiteRow, State, TaskRow,
}

// ## Sites and tasks
// Everyone who is signed in may see every site and every standard task.

pub fn site(db: State, id: Str) -> SiteRow {
  db.sites.get(id) else fail calls.not_found("That dive site isn't on the list any more.")
}

pub fn standard_task(db: State, id: Str) -> TaskRow {
  db.tasks.get(id) else fail calls.not_found("That task isn't on the list any more.")
}

// ## Lists

// Returns none if they haven't chosen the site.
pub fn own_list(db: State, user_id: Str, site_id: Str) -> ListRow? {
  _ = site(db, site_id)
  db.lists.get((site_id, user_id))
}

// The ids of the scientists who have chosen a site, which anyone may know.
pub fn scientists_at(db: State, site_id: Str) -> List<Text> {
  claim result.all_distinct(id => id)
  claim every id: Text { result.has(id) == (db.lists.row((site_id, id)) is not none) }

  db.lists.all().under(site_id).keys().map(key => key.1)
}

pub fn others_at(db: State, user_id: Str, site_id: Str) -> List<Text> {
  scientists_at(db, site_id).filter(id => id != user_id)
}

// Anyone may know how popular a task is at a site.
pub fn others_who_want(db: State, user_id: Str, site_id: Str, task_id: Str) -> Int {
  others_at(db, user_id, site_id)
    .count(id => db.lists.get((site_id, id))?.needs.has(task_id) == true)
}

// The ids of the scientists who want a task at any site.
pub fn who_wants(db: State, _staff: Staff, task_id: Str) -> List<Text> {
  claim every key: (Text, Text) {
    if db.lists.row(key)?.needs.has(task_id) == true { result.has(key.1) }
  }

  var ids = List<Text>()
  for ((_, owner_id), list) in db.lists.all().to_list() {
    if list.needs.has(task_id) and not ids.has(owner_id) { ids.push(owner_id) }
  }

  ids
}

// ## Pairs
// Until it's agreed, a plan is only given to its first scientist, so nobody can reach another
// pair's.

pub fn pair(db: State, user_id: Str, site_id: Str, partner_id: Str) -> Pair {
  spec asked = Pair { site_id, first_id: user_id, second_id: partner_id }
  claim succeeds == may_plan(db, asked)
  claim if succeeds { result == asked }

  if own_list(db, user_id, site_id) is none {
    fail calls.forbidden("Choose your tasks at this site first.")
  }

  if partner_id == user_id { fail calls.invalid("A dive needs two scientists.") }
  if not db.lists.has((site_id, partner_id)) {
    fail calls.not_found("That scientist is no longer planning to dive at this site.")
  }

  Pair { site_id, first_id: user_id, second_id: partner_id }
}

// They're two people, who have both chosen the site.
pub spec fn may_plan(db: State, pair: Pair) -> Bool {
  pair.first_id != pair.second_id
    and db.sites.row(pair.site_id) is not none
    and pairs.have_both_chosen(db, pair)
}

// Their pair with each other scientist at a site, if they've chosen it.
pub fn open_pairs(db: State, user_id: Str, site_id: Str) -> List<Pair> {
  claim every own: Pair {
    result.has(own)
      == ((own.site_id, own.first_id) == (site_id, user_id)
        and own.second_id != user_id
        and pairs.have_both_chosen(db, own))
  }

  if not db.lists.has((site_id, user_id)) { return [] }
  others_at(db, user_id, site_id).map(id => Pair { site_id, first_id: user_id, second_id: id })
}

// The same, and their pair with one whose plan they accepted and who has since left.
pub fn own_pairs(db: State, user_id: Str, site_id: Str) -> List<Pair> {
  claim every own in result { own.first_id == user_id }

  if not db.lists.has((site_id, user_id)) { return [] }
  var found = open_pairs(db, user_id, site_id)
  if agreement.chosen_pair(db, site_id, user_id) is some(chosen) and not found.has(chosen) {
    found.push(chosen)
  }

  found
}

pub fn partners_goal(db: State, own: Pair) -> Text {
  db.lists.get((own.site_id, own.second_id))?.goal else ""
}

pub fn plan(db: State, own: Pair) -> Plan {
  pairs.plan_of(db, own) else fail calls.invalid(pairs.why_no_plan(db, own).refusal())
}

// Returns the plan, for a decision about it, if it's still the one on the person's screen.
pub fn plan_as_seen(db: State, own: Pair, seen: Seen<Plan>) -> Plan {
  claim succeeds == (pairs.plan_of(db, own) == seen.value)
  claim if succeeds { result == seen.value }

  current = plan(db, own)
  seen.check_unchanged(
    current,
    message: "The plan has changed since you saw it. Look it over again.",
  )
  current
}

// Anyone may see a plan once it's agreed.
pub fn agreed_plan(db: State, any_pair: Pair) -> Plan? {
  if agreement.is_agreed(db, any_pair) { pairs.plan_of(db, any_pair) } else { none }
}

// ## Days
// Everyone who is signed in may see every day, and the whole log.

pub fn log_entry(db: State, date: Date) -> LogRow {
  db.log.get(date) else fail calls.not_found("No dive was logged on that day.")
}

// One whose dive hasn't been made.
pub fn day(db: State, date: Date) -> DayRow {
  if db.log.has(date) { fail calls.invalid("That day's dive is already in the log.") }
  db.days.get(date) else fail calls.not_found("That day isn't on the schedule any more.")
}

// Returns the day, for a decision about it, if it's still as it was on the leader's screen.
pub fn day_as_seen(db: State, seen: Seen<Slot>) -> DayRow {
  date = seen.value.date
  current = day(db, date)
  seen.check_unchanged(
    Slot { date, site_id: current.site_id, booking: current.booking },
    message: "That day has changed since you saw it. Look it over again.",
  )
  current
}

pub fn booking_as_seen(db: State, seen: Seen<Slot>) -> Booking {
  day_as_seen(db, seen).booking else fail calls.invalid("No dive is booked on that day.")
}

// What they haven't yet dismissed about their bookings at a site, with each partner's id.
pub fn own_day_news(db: State, user_id: Str, site_id: Str) -> List<(Text, DayNews)> {
  db.day_news.all().under((site_id, user_id)).to_list().map(((key, news)) => (key.2, news))
}

// The offers to take done tasks off their list at a site, with each dive's date.
pub fn own_offers(db: State, user_id: Str, site_id: Str) -> List<(Date, OfferRow)> {
  db.offers.all().under((site_id, user_id)).to_list().map(((key, row)) => (key.2, row))
}

// ## Conversations

// A conversation's rows belong to its two scientists together.
pub fn owner(own: Pair) -> Text {
  (_, low_id, high_id) = own.key()
  "{low_id} {high_id}"
}

// Gives messages and deeds together, newest first.
pub fn latest_entries(db: State, own: Pair, count: Size) -> List<EntryRow> {
  claim before private_rows.read_as(read_for) { read_for == owner(own) }

  reader = private_rows.read_as(owner(own))
  var lines = List<(Text, EntryRow)>()
  for (key, stored) in db.messages.all().under(own.key()).reversed().limit(count).to_list() {
    lines.push((key.3, stored.read(reader) else panic("it's under this pair's key")))
  }

  for (key, stored) in db.deeds.all().under(own.key()).reversed().limit(count).to_list() {
    row = stored.read(reader) else panic("it's under this pair's key")
    lines.push((key.3, EntryRow { author_id: row.author_id, at: row.at, event: row.deed }))
  }

  lines.sort_with((one, other) => one.0 > other.0)
  lines.truncate(count)
  lines.map(line => line.1)
}

// Gives its author's id too.
pub fn latest_message(db: State, own: Pair) -> (Text, Message)? {
  claim before private_rows.read_as(read_for) { read_for == owner(own) }

  reader = private_rows.read_as(owner(own))
  for line in db.messages.all().under(own.key()).reversed() {
    row = line.value().read(reader) else panic("it's under this pair's key")
    if row.event is :said(message) { return (row.author_id, message) }
  }

  none
}
