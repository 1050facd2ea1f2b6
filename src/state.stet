// What the server saves. Rows are held in memory, and each change is synced to a log on disk before
// the reply is sent.
part rules
part rules/agreeing, rules/catalog, rules/conversations, rules/days, rules/lists, rules/log
part rules/names, rules/notices, rules/revisions

import time { Date }
import unicode
import server/members
import server/private_rows { Private }
import server/saved_state
import server/store
import ../share/booking { Booking }
import ../share/catalog { Depth, Description, Name, SiteDetails, TaskDetails }
import ../share/plan { Need, Plan }
import ./agreement
import ./bookings
import ./naming { reads_the_same }
import ./pairs { Pair }
import ./roles { Role }

// A form shows the message that follows each `where`.
pub type UserName = Text
  where not it.is_blank() and it.char_count() <= 100, "Enter a name of up to 100 characters."

// Each row that a plan is worked out from has the revision at which it last changed in a way that
// matters to plans. Revisions only go up, so a change that's undone is still a change.
pub type Revision = Int

// Its revision is that of its time on the bottom.
pub data SiteRow { details: SiteDetails, revision: Revision }

// No two sites have the same name, however it's capitalized. The mutations also compare spacing,
// which this can't, since the store wouldn't open if two rows that are already saved had one key.
pub data SiteIndexes { name: store.Index<Text> }

pub SiteIndexes is store.Indexes<Text, SiteRow> {
  fn add_keys(edit self, _id: Text, site: SiteRow) {
    @name.add_unique(unicode.name_key(site.details.name))
  }
}

// Its revision is that of its details, and of whether it's in service.
pub data TaskRow { details: TaskDetails, revision: Revision, is_out_of_service: Bool = false }

// Nor do two tasks.
pub data TaskIndexes { name: store.Index<Text> }

pub TaskIndexes is store.Indexes<Text, TaskRow> {
  fn add_keys(edit self, _id: Text, row: TaskRow) {
    @name.add_unique(unicode.name_key(row.details.name))
  }
}

// What one scientist wants at one site. `needs` is by task id, and leaves out the tasks they skip.
// Its revision is that of its needs.
pub data ListRow { goal: Description, needs: Map<Text, Need>, revision: Revision }

pub fn ListRow.need(self, task_id: Str) -> Need { @needs.get(task_id) else :skip }

// The tasks that a pair has put in their plan, in order, or none once they've gone back to the
// suggestion. Its revision is that of their last edit that changed the plan.
pub data PicksRow { task_ids: List<Text>?, revision: Revision }

// A plan as it was when someone accepted it. They're first in its steps. It's overtaken once the
// partner has agreed to dive at that site with someone else.
pub data Acceptance { partner_id: Text, plan: Plan, revision: Revision, is_overtaken: Bool = false }

pub type Message = Text
  where not it.is_blank() and it.char_count() <= 1_000, "Write a message of up to 1,000 characters."

pub type Event =
  | said(Message)
  | added(task_name: Text)
  | removed(task_name: Text)
  | reordered
  | started_over
  | accepted
  | withdrew

// One line of a pair's conversation.
pub data EntryRow { author_id: Text, at: Moment, event: Event }

// A line that records an edit or an answer. These are kept apart from the messages, so that making
// room for one can't remove a message.
pub type Deed = Event where it is not :said(_)
pub data DeedRow { author_id: Text, at: Moment, deed: Deed }

// How many messages each person may write in a conversation.
pub const most_messages = 200

// How many of a conversation's latest deeds are kept.
pub const most_deeds = 200

// A line's key is Pair.key, and then an id that sorts by time.
pub type LineKey = (Text, Text, Text, Text)

// By Pair.key and then the author's id.
pub data MessageIndexes { author: store.Index<(Text, Text, Text, Text)> }

pub MessageIndexes is store.Indexes<LineKey, Private<EntryRow>> {
  fn add_keys(edit self, key: LineKey, stored: Private<EntryRow>) {
    row = stored.read_for_index(@author)
    if row.event is :said(_) { @author.add((key.0, key.1, key.2, row.author_id)) }
  }
}

// A date on which the submersible can dive. Whether its booking is only held isn't saved, so no
// mutation that changes a plan has to remember to say so.
pub data DayRow { site_id: Text, booking: Booking? = none }

// The two who are booked on it.
pub fn DayRow.pair(self) -> Pair? {
  booking = try @booking
  Pair { site_id: @site_id, first_id: booking.first_id, second_id: booking.second_id }
}

// It's at that site, and is booked or held for that scientist.
pub spec fn DayRow.is_for(self, site_id: Text, scientist_id: Text) -> Bool {
  @site_id == site_id
    and @booking is some(booking)
    and (booking.first_id == scientist_id or booking.second_id == scientist_id)
}

// By site and scientist. Nobody has two days at one site, so no dive has two.
pub data DayIndexes { scientist: store.Index<(Text, Text)> }

pub DayIndexes is store.Indexes<Date, DayRow> {
  fn add_keys(edit self, _date: Date, day: DayRow) {
    booking = day.booking else return
    @scientist.add_unique((day.site_id, booking.first_id))
    @scientist.add_unique((day.site_id, booking.second_id))
  }
}

// What last happened to a pair's booking.
pub type DayNews = booked(Date) | moved(from: Date, to: Date) | freed(Date)

pub type Note = Text where it.char_count() <= 500, "Keep the note to 500 characters."

// A dive that was made. It has copies of all that it shows but the scientists' names, so it doesn't
// depend on its site or its tasks.
pub data LogRow {
  site_id: Text,
  site_name: Name,
  depth: Depth,
  booking: Booking,
  done_ids: List<Text>,
  note: Note,
}

// An offer to take the tasks that a dive got done off one of its scientists' lists.
pub data OfferRow { partner_id: Text, done_ids: List<Text> }

pub type State {
  pub readonly last_revision: Revision = 0,

  // By user id. Show these to others, and not email addresses.
  pub names: store.Table<Text, UserName> = store.Table(),
  pub sites: store.Table<Text, SiteRow, store.InMemory, SiteIndexes> = store.Table(),  // by id
  pub tasks: store.Table<Text, TaskRow, store.InMemory, TaskIndexes> = store.Table(),  // by id
  pub lists: store.Table<(Text, Text), ListRow> = store.Table(),  // by site and scientist

  // By site and scientist. The ids of the tasks that have been on their list, which `Wishes` needs.
  // They outlast the list and the tasks.
  pub once_listed: store.Table<(Text, Text), List<Text>> = store.Table(),

  pub picks: store.Table<(Text, Text, Text), PicksRow> = store.Table(),  // by Pair.key

  // By site and scientist, so there's no way to save two for one person at a site.
  pub readonly acceptances: store.Table<(Text, Text), Acceptance> = store.Table(),

  // Earlier releases saved deeds among the messages, and those stay where they are.
  pub messages: store.Table<LineKey, Private<EntryRow>, store.InMemory, MessageIndexes> =
    store.Table(),
  pub deeds: store.Table<LineKey, Private<DeedRow>> = store.Table(),

  // By site, reader and partner. It's how many messages the partner had written when the reader
  // last dismissed their notice.
  pub dismissals: store.Table<(Text, Text, Text), Int> = store.Table(),

  // These two are by date. A day moves from the first to the second once its dive is made.
  pub days: store.Table<Date, DayRow, store.InMemory, DayIndexes> = store.Table(),
  pub log: store.Table<Date, LogRow> = store.Table(),

  // By site, scientist and partner. It's kept until that scientist dismisses it.
  pub day_news: store.Table<(Text, Text, Text), DayNews> = store.Table(),
  // by site, scientist and date
  pub offers: store.Table<(Text, Text, Date), OfferRow> = store.Table(),
}

pub State is store.Tables { messages as "entries" }

// Invited and disabled accounts have names too.
pub fn State.is_anothers_name(self, name: Str, own_id: Str) -> Bool {
  claim result == any id: Text {
    id != own_id and @names.row(id) is some(theirs) and reads_the_same(theirs, name)
  }

  @names.all().to_list().any(((id, theirs)) => id != own_id and reads_the_same(theirs, name))
}

pub fn State.messages_by(self, pair_key: (Text, Text, Text), author_id: Str) -> Int {
  @messages.count_by(it => it.author, (pair_key.0, pair_key.1, pair_key.2, author_id))
}

// The day that's booked or held for someone at a site.
pub fn State.day_for(self, site_id: Str, scientist_id: Str) -> (Date, DayRow)? {
  claim every date: Date {
    (result?.0 == date) == (@days.row(date) is some(day) and day.is_for(site_id, scientist_id))
  }

  claim if result is some((date, day)) { identical(@days.row(date), some(day)) }

  @days.find(it => it.scientist, (site_id, scientist_id))
}

pub fn State.next_revision(edit self) -> Revision {
  @last_revision += 1
  @last_revision
}

// main.stet claims that only `answers.accept` calls this.
pub fn State.save_acceptance(edit self, site_id: Str, scientist_id: Str, acceptance: Acceptance) {
  @acceptances.put((site_id, scientist_id), acceptance)
}

// main.stet claims that only `answers.overtake_rivals` calls this.
pub fn State.overtake_acceptance(edit self, site_id: Str, scientist_id: Str) {
  _ = @acceptances.update((site_id, scientist_id), row => { row.is_overtaken = true })
}

pub fn State.remove_acceptance(edit self, site_id: Str, scientist_id: Str) {
  @acceptances.remove((site_id, scientist_id))
}

pub fn State.remove_acceptances_at(edit self, site_id: Str) {
  _ = @acceptances.remove_range(:under(site_id))
}

pub const database = saved_state.Database<State>.new()

// Users sign in with an email address that they've shown is theirs. Their session is in a cookie.
pub const store_options: saved_state.Options = saved_state.Options {
  members: members.Options {
    token_transport: :cookie,
    names: :confirmed_emails,
    // So that an admin who leaves can be removed by another. Any admin can then demote or disable
    // the rest.
    top_role: Role.admin.rank(),
  },
}
