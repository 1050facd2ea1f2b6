// The helpers that scenes share: sample teams, what people do, and what they're then shown. Only
// the starter's are elsewhere: `play` is in main.tests, and the ways to get an account are in
// account.tests and people.tests.
import calls { Edit, Seen }
import test_tabs { BrowserTab, css }
import time { Date }
import server/scenarios { TestClient }
import ../share/booking { Slot }
import ../share/catalog { SiteDetails, TaskDetails }
import ../share/plan { Plan }
import ../share/wording { first_name }
import ./account { signed_in }
import ./agreement { Answer }
import ./answers
import ./bookings
import ./conversation { Event }
import ./days { Day }
import ./dive_log { LogEntry }
import ./dives
import ./done_tasks { Offer }
import ./edits
import ./examples
import ./lists { Mark, Wishes }
import ./main { play }
import ./notices
import ./partners
import ./people { invited }
import ./plans { PlanView }
import ./sites
import ./standard_tasks { StandardTask }
import ./unlogged

// These are the leader and a scientist, each at one site.
pub data Expedition { leader: TestClient, site_id: Text }
pub data Diver { client: TestClient, id: Text, site_id: Text }

// Wherever a helper takes a day, it's one in March 2027.
pub fn march(day: Int) -> Date { Date.of(2027, 3, day) else panic("March has 31 days") }

// ## Expeditions that have no scientists yet
// Their figures are easy to work out by hand.

const task_minutes = [
  ("Survey", 60),
  ("Mosaic", 70),
  ("Fluids", 45),
  ("Cores", 35),
  ("Rocks", 30),
  ("Mussels", 25),
  ("Probe", 15),
]

// It has one site, Rainbow, with three hours on the bottom, and the tasks above.
pub fn set_up() -> Expedition { at_rainbow(task_minutes, 180) }

fn at_rainbow(standard_tasks: [(Str, Int)], bottom_minutes: Int) -> Expedition {
  leader = signed_in("admin")
  for (name, minutes) in standard_tasks {
    _ = leader.send(Server.standard_tasks.add(TaskDetails { name, minutes }))
  }

  rainbow = SiteDetails { name: "Rainbow", description: "", depth: 2_300, bottom_minutes }
  Expedition { site_id: leader.send(Server.sites.add(rainbow)), leader }
}

// It has the example sites and tasks instead, and is at Lucky Strike.
pub fn from_the_examples() -> Expedition {
  leader = signed_in("admin")
  leader.send(Server.examples.load())
  Expedition { site_id: copy leader.send(Server.sites.list())[1].id, leader }
}

// For a search that sets up its own users.
pub fn play_with_expedition(scene: fn()) {
  play(() => {
    _ = set_up()
    scene()
  })
}

// ## Sample teams
// Each is a tuple of the expedition and then its scientists, in the order Ann, Bo, Cy and Dee.

// Their plan is the survey, the fluids, the cores and the rocks, with no time for Ann's mosaic.
pub fn ann_and_bo() -> (Expedition, Diver, Diver) {
  trip = set_up()
  ann = trip.diver("ann", essential: ["Survey", "Cores"], optional: ["Mosaic"])
  bo = trip.diver("bo", essential: ["Survey", "Fluids"], optional: ["Rocks"])
  (trip, ann, bo)
}

// Ann, Bo and Cy have the very same list, of these three tasks.
pub fn three_alike(bottom_minutes: Int = 130) -> (Expedition, Diver, Diver, Diver) {
  trip = at_rainbow([("Survey", 60), ("Cores", 40), ("Water", 30)], bottom_minutes)
  team = ["ann", "bo", "cy"].map(name => trip.diver(name, essential: ["Survey"], optional: [
    "Cores", "Water",
  ]))
  (trip, team[0], team[1], team[2])
}

// Rainbow has 100 minutes, and a day on 3 March. All three need the survey. Bo would like cores, Cy
// water, and Ann both.
pub fn cores_or_water() -> (Expedition, Diver, Diver, Diver) {
  trip = at_rainbow([("Survey", 60), ("Cores", 40), ("Water", 30)], 100)
  trip.add_day(3)
  ann = trip.diver("ann", essential: ["Survey"], optional: ["Cores", "Water"])
  bo = trip.diver("bo", essential: ["Survey"], optional: ["Cores"])
  cy = trip.diver("cy", essential: ["Survey"], optional: ["Water"])
  (trip, ann, bo, cy)
}

// Rainbow has days on 3 and 4 March. Ann and Bo have the first, and Cy has no dive.
pub fn booked_beside_cy() -> (Expedition, Diver, Diver, Diver) {
  (trip, ann, bo, cy) = three_alike()
  for day in [3, 4] { trip.add_day(day) }
  agree(ann, bo)
  trip.book(3, ann, bo)
  (trip, ann, bo, cy)
}

// Ann and Bo have agreed a dive at Rainbow, and so have Cy and Dee. The days are 3 and 4 March
// there, and 5 March at Snake Pit.
pub fn two_agreed_dives() -> (Expedition, Diver, Diver, Diver, Diver) {
  (trip, ann, bo, cy) = three_alike()
  dee = trip.diver("dee", essential: ["Survey"], optional: ["Cores", "Water"])
  agree(ann, bo)
  agree(cy, dee)
  for day in [3, 4] { trip.add_day(day) }
  trip.with_site("Snake Pit").add_day(5)
  (trip, ann, bo, cy, dee)
}

// The same, and Ann and Bo have 3 March.
pub fn one_booked_dive() -> (Expedition, Diver, Diver, Diver, Diver) {
  (trip, ann, bo, cy, dee) = two_agreed_dives()
  trip.book(3, ann, bo)
  (trip, ann, bo, cy, dee)
}

// Ann and Bo dived on 3 March, and didn't get to the water.
pub fn one_logged_dive() -> (Expedition, Diver, Diver, Diver, Diver) {
  (trip, ann, bo, cy, dee) = one_booked_dive()
  trip.log(3, ["Survey", "Cores"], note: "Pump failed")
  (trip, ann, bo, cy, dee)
}

// The example sites, and a lifelike team that has chosen Lucky Strike, for layouts and screenshots.
// It gives Marisol, Tomasz, Aiko and Kwame.
pub fn team_at_sea() -> (Expedition, Diver, Diver, Diver, Diver) {
  trip = from_the_examples()
  lists: List<(Text, List<Str>, List<Str>, Text)> = [
    (
      "Marisol Vega",
      ["Vent survey", "Vent fluid samples"],
      ["Temperature probe", "Rock samples", "Video transect", "Photo mosaic"],
      "How fluid chemistry has changed since the last visit.",
    ),
    (
      "Tomasz Nowak",
      ["Vent survey", "Mussel collection"],
      ["Temperature probe", "Vent fluid samples", "Microbial mat scoop", "Sediment cores"],
      "Symbionts in mussels along the temperature gradient.",
    ),
    (
      "Aiko Tanaka",
      ["Rock samples", "Sediment cores"],
      ["Video transect", "Logger swap"],
      "Dating the sulfide deposits.",
    ),
    ("Kwame Mensah", ["Logger swap"], ["Temperature probe"], ""),
    (
      "Ingrid Solheim",
      ["Photo mosaic", "Logger swap", "Video transect", "Mussel collection"],
      [],
      "A repeat map of the Eiffel Tower edifice.",
    ),
  ]

  team = lists.map(((name, essential, optional, goal)) => {
    diver = trip.diver(first_name(name).lower_ascii())
    diver.rename(name)
    diver.mark(essential, optional: optional, goal: goal)
    diver
  })

  (trip, team[0], team[1], team[2], team[3])
}

// Marisol has made a dive with Tomasz, and has another day held with him. Aiko and Kwame are
// waiting.
pub fn busy_schedule() -> (Expedition, Diver, Diver, Diver, Diver) {
  (trip, marisol, tomasz, aiko, kwame) = team_at_sea()
  for day in 3..=5 { trip.add_day(day) }
  agree(marisol, tomasz)
  trip.book(3, marisol, tomasz)
  trip.log(
    3,
    ["Vent survey", "Temperature probe"],
    note: "The fluid sampler's pump failed at 1:20.",
  )
  agree(marisol, tomasz)
  trip.book(4, marisol, tomasz)
  tomasz.withdraw(marisol)
  agree(aiko, kwame)
  (trip, marisol, tomasz, aiko, kwame)
}

// ## What the leader does

// Returns a new scientist, who has chosen the site if any tasks are given.
pub fn Expedition.diver(self, name: Str, essential: [Str] = [], optional: [Str] = []) -> Diver {
  (client, id) = invited(name)
  diver = Diver { client, id, site_id: @site_id }
  if essential.size + optional.size > 0 { diver.mark(essential, optional: optional) }
  diver
}

// Adds another site, with the same time on the bottom, and returns the expedition as it is there.
pub fn Expedition.with_site(self, name: Str) -> Expedition {
  details = SiteDetails { name, description: "", depth: 3_500, bottom_minutes: 180 }
  Expedition { site_id: @leader.send(Server.sites.add(details)), leader: copy @leader }
}

// The expedition as it is at another of its sites.
pub fn Expedition.at(self, name: Str) -> Expedition {
  site = @leader.send(Server.sites.list()).first_where(it => it.details.name == name)
  Expedition { site_id: site?.id else panic("there's no such site"), leader: copy @leader }
}

pub fn Expedition.set_minutes(self, name: Str, minutes: Int) {
  was = @standard(name)
  change = Edit.of(was.details, TaskDetails { ..was.details, minutes })
  _ = @leader.send(Server.standard_tasks.update(was.id, change))
}

pub fn Expedition.set_out_of_service(self, name: Str, is_out: Bool) {
  @leader.send(Server.standard_tasks.set_out_of_service(@standard(name).id, is_out))
}

pub fn Expedition.set_bottom_minutes(self, bottom_minutes: Int) {
  was = @leader.send(Server.sites.one(@site_id)).details
  _ = @leader.send(Server.sites.update(@site_id, Edit.of(was, SiteDetails {
    ..was,
    bottom_minutes,
  })))
}

pub fn Expedition.remove_site(self) {
  warned = @leader.send(Server.unlogged.dates(:removing(@site_id)))
  @leader.send(Server.sites.remove(Seen.of(@leader.send(Server.sites.one(@site_id))), warned))
}

pub fn Expedition.set_disabled(self, id: Str, is_disabled: Bool) {
  warned = @leader.send(Server.unlogged.dates(:disabling(id)))
  @leader.send(Server.people.set_disabled(id, is_disabled, warned))
}

pub fn Expedition.add_day(self, day: Int) { @leader.send(Server.days.add(march(day), @site_id)) }

pub fn Expedition.book(self, day: Int, first: Diver, second: Diver) {
  @leader.send(Server.bookings.book(march(day), @site_id, first.id, second.id))
}

pub fn Expedition.move(self, from: Int, to: Int) {
  @leader.send(Server.bookings.move(@seen_day(from), march(to)))
}

pub fn Expedition.free(self, day: Int) { @leader.send(Server.bookings.free(@seen_day(day))) }

pub fn Expedition.log(self, day: Int, done: [Str], note: Str = "") {
  @leader.send(Server.dive_log.record(@seen_day(day), done.map(name => @standard(name).id), note))
}

// ## What a scientist does

// The same scientist at another site.
pub fn Diver.at(self, trip: Expedition) -> Diver { Diver { ..self, site_id: trip.site_id } }

pub fn Diver.rename(self, name: Str) {
  _ = @client.send(Server.account.rename(Edit.of(@client.send(Server.account.my_name()), name)))
}

// Replaces their list.
pub fn Diver.mark(self, essential: [Str], optional: [Str] = [], goal: Str = "") {
  list = @client.send(Server.lists.mine(@site_id))
  var marks = List<Mark>()
  for choice in list.choices {
    if essential.has(choice.details.name) {
      marks.push(Mark { task_id: choice.id, need: :essential })
    }

    if optional.has(choice.details.name) {
      marks.push(Mark { task_id: choice.id, need: :optional })
    }
  }

  _ = @client.send(Server.lists.save(@site_id, Edit.of(list.wishes, Wishes { goal, marks })))
}

pub fn Diver.leave(self) {
  @client.send(Server.lists.leave(@site_id, Seen.of(@wishes())))
}

pub fn Diver.take_off(self, offer: Offer) {
  warned = @client.send(Server.unlogged.dates(:leaving(offer.site_id)))
  @client.send(Server.done_tasks.take_off(Seen.of(offer), warned))
}

pub fn Diver.accept(self, partner: Diver) {
  @client.send(Server.answers.accept(@site_id, partner.id, Seen.of(@plan(partner))))
}

pub fn agree(one: Diver, other: Diver) {
  one.accept(other)
  other.accept(one)
}

pub fn Diver.withdraw(self, partner: Diver) {
  @client.send(Server.answers.withdraw(@site_id, partner.id))
}

// Moves the first task to the end.
pub fn Diver.reorder(self, partner: Diver) {
  first_id = copy @plan(partner).steps[0].task_id
  @client.send(Server.edits.move_task(@site_id, partner.id, first_id, none))
}

pub fn Diver.remove_task(self, partner: Diver, name: Str) {
  step = @plan(partner).steps.first_where(it => it.name == name) else panic("it isn't in the plan")
  @client.send(Server.edits.remove_task(@site_id, partner.id, step.task_id))
}

pub fn Diver.add_task(self, partner: Diver, name: Str) {
  step =
    @plan_view(partner).left_out.first_where(it => it.name == name) else panic("it isn't left out")
  @client.send(Server.edits.add_task(@site_id, partner.id, step.task_id))
}

pub fn Diver.start_over(self, partner: Diver) {
  @client.send(Server.edits.start_over(@site_id, partner.id, Seen.of(@plan(partner))))
}

pub fn Diver.write(self, partner: Diver, message: Str) {
  @client.send(Server.conversation.send(@site_id, partner.id, message))
}

// Dismisses the notice of the partner's message, if there is one.
pub fn Diver.dismiss_message(self, partner: Diver) {
  for notice in @client.send(Server.notices.mine()) {
    if (notice.site_id, notice.partner_id) == (@site_id, partner.id)
        and notice.news is :wrote(latest) {
      @client.send(Server.conversation.dismiss(@site_id, partner.id, latest.number))
    }
  }
}

// ## What the server says

pub fn Expedition.standard(self, name: Str) -> StandardTask {
  listed = @leader.send(Server.standard_tasks.list())
  listed.first_where(it => it.details.name == name) else panic("there's no such task")
}

pub fn Expedition.seen_day(self, day: Int) -> Seen<Slot> {
  listed = @leader.send(Server.days.schedule()).first_where(it => it.slot.date == march(day))
  Seen.of(listed?.slot else panic("there's no such day"))
}

// These give a line for each day, as the leader or a scientist is sent it.
pub fn Expedition.schedule(self) -> List<Text> { @leader.send(Server.days.schedule()).map(summary) }
pub fn Diver.schedule(self) -> List<Text> { @client.send(Server.days.schedule()).map(summary) }

fn summary(day: Day) -> Text {
  booking = day.slot.booking else return "{day.slot.date.day} {day.status.name}"
  "{day.slot.date.day} {day.status.name} {day.names.join(" and ")}: {names_in(booking.plan)}"
}

pub fn Diver.waiting_dives(self) -> List<Text> {
  @client.send(Server.days.waiting()).map(it => "{it.dive.first.name} and {it.dive.second.name}")
}

pub fn Expedition.entries(self) -> List<LogEntry> { @leader.send(Server.dive_log.entries()) }

pub fn Diver.wishes(self) -> Wishes { @client.send(Server.lists.mine(@site_id)).wishes }

// Those at any site.
pub fn Diver.offers(self) -> List<Offer> {
  @client.send(Server.notices.mine())
    .filter_map(it => if it.news is :made(offer) { some(copy offer) } else { none })
}

pub fn Diver.plan_view(self, partner: Diver) -> PlanView {
  @client.send(Server.plans.with_partner(@site_id, partner.id))
}

pub fn Diver.plan(self, partner: Diver) -> Plan {
  @plan_view(partner).plan else panic("they don't fit")
}

pub fn names_in(plan: Plan) -> Text { plan.steps.map(step => step.name).join(", ") }

// Their own answer, and then their partner's.
pub fn Diver.answers(self, partner: Diver) -> (Answer, Answer) {
  shown = @plan_view(partner)
  (shown.my_answer, shown.their_answer)
}

pub fn Diver.lines(self, partner: Diver) -> List<Event> {
  @client.send(Server.conversation.with_partner(@site_id, partner.id)).map(entry => entry.event)
}

pub fn ranking(diver: Diver) -> List<Text> {
  diver.client.send(Server.partners.at_site(diver.site_id)).ranked
    .map(it => "{it.name}: {names_in(it.plan)}, saving {it.plan.saved_minutes()}")
}

pub fn board(viewer: Diver) -> List<Text> {
  listed = viewer.client.send(Server.dives.board()).flat_map(site => site.dives)
  listed.map(dive => "{dive.first.name} and {dive.second.name}")
}

// ## What the page shows

pub fn notices_for(diver: Diver) -> List<Text> {
  diver.client.open_tab("/").texts(css(".notices p"))
}

pub fn open_plan(diver: Diver, partner: Diver) -> BrowserTab {
  diver.client.open_tab("/sites/{diver.site_id}/with/{partner.id}")
}

pub fn headline(tab: BrowserTab) -> Text { tab.texts(css(".answers h2")).join("") }
pub fn planned(tab: BrowserTab) -> Text { tab.texts(css(".planned strong")).join(", ") }
