// Three scientists and a leader act at random on the real server, at two sites. After each step,
// the plans, the rankings, the board, the schedule and the log are compared with a plain model that
// keeps its own notes of who has accepted, edited and booked what.
import calls { Seen }
import random
import server/scenarios { TestClient, kill, start }
import ../share/plan { Need, Plan }
import ./account { signed_in }
import ./answers
import ./days { Status }
import ./dives
import ./edits
import ./expedition { Diver, Expedition, march, set_up }
import ./main { play }
import ./partners

const names: [Str] = ["ann", "bo", "cy"]
const task_names: [Str] = ["Survey", "Mosaic", "Fluids", "Cores", "Rocks"]

// A scientist goes by their position in `names`, and a task by its own in `task_names`.
type SiteModel {
  trip: Expedition,
  bottom_minutes: Int = 180,

  // Each one's list, which is remembered while they're away so that they can come back to it.
  needs: List<List<Need>> = List.filled(3, List.filled(5, Need.optional)),
  is_here: List<Bool> = [false, false, false],

  // Whose plan each has accepted. The model crosses these out itself when a task changes.
  accepted: List<Int?> = [none, none, none],

  // The tasks that each pair's last edit left, under the scientist who isn't in that pair.
  edited: List<List<Int>?> = [none, none, none],

  days: List<DayModel> = [],
  offers: List<OfferModel> = [],
}

// `plan` is the one that the pair last agreed, and `done` is none until the dive is made.
type DayModel { number: Int, pair: List<Int> = [], plan: Plan? = none, done: List<Int>? = none }

type OfferModel { who: Int, day: Int, done: List<Int> }

type Model {
  sites: List<SiteModel>,
  clients: List<TestClient>,
  ids: List<Text>,
  minutes: List<Int> = [60, 70, 45, 35, 30],
  is_out_of_service: List<Bool> = List.filled(5, false),
  agreements_seen: Int = 0,
  last_day: Int = 0,
  statuses_seen: Set<Status> = Set(),
}

test "whatever people do, plans keep the rules and need accepting after each change"
    with scenarios {
  set_time_limit(5m)
  var rng = random.new(each(0..8))
  play(() => {
    var model = new_model()
    for _ in 0..160 {
      (site, who, task) = (rng.below(2), rng.below(3), rng.below(5))
      partner = (who + 1 + rng.below(2)) % 3
      is_undone = rng.below(2) == 0
      match rng.below(27) {
        0 | 1 => {
          was = model.sites[site].needs[who][task]
          model.mark(site, who, task, Need.all[rng.below(3)])
          if is_undone { model.mark(site, who, task, was) }
        }
        2 => {
          was = model.minutes[task]
          model.set_minutes(task, 30 + 20 * rng.below(3))
          if is_undone { model.set_minutes(task, was) }
        }
        3 => {
          was = model.sites[site].bottom_minutes
          model.set_bottom_minutes(site, 120 + 60 * rng.below(2))
          if is_undone { model.set_bottom_minutes(site, was) }
        }
        4 => {
          model.leave(site, who)
          if is_undone { model.come_back(site, who) }
        }
        5 => {
          model.disable_and_enable(who)
          if is_undone { model.come_back(site, who) }
        }
        6..=8 => {
          model.edit_plan(site, who, partner, task, Change.all[rng.below(4)])
          if is_undone { model.edit_plan(site, partner, who, task, :start_over) }
        }
        9 => model.withdraw(site, who, partner)
        10 => model.chat(site, who, partner)
        11 => {
          kill()
          start([])
        }
        12..=15 => {
          model.accept(site, who, partner)
          model.accept(site, partner, who)
        }
        16..=19 => model.accept(site, who, partner)
        20 | 21 => {
          model.set_out_of_service(task, true)
          if is_undone { model.set_out_of_service(task, false) }
        }
        22 => for one in 0..5 { model.set_out_of_service(one, false) }
        else => for one in 0..3 { model.come_back(site, one) }
      }

      model.check()
      model.check_days()
      if model.use_the_schedule(edit rng, site) {
        model.check()
        model.check_days()
      }
    }

    expect model.agreements_seen > 0 and model.statuses_seen.size == Status.all.size
  })
}

fn new_model() -> Model {
  trip = set_up()
  team = names.map(name => trip.diver(name))
  var model = Model {
    sites: [SiteModel { trip: trip.with_site("Snake Pit") }, SiteModel { trip }],
    clients: team.map(diver => copy diver.client),
    ids: team.map(diver => copy diver.id),
  }

  for site in 0..2 {
    for who in 0..3 { model.come_back(site, who) }
    for _ in 0..2 { model.add_day(site) }
  }

  model
}

fn Model.diver(self, site: Int, who: Int) -> Diver {
  Diver { client: copy @clients[who], id: @ids[who], site_id: @sites[site].trip.site_id }
}

fn Model.plan(self, site: Int, one: Int, other: Int) -> Plan? {
  if not @sites[site].has_both(one, other) { return none }
  @diver(site, one).plan_view(@diver(site, other)).plan
}

fn SiteModel.has_both(self, one: Int, other: Int) -> Bool { @is_here[one] and @is_here[other] }

fn SiteModel.is_agreed(self, one: Int, other: Int) -> Bool {
  @accepted[one] == other and @accepted[other] == one
}

fn SiteModel.is_agreed_elsewhere(self, who: Int, partner: Int) -> Bool {
  @accepted[who] is some(chosen) and chosen != partner and @is_agreed(who, chosen)
}

fn SiteModel.cross_out(edit self, is_changed: fn(Int, Int) -> Bool) {
  for who in 0..3 {
    if @accepted[who] is some(partner) and is_changed(who, partner) { @accepted[who] = none }
  }
}

fn SiteModel.lose(edit self, who: Int) {
  @is_here[who] = false
  @offers.retain(offer => offer.who != who)
  for edit day in @days {
    if day.done is none and day.pair.has(who) { day = DayModel { number: day.number } }
  }

  @start_afresh(who)
}

fn SiteModel.start_afresh(edit self, who: Int) {
  @cross_out((one, other) => one == who or other == who)
  for third in 0..3 {
    if third != who { @edited[third] = none }
  }
}

fn tasks_in(plan: Plan) -> List<Int> {
  plan.steps.map(step => task_names.find(step.name) else panic("it's a standard task"))
}

// ## What people do

fn Model.mark(edit self, site: Int, who: Int, task: Int, need: Need) {
  var needs = copy @sites[site].needs[who]
  needs[task] = need
  @save_list(site, who, needs)
}

// For someone who is already here, this saves the same list again, which isn't a change.
fn Model.come_back(edit self, site: Int, who: Int) {
  @save_list(site, who, copy @sites[site].needs[who])
}

fn Model.save_list(edit self, site: Int, who: Int, needs: List<Need>) {
  (essential, optional) = (names_with(needs, :essential), names_with(needs, :optional))
  if essential.size + optional.size == 0
      or @essential_minutes(needs, needs) > @sites[site].bottom_minutes {
    expect @diver(site, who).mark(essential, optional: optional) fails e and e.kind is :invalid
    return
  }

  @diver(site, who).mark(essential, optional: optional, goal: "Goal {@agreements_seen}")
  edit here = @sites[site]
  if needs != here.needs[who] { here.start_afresh(who) }
  here.needs[who] = needs
  here.is_here[who] = true
  here.offers.retain(offer => offer.who != who or offer.done.any(task => needs[task] != :skip))
}

fn names_with(needs: [Need], need: Need) -> List<Str> {
  var found = List<Str>()
  for task, name in task_names {
    if needs[task] == need { found.push(name) }
  }

  found
}

fn Model.leave(edit self, site: Int, who: Int) {
  @diver(site, who).leave()
  @sites[site].lose(who)
}

fn Model.disable_and_enable(edit self, who: Int) {
  for is_disabled in [true, false] { @sites[0].trip.set_disabled(@ids[who], is_disabled) }

  @clients[who] = signed_in(names[who])
  for edit site in @sites { site.lose(who) }
}

fn Model.cross_out_plans_with(edit self, task: Int) {
  for site in 0..2 {
    for who in 0..3 {
      partner = @sites[site].accepted[who] else continue
      is_planned = @plan(site, who, partner)?.steps.any(it => it.name == task_names[task]) == true
      if is_planned { @sites[site].accepted[who] = none }
    }
  }
}

fn Model.set_minutes(edit self, task: Int, minutes: Int) {
  if minutes != @minutes[task] { @cross_out_plans_with(task) }
  @sites[0].trip.set_minutes(task_names[task], minutes)
  @minutes[task] = minutes
}

fn Model.set_out_of_service(edit self, task: Int, is_out: Bool) {
  if is_out { @cross_out_plans_with(task) }
  @sites[0].trip.set_out_of_service(task_names[task], is_out)
  @is_out_of_service[task] = is_out
}

fn Model.set_bottom_minutes(edit self, site: Int, minutes: Int) {
  edit here = @sites[site]
  if minutes != here.bottom_minutes { here.cross_out((_, _) => true) }
  here.trip.set_bottom_minutes(minutes)
  here.bottom_minutes = minutes
}

type Change = add | remove | move_last | start_over

fn Model.edit_plan(edit self, site: Int, who: Int, partner: Int, task: Int, change: Change) {
  (site_id, partner_id) = (copy @sites[site].trip.site_id, copy @ids[partner])
  task_id = @sites[site].trip.standard(task_names[task]).id
  was = @plan(site, who, partner)
  reply = @clients[who].post_call(match change {
    :add => Server.edits.add_task(site_id, partner_id, task_id)
    :remove => Server.edits.remove_task(site_id, partner_id, task_id)
    :move_last => Server.edits.move_task(site_id, partner_id, task_id, none)
    :start_over => Server.edits.start_over(site_id, partner_id, Seen.of(was else return))
  })

  expect reply.status() < 500
  if change == :start_over {
    expect @diver(site, who).plan_view(@diver(site, partner)).is_as_suggested
    @sites[site].edited[3 - who - partner] = none
  }

  now = @plan(site, who, partner)
  if now == was { return }
  if change != :start_over { @sites[site].edited[3 - who - partner] = now.map(tasks_in) }
  @sites[site].cross_out(
    (one, other) => (one, other) == (who, partner) or (other, one) == (who, partner)
  )

  // A screen that still shows the plan as it was can't accept it.
  late = Server.answers.accept(site_id, partner_id, Seen.of(was else panic("it was edited")))
  expect @clients[who].send(late) fails e and e.code == "changed_elsewhere"
}

fn Model.accept(edit self, site: Int, who: Int, partner: Int) {
  plan = @plan(site, who, partner) else return
  (diver, other) = (@diver(site, who), @diver(site, partner))
  edit here = @sites[site]
  if plan.steps.is_empty()
      or here.is_agreed_elsewhere(who, partner)
      or here.is_agreed_elsewhere(partner, who) {
    expect diver.accept(other) fails e and e.kind is :invalid
  } else {
    diver.accept(other)
    expect diver.plan(other) == plan
    here.accepted[who] = partner
    if here.is_agreed(who, partner) {
      third = 3 - who - partner
      here.accepted[third] = none  // It could only be of a plan with one of these two.

      // With three scientists, any other pair has one of these two.
      for edit day in here.days {
        if day.done is not none or day.pair.is_empty() { continue }
        if day.pair.has(third) {
          day = DayModel { number: day.number }
        } else {
          day.plan = if day.pair[0] == who { plan } else { other.plan(diver) }
        }
      }
    }
  }
}

fn Model.withdraw(edit self, site: Int, who: Int, partner: Int) {
  @diver(site, who).withdraw(@diver(site, partner))
  if @sites[site].accepted[who] == partner { @sites[site].accepted[who] = none }
}

fn Model.chat(self, site: Int, who: Int, partner: Int) {
  if not @sites[site].has_both(who, partner) { return }
  @diver(site, who).write(@diver(site, partner), "Hello")
}

// ## Days and the log

fn Model.add_day(edit self, site: Int) {
  @last_day += 1
  @sites[site].trip.add_day(@last_day)
  @sites[site].days.push(DayModel { number: @last_day })
}

// Returns false if nobody did anything.
fn Model.use_the_schedule(edit self, edit rng: random.Rng, site: Int) -> Bool {
  open = List
    .filled_by(@sites[site].days.size, at => at)
    .filter(at => @sites[site].days[at].done is none)
  (at, other_at) = if rng.below(2) == 0 { (open[0], open[1]) } else { (open[1], open[0]) }
  who = rng.below(3)
  match rng.below(16) {
    0..=4 => @book(site, at, who, @sites[site].accepted[who] else (who + 1) % 3)
    5 => @move(site, at, other_at)
    6 => @free(site, at)
    7..=9 => @log(site, at, List.filled_by(5, task => task).filter(task => (task + who) % 3 != 0))
    10 => @take_off(site)
    else => return false
  }

  true
}

fn Model.book(edit self, site: Int, at: Int, one: Int, other: Int) {
  (first, second) = (@diver(site, one), @diver(site, other))
  edit here = @sites[site]
  has_a_day = here.days.any(day => day.done is none and day.pair.has(one) and day.pair.has(other))
  number = here.days[at].number
  if has_a_day or not here.is_agreed(one, other) or not here.days[at].pair.is_empty() {
    expect here.trip.book(number, first, second) fails e and e.kind is :invalid
  } else {
    here.trip.book(number, first, second)
    here.days[at] = DayModel { number, pair: [one, other], plan: first.plan(second) }
  }
}

fn Model.move(edit self, site: Int, from_at: Int, to_at: Int) {
  edit here = @sites[site]
  (from, to) = (copy here.days[from_at], copy here.days[to_at])
  if from.pair.is_empty() or not to.pair.is_empty() {
    expect here.trip.move(from.number, to.number) fails e and e.kind is :invalid
  } else {
    here.trip.move(from.number, to.number)
    here.days[from_at] = DayModel { number: from.number }
    here.days[to_at] = DayModel { ..from, number: to.number }
  }
}

fn Model.free(edit self, site: Int, at: Int) {
  edit day = @sites[site].days[at]
  if day.pair.is_empty() { return }
  number = day.number
  day = DayModel { number }
  @sites[site].trip.free(number)
}

fn Model.log(edit self, site: Int, at: Int, ticked: [Int]) {
  edit here = @sites[site]
  day = copy here.days[at]
  plan = day.plan else {
    expect here.trip.log(day.number, []) fails e and e.kind is :invalid
    return
  }

  done = tasks_in(plan).filter(task => ticked.has(task))
  here.trip.log(day.number, done.map(task => task_names[task]))
  here.days[at].done = done
  here.cross_out((one, other) => day.pair.has(one) and day.pair.has(other))
  for who in day.pair {
    if done.any(task => here.needs[who][task] != :skip) {
      here.offers.push(OfferModel { who, day: day.number, done })
    }
  }

  @add_day(site)
}

fn Model.take_off(edit self, site: Int) {
  OfferModel { who, day, done } = @sites[site].offers.pop() else return
  diver = @diver(site, who)
  diver.take_off(diver.offers().first_where(it => it.date == march(day)) else panic("it's offered"))
  edit here = @sites[site]
  var needs = copy here.needs[who]
  for task in done { needs[task] = :skip }
  if needs.all(need => need == :skip) { return here.lose(who) }
  here.start_afresh(who)
  here.offers.retain(offer => offer.who != who or offer.done.any(task => needs[task] != :skip))
  here.needs[who] = needs
}

fn Model.check_days(edit self) {
  (schedule, entries) = (@clients[0].send(Server.days.schedule()), @sites[0].trip.entries())
  waiting = @clients[0].send(Server.days.waiting())
  expect schedule.map(day => day.slot.date) == List.filled_by(@last_day, at => march(at + 1))
  expect entries.size == schedule.count(day => day.status == :made)
  for day in schedule { @statuses_seen.add(day.status) }
  for here in @sites {
    for day in here.days {
      shown = schedule[day.number - 1]
      expect shown.slot.site_id == here.trip.site_id and shown.slot.booking?.plan == day.plan
      expect shown.names.join(" ") == day.pair.map(who => names[who]).join(" ")
      expect shown.status == here.status_of(day)
      done = day.done else continue
      entry = entries.first_where(it => it.date == march(day.number)) else panic("it's logged")
      expect day.plan == entry.plan
      expect entry.plan.steps
          .filter(step => entry.done_ids.has(step.task_id))
          .map(step => step.name)
          .join(" ")
        == done.map(task => task_names[task]).join(" ")
    }

    is_agreed = here.is_agreed(0, 1) or here.is_agreed(0, 2) or here.is_agreed(1, 2)
    is_waiting = is_agreed and not here.days.any(day => here.status_of(day) == :booked)
    expect waiting.count(it => it.site.id == here.trip.site_id) == if is_waiting { 1 } else { 0 }
  }

  for who in 0..3 {
    offered =
      @sites.flat_map(here => here.offers.filter(it => it.who == who).map(it => march(it.day)))
    expect @diver(0, who).offers().map(it => it.date).sorted() == offered.sorted()
  }
}

fn SiteModel.status_of(self, day: DayModel) -> Status {
  [one, other] = day.pair else return :free
  if day.done is not none { :made } else if @is_agreed(one, other) { :booked } else { :held }
}

// ## What they should then be shown

fn Model.check(edit self) {
  board = @clients[0].send(Server.dives.board())
  for site in 0..2 {
    var agreed = List<Text>()
    for (one, other) in [(0, 1), (0, 2), (1, 2)] {
      @check_pair(site, one, other)
      @check_sheet(site, one, other)
      if @sites[site].is_agreed(one, other) { agreed.push("{names[one]} {names[other]}") }
    }

    listed = board.filter(it => it.site.id == @sites[site].trip.site_id).flat_map(it => it.dives)
    expect listed.map(dive => "{dive.first.name} {dive.second.name}") == agreed
    @agreements_seen += agreed.size
    for who in 0..3 { @check_ranking(site, who) }
  }
}

fn Model.essential_minutes(self, ones: [Need], others: [Need]) -> Int {
  var total = 0
  for task, minutes in @minutes {
    if ones[task] == :essential or others[task] == :essential { total += minutes }
  }

  total
}

fn Model.can_dive(self, site: Int, one: Int, other: Int) -> Bool {
  here = @sites[site]
  for task, is_out in @is_out_of_service {
    if is_out and [one, other].any(who => here.needs[who][task] == :essential) { return false }
  }

  here.has_both(one, other)
    and @essential_minutes(here.needs[one], here.needs[other]) <= here.bottom_minutes
}

fn Model.check_pair(self, site: Int, one: Int, other: Int) {
  here = @sites[site]
  if not here.has_both(one, other) {
    expect @diver(site, one).plan_view(@diver(site, other)) fails e
      and e.kind is :forbidden | :not_found
    return
  }

  shown = @diver(site, one).plan_view(@diver(site, other))
  expect (shown.my_answer == :accepted) == (here.accepted[one] == other)
  expect (shown.their_answer == :accepted) == (here.accepted[other] == one)
  expect (shown.plan is not none) == @can_dive(site, one, other)
  held = here.days.first_where(day => day.pair.has(one) and here.status_of(day) == :held)
  expect shown.held_date == held.map(day => march(day.number))
  for task, name in task_names {
    is_wanted = here.needs[one][task] != :skip or here.needs[other][task] != :skip
    expect shown.out_of_service.any(step => step.name == name)
      == (is_wanted and @is_out_of_service[task])
  }

  plan = shown.plan else return
  var total = 0, saved = 0
  for task, name in task_names {
    (ones, others) = (here.needs[one][task], here.needs[other][task])
    times_planned = plan.steps.count(step => step.name == name)
    if ones == :essential or others == :essential { expect times_planned == 1 }
    if @is_out_of_service[task] { expect times_planned == 0 }
    if times_planned > 0 { total += @minutes[task] }
    if times_planned > 0 and ones != :skip and others != :skip { saved += @minutes[task] }
  }

  expect plan.minutes() == total and total <= here.bottom_minutes and plan.saved_minutes() == saved
  expect plan.task_ids() == @plan(site, other, one)?.task_ids()

  // While an acceptance counts, the plan is the one that was accepted.
  if here.accepted[one] == other or here.accepted[other] == one { return }
  if here.edited[3 - one - other] is some(picked) {
    expect tasks_in(plan) == @those_that_fit(site, one, other, picked)
  } else {
    expect shown.is_as_suggested
    expect shown.left_out.all(
      it => shown.out_of_service.has(it) or it.minutes > plan.spare_minutes()
    )
  }
}

fn Model.those_that_fit(self, site: Int, one: Int, other: Int, picked: [Int]) -> List<Int> {
  (ones, others) = (@sites[site].needs[one], @sites[site].needs[other])
  var spare = @sites[site].bottom_minutes - @essential_minutes(ones, others), kept = List<Int>()
  for task in picked {
    if ones[task] == :essential or others[task] == :essential {
      kept.push(task)
    } else if @minutes[task] <= spare and not @is_out_of_service[task] {
      kept.push(task)
      spare -= @minutes[task]
    }
  }

  kept
}

// The third scientist asks for it.
fn Model.check_sheet(self, site: Int, one: Int, other: Int) {
  asking = Server.dives.sheet(@sites[site].trip.site_id, @ids[one], @ids[other])
  if @sites[site].is_agreed(one, other) {
    expect @clients[3 - one - other].send(asking).plan == @plan(site, one, other)
  } else {
    expect @clients[3 - one - other].send(asking) fails e and e.kind is :not_found
  }
}

fn Model.check_ranking(self, site: Int, who: Int) {
  here = @sites[site]
  ranked = @clients[who].send(Server.partners.at_site(here.trip.site_id)).ranked
  for other in 0..3 {
    is_suggested =
      other != who and @can_dive(site, who, other) and not here.is_agreed_elsewhere(other, who)
    expect ranked.count(it => it.id == @ids[other]) == if is_suggested { 1 } else { 0 }
    partner = ranked.first_where(it => it.id == @ids[other]) else continue
    expect (partner.my_answer == :accepted) == (here.accepted[who] == other)
    expect (partner.their_answer == :accepted) == (here.accepted[other] == who)
  }

  expect ranked == ranked.sorted_by(it => (-it.plan.saved_minutes(), it.name))
}
