// Three scientists and a leader act at random on the real server. After each step, every pair's
// plan is compared with a plain model that keeps its own notes of who has accepted what.
import random
import server/scenarios
import ../share/plan { Need, Plan }
import ./edits
import ./expedition { Diver, Expedition, set_up }
import ./main { play }

const task_names: [Str] = ["Survey", "Mosaic", "Fluids", "Cores", "Rocks"]

type Model {
  trip: Expedition,
  team: List<Diver>,
  needs: List<List<Need>>,  // by scientist and task
  minutes: List<Int> = [60, 70, 45, 35, 30],
  bottom_minutes: Int = 180,

  // Whose plan each has accepted. The model crosses these out itself when a task changes.
  accepted: List<Int?> = [none, none, none],
  agreements_seen: Int = 0,
}

test "whatever people do, plans keep the rules and need accepting after each change"
    with scenarios {
  set_time_limit(3m)
  var rng = random.new(each(0..6))
  play(() => {
    trip = set_up()
    team = ["ann", "bo", "cy"].map(name => trip.diver(name, optional: task_names))
    var model = Model { trip, team, needs: List.filled(3, List.filled(5, Need.optional)) }
    for _ in 0..80 {
      who = rng.below(3)
      partner = (who + 1 + rng.below(2)) % 3
      match rng.below(12) {
        0 => model.mark(who, rng.below(5), Need.all[rng.below(3)])
        1 => model.set_minutes(rng.below(5), 30 + 20 * rng.below(3))
        2 => model.set_bottom_minutes(120 + 60 * rng.below(2))
        3 | 4 => model.edit_plan(who, partner, rng.below(5), rng.below(3))
        5 => model.withdraw(who, partner)
        else => model.accept(who, partner)
      }

      for one in 0..3 { model.check_pair(one, (one + 1) % 3) }
    }

    expect model.agreements_seen > 0
  })
}

fn Model.plan(self, one: Int, other: Int) -> Plan? { @team[one].plan_view(@team[other]).plan }

fn Model.is_agreed_elsewhere(self, who: Int, partner: Int) -> Bool {
  @accepted[who] is some(chosen) and chosen != partner and @accepted[chosen] == who
}

fn Model.cross_out(edit self, is_changed: fn(Int, Int) -> Bool) {
  for who in 0..3 {
    if @accepted[who] is some(partner) and is_changed(who, partner) { @accepted[who] = none }
  }
}

fn Model.mark(edit self, who: Int, at: Int, need: Need) {
  var needs = copy @needs[who]
  needs[at] = need
  @team[who].mark(names_with(needs, :essential), optional: names_with(needs, :optional)) catch _ {
    return
  }

  if needs != @needs[who] { @cross_out((one, other) => one == who or other == who) }
  @needs[who] = needs
}

fn names_with(needs: [Need], need: Need) -> List<Str> {
  var names = List<Str>()
  for at, name in task_names {
    if needs[at] == need { names.push(name) }
  }

  names
}

fn Model.set_minutes(edit self, at: Int, minutes: Int) {
  for who in 0..3 {
    partner = @accepted[who] else continue
    is_planned = @plan(who, partner)?.steps.any(step => step.name == task_names[at]) == true
    if is_planned and minutes != @minutes[at] { @accepted[who] = none }
  }

  @trip.set_minutes(task_names[at], minutes)
  @minutes[at] = minutes
}

fn Model.set_bottom_minutes(edit self, minutes: Int) {
  if minutes != @bottom_minutes { @cross_out((_, _) => true) }
  @trip.set_bottom_minutes(minutes)
  @bottom_minutes = minutes
}

fn Model.edit_plan(edit self, who: Int, partner: Int, at: Int, kind: Int) {
  (site_id, partner_id, task_id) =
    (@trip.site_id, @team[partner].id, @trip.standard(task_names[at]).id)
  was = @plan(who, partner)
  reply = @team[who].client.post_call(match kind {
    0 => Server.edits.add_task(site_id, partner_id, task_id)
    1 => Server.edits.remove_task(site_id, partner_id, task_id)
    else => Server.edits.move_task(site_id, partner_id, task_id, none)
  })

  expect reply.status() < 500
  if @plan(who, partner) != was {
    @cross_out((one, other) => (one, other) == (who, partner) or (other, one) == (who, partner))
  }
}

fn Model.accept(edit self, who: Int, partner: Int) {
  plan = @plan(who, partner) else return
  if plan.steps.is_empty()
      or @is_agreed_elsewhere(who, partner)
      or @is_agreed_elsewhere(partner, who) {
    expect @team[who].accept(@team[partner]) fails e and e.kind is :invalid
  } else {
    @team[who].accept(@team[partner])
    @accepted[who] = partner
  }
}

fn Model.withdraw(edit self, who: Int, partner: Int) {
  @team[who].withdraw(@team[partner])
  if @accepted[who] == partner { @accepted[who] = none }
}

fn Model.check_pair(edit self, one: Int, other: Int) {
  shown = @team[one].plan_view(@team[other])
  expect (shown.my_answer == :accepted) == (@accepted[one] == other)
  expect (shown.their_answer == :accepted) == (@accepted[other] == one)
  if @accepted[one] == other and @accepted[other] == one { @agreements_seen += 1 }

  var essential = 0, total = 0, saved = 0
  for at, name in task_names {
    (ones, others) = (@needs[one][at], @needs[other][at])
    times_planned = shown.plan?.steps.count(step => step.name == name) else 0
    if ones == :essential or others == :essential {
      essential += @minutes[at]
      expect times_planned == 1 or shown.plan is none
    }

    if times_planned > 0 { total += @minutes[at] }
    if times_planned > 0 and ones != :skip and others != :skip { saved += @minutes[at] }
  }

  expect (shown.plan is not none) == (essential <= @bottom_minutes)
  plan = shown.plan else return
  expect plan.minutes() == total and total <= @bottom_minutes and plan.saved_minutes() == saved
  expect plan.task_ids() == @plan(other, one)?.task_ids()
}
