import ../share/plan { Need, Plan }
import ./planner { fit, step }

fn suggested(wanted: List<Step>, bottom_minutes: Int) -> Text {
  suggest(wanted, bottom_minutes).join(" ")
}

test "essentials come first, then shared tasks, then each one's own" {
  wanted = [
    step("probe", 15, :optional, :skip),
    step("rocks", 30, :optional, :optional),
    step("cores", 35, :skip, :essential),
    step("survey", 60, :essential, :optional),
  ]

  expect suggested(wanted, 140) == "survey cores rocks probe"
  expect suggested(wanted, 139) == "survey cores rocks"
  expect suggested(wanted, 124) == "survey cores probe"
}

test "two short shared tasks are preferred to a long one if they save more" {
  wanted = [
    step("fluids", 45, :optional, :optional),
    step("cores", 35, :optional, :optional),
    step("mussels", 25, :optional, :optional),
  ]

  expect suggested(wanted, 60) == "cores mussels"
}

test "spare time goes first to whoever has had less to themselves" {
  wanted = [
    step("survey", 60, :essential, :skip),
    step("fluids", 45, :optional, :skip),
    step("rocks", 30, :skip, :optional),
    step("probe", 15, :skip, :optional),
  ]

  expect suggested(wanted, 105) == "survey rocks probe"
  expect suggested(wanted, 150) == "survey rocks probe fluids"
}

// ## Against trying every choice

// Most drawn tasks are optional, so that the essentials usually fit and there's a choice to make.
type ShortTime = Int where 1 <= it <= 60
type Roll = Int where 0 <= it <= 5
type Bottom = Int where 30 <= it <= 240

fn drawn_steps(drawn: [(ShortTime, Roll, Roll)]) -> List<Step> {
  needs: [Need] = [:optional, :optional, :optional, :skip, :skip, :essential]
  var steps = List<Step>()
  for at, (minutes, first, second) in drawn {
    if steps.size < 9 and (needs[first] != :skip or needs[second] != :skip) {
      steps.push(step("task {at}", minutes, needs[first], needs[second]))
    }
  }

  steps
}

// The most that any choice of tasks saves, or none if no choice has the essentials and fits.
fn most_saved(wanted: [Step], room: Int) -> Int? {
  if room < 0 { return none }
  next = wanted.first() else return 0
  saving = if next.first != :skip and next.second != :skip { Int(next.minutes) } else { 0 }
  with_it = most_saved(wanted[1..], room - next.minutes).map(rest => rest + saving)
  if next.first == :essential or next.second == :essential { return with_it }
  without_it = try most_saved(wanted[1..], room)
  max(with_it else 0, without_it)
}

fn suggested_plan(wanted: [Step], bottom: Bottom) -> Plan? {
  fit(wanted, suggest(wanted, bottom), bottom)
}

test "no plan saves more than the suggested one" (
  drawn: List<(ShortTime, Roll, Roll)>,
  bottom: Bottom,
) {
  wanted = drawn_steps(drawn)
  expect suggested_plan(wanted, bottom)?.saved_minutes() == most_saved(wanted, bottom)
}

test "nothing is left out that there's time for" (
  drawn: List<(ShortTime, Roll, Roll)>,
  bottom: Bottom,
) {
  wanted = drawn_steps(drawn)
  made = suggested_plan(wanted, bottom) else return
  expect wanted.all(it => made.steps.has(it) or it.minutes > made.spare_minutes())
}

test "it doesn't matter who is first" (drawn: List<(ShortTime, Roll, Roll)>, bottom: Bottom) {
  wanted = drawn_steps(drawn)
  swapped = wanted.map(it => Step { ..it, first: it.second, second: it.first })
  expect suggest(swapped, bottom) == suggest(wanted, bottom)
}
