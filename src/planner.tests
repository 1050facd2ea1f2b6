import ../share/catalog { TaskMinutes }
import ../share/plan { Need }

pub fn step(name: Str, minutes: TaskMinutes, first: Need, second: Need) -> Step {
  Step { task_id: name, name, kind: :survey, minutes, first, second }
}

fn wanted() -> List<Step> {
  [
    step("survey", 60, :essential, :essential),
    step("cores", 35, :optional, :essential),
    step("rocks", 30, :optional, :skip),
    step("probe", 15, :optional, :optional),
  ]
}

fn planned(picked: [Text], bottom_minutes: BottomMinutes) -> Text? {
  fit(wanted(), picked, bottom_minutes)?.task_ids().join(" ")
}

test "an essential that both want counts once, so 95 minutes is just enough" {
  expect planned([], 95) == "survey cores"
  expect planned([], 94) is none
}

test "picked tasks keep their order, and those that no longer fit are left out" {
  picked: List<Text> = ["rocks", "cores", "probe", "survey"]
  expect planned(picked, 140) == "rocks cores probe survey"
  expect planned(picked, 139) == "rocks cores survey"
  expect planned(picked, 124) == "cores probe survey"
}

test "a pick can't drop an essential, repeat a task or add an unwanted one" {
  expect planned(["probe", "probe", "treasure"], 700) == "survey cores probe"
}

test "only the shared tasks that are in the plan save time" {
  all = fit(wanted(), ["rocks", "probe"], 150) else panic("it fits")
  expect (all.minutes(), all.saved_minutes(), all.spare_minutes()) == (140, 110, 10)
  expect fit(wanted(), ["rocks"], 150)?.saved_minutes() == 95
}
