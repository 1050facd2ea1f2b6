import ./planner { step }

test "each kind of change gets a sentence" {
  was = Plan {
    bottom_minutes: 180,
    steps: [
      step("Survey", 60, :essential, :essential),
      step("Rocks", 30, :optional, :skip),
      step("Cores", 35, :optional, :optional),
    ],
  }

  now = Plan {
    bottom_minutes: 150,
    steps: [
      Step { ..step("Cores", 35, :skip, :essential), name: "Push cores" },
      step("Survey", 70, :essential, :essential),
      step("Probe", 15, :skip, :optional),
    ],
  }

  expect between(was, was).is_empty()
  expect between(was, now) == [
    "The time on the bottom is now 2 h 30 min, and was 3 h.",
    "Rocks was taken out.",
    "Cores is now called Push cores.",
    "Push cores is no longer wanted by you.",
    "Push cores is now essential to your partner.",
    "Survey now takes 1 h 10 min, and took 1 h.",
    "Probe was added.",
    "The tasks are in a new order.",
  ]
}

test "taking out a task doesn't count as reordering the rest" {
  (rocks, cores) = (step("Rocks", 30, :optional, :skip), step("Cores", 35, :optional, :skip))
  was = Plan { bottom_minutes: 90, steps: [rocks, copy cores] }
  expect between(was, Plan { ..was, steps: [cores] }) == ["Rocks was taken out."]
}
