import ./planner { step }

test "each kind of change gets a line" {
  was = Plan {
    bottom_minutes: 180,
    steps: [
      step("Survey", 60, :essential, :essential),
      step("Rocks", 30, :optional, :skip),
      step("Cores", 35, :optional, :optional),
    ],
  }

  now = Plan {
    bottom_minutes: 150,
    steps: [
      Step { ..step("Cores", 35, :skip, :essential), name: "Push cores" },
      step("Survey", 70, :essential, :essential),
      step("Probe", 15, :skip, :optional),
    ],
  }

  expect between(was, was).is_empty()
  expect between(was, now) == [
    "Time on the bottom: 2 h 30 min instead of 3 h",
    "Taken out: Rocks",
    "Cores: now called Push cores",
    "Push cores: no longer wanted by you",
    "Push cores: now essential to your partner",
    "Survey: 1 h 10 min instead of 1 h",
    "Added: Probe",
    "The tasks are in a new order",
  ]
}

// With no lines, the page says that the plan has come out the same.
test "a task that's now of another kind gets a line" {
  was = Plan { bottom_minutes: 90, steps: [step("Rocks", 30, :optional, :skip)] }
  now = Plan { ..was, steps: [Step { ..was.steps[0], kind: :sampling }] }
  expect between(was, now) == ["Rocks: Sampling instead of Survey"]
}

test "taking out a task doesn't count as reordering the rest" {
  (rocks, cores) = (step("Rocks", 30, :optional, :skip), step("Cores", 35, :optional, :skip))
  was = Plan { bottom_minutes: 90, steps: [rocks, copy cores] }
  expect between(was, Plan { ..was, steps: [cores] }) == ["Taken out: Rocks"]
}
