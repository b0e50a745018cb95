import ./samples { five_trips }

test "the gaps between any arrivals are the starts that catch none of them" (
  quarters: List<u8>,
  hours: Hours,
) {
  // Each is on a quarter hour, or a second to either side.
  arrivals = quarters.map(quarter => Int(quarter) * 900 + Int(quarter) % 3 - 1)
  steps = gaps(arrivals, hours)
  for slot in 0..slot_count {
    is_caught = arrivals.any(time => Period { slot, hours }.holds(time))
    expect steps.filter(step => step.slot <= slot).sum(step => step.by) == Int(not is_caught)
  }
}

test "a trip is spared unless it meets a job, whether that's pinned or free" {
  spared = Spared(five_trips(), [
    Job { stretches: [:cd], crew: 1, hours: 1, shift: :any_time },
    Job { stretches: [:dc], crew: 2, hours: 1, shift: :any_time, pin: 32 },
    Job { stretches: [:de], crew: 3, hours: 1, shift: :any_time },
  ])

  // The pin catches one car. The truck meets both of the free jobs at 07:45, and counts once.
  expect spared.by([8, 32, 8]) == 4
  expect spared.by([31, 32, 31]) == 2
  expect spared.by([31, 32, 94]) == 1
}
