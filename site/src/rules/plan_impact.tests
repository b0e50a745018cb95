import ./closure { Slot }
import ./job { Crew, Job }
import ./network { Stretch }
import ./samples { five_trips }

fn pinned(stretches: List<Stretch>, crew: Crew, pin: Slot) -> Job {
  Job { stretches, crew, hours: 1, shift: :any_time, pin }
}

test "a trip that meets two jobs counts for the first on its route, and not the first in the plan" {
  // The truck reaches cd at 08:11 and de at 08:25. The coach just misses the last job.
  plan = Plan([pinned([:de, :dc], 1, 32), pinned([:cd], 2, 31), pinned([:cd], 2, 1)])
  impact = PlanImpact(five_trips(), plan)
  expect impact.disturbed.total == Tally { trips: 3, cents: 669 + 142 + 142 }
  expect impact.meetings == [2, 2, 0]
  expect impact.first_met
    == [Tally { trips: 1, cents: 142 }, Tally { trips: 2, cents: 669 + 142 }, Tally {}]
  expect impact.disturbed.by_vehicle.map(part => part.trips) == [2, 0, 1, 0, 0]
  expect [Stretch.ab, :cd, :dc, :ef].map(it => impact.disturbed.by_stretch[Int(it)].trips)
    == [1, 2, 1, 0]

  // The truck leaves at cd, so its share of de is the second job's loss too.
  expect impact.lost_by_job == [142, (142 + 116) + 142, 0] and impact.disturbed.lost == 542
}

test "an empty plan disturbs nobody" {
  impact = PlanImpact(five_trips(), Plan.empty())
  expect impact.disturbed.total == Tally {} and impact.first_met == []
  expect impact.disturbed.lost == 0 and impact.lost_by_job == []
}
