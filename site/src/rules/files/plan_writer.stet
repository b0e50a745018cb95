// A plan as a CSV file, to hand on.
import csv
import ../clock
import ../plan { Plan }
import ../plan_impact { PlanImpact }
import ../trip { Euros }

pub fn write(plan: Plan, impact: PlanImpact) -> Text {
  var out = csv.Writer.for_programs(',', line_ending: :lf)
  out.write_row(["job", "crew", "stretches", "start", "end", "trips", "first_met", "tolls", "lost"])
  for i, job in plan.jobs {
    out.write_row([
      "{i + 1}",
      "{job.crew}",
      job.alphabetical().map(stretch => "{stretch.from.title} to {stretch.to.title}").join(" / "),
      clock.text(plan.period(i).start()),
      clock.text(plan.period(i).end()),
      "{impact.meetings[i]}",
      "{impact.first_met[i].trips}",
      "{Euros.units(impact.first_met[i].cents)}",
      "{Euros.units(impact.lost_by_job[i])}",
    ])
  }

  out.take_text()
}
