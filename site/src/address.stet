// Keeps the question and the plan in the page's address, so that a reload or a link shows the same.
import browser
import icons { Icon }
import router
import widgets/toasts
import ./closure_state { Works }
import ./plan_state
import ./rules/clock { Hour }
import ./rules/closure { Hours, Shift, Slot, slot_length }
import ./rules/filter { Filter, Journey }
import ./rules/job { Crew, Job }
import ./rules/network { Junction, Stretch }
import ./rules/trip { Vehicle }
import ./state { Topic }
import ./words

live query =
  written(state.topic, state.picks, closure_state.works, closure_state.tried, plan_state.jobs)

// Only what differs from a fresh page is written.
fn written(topic: Topic, picks: Filter, works: Works, tried: Slot?, jobs: [Job]) -> Text {
  usual = Works {}
  parts: List<(Text, Text)> = [
    ("stretches", picks.stretches.map(stretch => stretch.name).join(".")),
    ("journey", picks.journey.map(journey => "{journey.entry.name}.{journey.exit.name}") else ""),
    ("classes", picks.vehicles.map(vehicle => vehicle.name).join(".")),
    ("hours", picks.hours.map(hour => "{hour}").join(".")),
    ("show", if topic == :journeys { "" } else { topic.name }),
    ("length", if works.hours == usual.hours { "" } else { "{works.hours}" }),
    ("shift", if works.shift == usual.shift { "" } else { works.shift.name }),
    ("sides", if works.closes_both_sides { "both" } else { "" }),
    ("start", tried.map(slot => clock.text(slot * slot_length)) else ""),
    ("jobs", jobs.map(written_job).join(",")),
  ]

  parts.filter(part => part.1 != "").map(part => "{part.0}={part.1}").join("&")
}

// Its stretches, crew, hours, shift and any pin, as in "cd.dc-1-4-night-23:45".
fn written_job(job: Job) -> Text {
  stretches = job.stretches.map(stretch => stretch.name).join(".")
  pin = job.pin.map(slot => "-{clock.text(slot * slot_length)}") else ""
  "{stretches}-{job.crew}-{job.hours}-{job.shift.name}{pin}"
}

// A job with a part left out would be another job, so it's read whole or not at all.
fn read_job(text: Str) -> Job? {
  parts = text.split('-').list()
  [names, crew, hours, shift, ..] = parts else return none
  if parts.size > 5 { return none }

  var stretches = Set<Stretch>()
  for name in names.split('.') { stretches.add(try Stretch.from_name(name)) }
  if stretches.is_empty() { return none }

  Job {
    stretches: stretches.keys(),
    crew: try Crew.of(try crew.to_int()),
    hours: try Hours.of(try hours.to_int()),
    shift: try Shift.from_name(shift),
    pin: if parts.get(4) is some(start) { some(try read_start(start)) } else { none },
  }
}

fn restore_jobs(texts: [Str]) {
  var problems = List<Text>()
  for i, text in texts {
    if read_job(text) is some(job) {
      plan_state.add(job) catch e { problems.push("Its job {i + 1} was refused. {e.reason}") }
    } else {
      problems.push("Its job {i + 1} can't be read.")
    }
  }

  // Later reasons would name jobs by their new numbers, and not by the link's.
  first = problems.first() else return
  toasts.show(
    "Left out {words.job_count(problems.size)} of the link's {texts.size}. {first}",
    kind: :warning,
    duration: 0s,
  )
}

// Anyone can edit an address, so whatever can't be read is left out, and so are repeats.
fn restore() {
  state.show(Topic.from_name(one("show")) else :journeys)
  state.set_picks(Filter {
    stretches: Set.of(several("stretches").filter_map(name => Stretch.from_name(name))).keys(),
    journey: journey_between(several("journey").filter_map(name => Junction.from_name(name))),
    vehicles: Set.of(several("classes").filter_map(name => Vehicle.from_name(name))).keys(),
    hours: Set.of(several("hours").filter_map(hour => Hour.of(try hour.to_int()))).keys(),
  })

  usual = Works {}
  closure_state.set_works(Works {
    hours: Hours.of(one("length").to_int() else 0) else usual.hours,
    shift: Shift.from_name(one("shift")) else usual.shift,
    closes_both_sides: one("sides") == "both",
  })

  if one("jobs") != "" { restore_jobs(one("jobs").split(',').list()) }

  // This comes last, since a start is tried for the question that's being asked.
  closure_state.try_start(read_start(one("start")))
}

fn one(name: Str) -> Text { router.query(name) else "" }

fn several(name: Str) -> List<Text> { one(name).split('.').list().map(part => Text(part)) }

fn journey_between(ends: [Junction]) -> Journey? {
  [entry, exit] = ends else return none
  if entry == exit { none } else { Journey { entry, exit } }
}

fn read_start(text: Str) -> Slot? {
  time = try clock.read(text)
  if time % slot_length == 0 { time / slot_length } else { none }
}

var is_restored = false

task follow_question {
  restart on @query

  if not @is_restored {
    @is_restored = true
    restore()
  }

  router.replace(safe_href("?{@query}") else panic("a query is a safe address"))
}

action copy_link() {
  skip if running

  // The address can lag behind a drag, so the link's question doesn't come from there.
  page = "{window.location.origin}{window.location.pathname}"
  if await Clipboard.write(if @query == "" { page } else { "{page}?{@query}" }) {
    toasts.show("The link is copied.", kind: :success)
  } else {
    toasts.show("This browser wouldn't copy it. The address bar has the same link.", kind: :warning)
  }
}

pub view CopyLinkButton() {
  <button class="ghost" on.click={copy_link()}><Icon name={icons.link}/>"Copy link"</button>
}
