// Makes up a weekday's tickets. The same seed always gives the same day.
import random { Rng }
import ./clock
import ./network { Junction, route }
import ./trip { Cents, Ticket, Vehicle }

// Some trips with a common purpose, which enter around the hour `peak`, give or take `spread`
// hours.
data Wave {
  trips: Int,
  from: List<Junction> = Junction.all,
  to: List<Junction> = Junction.all,
  peak: F64,
  spread: F64,
  mix: Mix,
}

// How common each class is, in the order of `Vehicle.all`.
table Mix   | weights: List<F64> {
  general   | [66.0, 17.0, 11.0, 2.0, 4.0]
  commuters | [84.0, 10.0, 0.0, 1.0, 5.0]
  freight   | [4.0, 22.0, 74.0, 0.0, 0.0]
  travelers | [78.0, 8.0, 0.0, 13.0, 1.0]
}

const workplaces: List<Junction> = [:dunmere, :eastgate]
const port: List<Junction> = [:anchor_bay]
const airport: List<Junction> = [:jetfield]
const arena: List<Junction> = [:larkspur]
const depots: List<Junction> = [:millrace]
const border: List<Junction> = [:greypass]

// The night has a ferry, a concert, deliveries and early flights, so that its quietest hours
// differ from one stretch to the next.
const waves: List<Wave> = [
  Wave { trips: 7600, peak: 13.5, spread: 4.3, mix: :general },
  Wave { trips: 700, peak: 23.5, spread: 3.5, mix: :general },
  Wave { trips: 3000, to: workplaces, peak: 7.6, spread: 0.9, mix: :commuters },
  Wave { trips: 3000, from: workplaces, peak: 17.3, spread: 1.1, mix: :commuters },
  Wave { trips: 450, from: port, to: depots + border, peak: 1.5, spread: 0.3, mix: :freight },
  Wave { trips: 450, from: port, peak: 13.2, spread: 0.3, mix: :general },
  Wave { trips: 550, from: depots + border, to: port, peak: 20.5, spread: 1.0, mix: :freight },
  Wave { trips: 550, to: airport, peak: 4.2, spread: 0.6, mix: :travelers },
  Wave { trips: 550, from: airport, peak: 23.3, spread: 0.8, mix: :travelers },
  Wave { trips: 650, to: arena, peak: 18.6, spread: 0.5, mix: :travelers },
  Wave { trips: 650, from: arena, peak: 22.9, spread: 0.3, mix: :travelers },
  Wave { trips: 550, from: depots, peak: 4.6, spread: 0.8, mix: :freight },
  Wave {
    trips: 650,
    from: border,
    to: depots + workplaces,
    peak: 10.5,
    spread: 3.5,
    mix: :freight,
  },
  Wave {
    trips: 650,
    from: depots + workplaces,
    to: border,
    peak: 15.0,
    spread: 3.5,
    mix: :freight,
  },
]

table importance(junction: Junction) -> F64 {
  :dunmere                              => 8.0
  :anchor_bay or :eastgate or :greypass => 4.5
  :jetfield or :inkwell or :millrace    => 3.5
  else                                  => 2.0
}

table usual_speed(vehicle: Vehicle) -> F64 {
  :car or :motorcycle => 112.0
  :van                => 102.0
  :coach              => 92.0
  :truck              => 80.0
}

table cents_per_km(vehicle: Vehicle) -> Int {
  :motorcycle => 5
  :car        => 9
  :van        => 13
  :coach      => 21
  :truck      => 27
}

const entry_fee = 60

data Journey { entry: Junction, exit: Junction, meters: Int }

// The tickets are numbered in the order that they entered.
pub fn tickets(seed: Int) -> List<Ticket> {
  var rng = random.new(seed), made = List<Ticket>()
  for wave in waves {
    journeys = journeys_of(wave)
    weights = journeys.map(popularity)
    for _ in 0..wave.trips {
      made.push(make_ticket(edit rng, wave, journeys[pick(edit rng, weights)]))
    }
  }

  made.sort_by(ticket => ticket.entered)
  for i, edit ticket in made { ticket.number = i + 1 }
  made
}

fn journeys_of(wave: Wave) -> List<Journey> {
  wave.from.flat_map(entry => {
    wave.to.filter(exit => exit != entry).map(exit => {
      Journey { entry, exit, meters: route(entry, exit).sum(stretch => Int(stretch.meters)) }
    })
  })
}

// More people travel between larger places, and between nearer ones.
fn popularity(journey: Journey) -> F64 {
  importance(journey.entry) * importance(journey.exit) / F64(journey.meters + 25_000)
}

fn make_ticket(edit rng: Rng, wave: Wave, journey: Journey) -> Ticket {
  vehicle = Vehicle.all[pick(edit rng, wave.mix.weights)]
  entered = clock.time_of_day(seconds_in(wave.peak + wave.spread * rng.normal()))
  rush = if clock.hour_of(entered) is 7 | 8 | 16 | 17 { 0.8 } else { 1.0 }
  speed = usual_speed(vehicle) * rush * (0.9 + 0.2 * rng.float())

  Ticket {
    number: 0,
    vehicle,
    entry: journey.entry,
    exit: journey.exit,
    entered,
    seconds: seconds_in(F64(journey.meters) / 1000.0 / speed),
    toll: toll(vehicle, journey.meters),
  }
}

// The booths charge an entry fee and a rate by distance, rounded up to five cents.
fn toll(vehicle: Vehicle, meters: Int) -> Cents {
  (entry_fee + cents_per_km(vehicle) * meters / 1000).ceil_div(5) * 5
}

fn pick(edit rng: Rng, weights: [F64]) -> Int {
  rng.weighted(weights) else panic("some choice has a weight")
}

fn seconds_in(hours: F64) -> Int {
  (hours * F64(clock.hour)).round().to_int() else panic("a time is a finite number")
}
