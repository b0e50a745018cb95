// The chart of trips by vehicle class. Each row is a button that keeps that class's trips.
import icons { Icon }
import ../rules/tally { Tally }
import ../rules/trip { Vehicle }
import ../state
import ../words

pub view VehicleChart() {
  live tallies = tally.by_vehicle(state.trips, state.picks)
  live whole = Tally { trips: @tallies.sum(it => it.trips), cents: @tallies.sum(it => it.cents) }

  <section class="box vehicles" aria-label="Trips by vehicle class">
    <header><h2>"What they drive"</h2></header>
    for vehicle in Vehicle.all {
      <VehicleRow vehicle={vehicle} part={@tallies[Int(vehicle)]} whole={@whole}/>
    }
  </section>
}

view VehicleRow(vehicle: Vehicle, part: Tally, whole: Tally) {
  is_picked = state.picks.vehicles.has(vehicle)

  <button
    id="class-{vehicle.name}"
    class="plain vehicle"
    class.left-out={not is_picked and not state.picks.vehicles.is_empty()}
    style.--count-width="{whole.trips.with_commas().size}ch"
    aria-pressed={is_picked}
    data-tip="{words.percent(part.trips, whole.trips)} of the trips, and {words.percent(part.cents, whole.cents)} of the tolls"
    on.click={state.toggle_vehicle(vehicle)}
  >
    <VehicleIcon vehicle={vehicle}/>
    <span>{vehicle.plural}</span>
    <span class="track">
      <span class="bar" style.width="{100.0 * words.fraction(part.trips, whole.trips)}%"></span>
    </span>
    <span class="count">{part.trips.with_commas()}</span>
  </button>
}

pub view VehicleIcon(vehicle: Vehicle) {
  match vehicle {
    :car => <Icon name={icons.car}/>
    :van => <Icon name={icons.van}/>
    :truck => <Icon name={icons.truck}/>
    :coach => <Icon name={icons.bus}/>
    :motorcycle => <Icon name={icons.motorbike}/>
  }
}
