// Who's disturbed by a closure or by the plan: what they pay, what's lost, and their classes.
import ../rules/disturbed { Disturbed }
import ../rules/trip { Vehicle }
import ../words
import ./vehicles { VehicleIcon }

pub view WhoIsDisturbed(disturbed: Disturbed) {
  <h3 class="subhead">"Who's disturbed"</h3>
  <p class="money">
    <span>"They pay {words.euros(disturbed.total.cents)} in tolls"</span>
    <b>"Tolls lost {words.euros(disturbed.lost)}"</b>
  </p>
  <ul class="classes">
    for vehicle in Vehicle.all {
      <li>
        <VehicleIcon vehicle={vehicle}/>
        <b>{disturbed.by_vehicle[Int(vehicle)].trips.with_commas()}</b>
        <small>{vehicle.plural}</small>
      </li>
    }
  </ul>
}
