// One trip, stretch by stretch: when it reached each, and what it paid for it.
import widgets/dialog
import ../rules/clock
import ../rules/trip { Trip }
import ../state
import ../words

pub view Receipt(trip: Trip, on.close) {
  ticket = trip.ticket

  <dialog.Dialog class="receipt" aria-label="Receipt" on.close={on.close()}>
    <h2>"{ticket.entry.title} to {ticket.exit.title}"</h2>
    <p class="about">
      "{ticket.vehicle.title} no. {ticket.number} entered at {clock.text(ticket.entered)}, "
      "left at {clock.text(ticket.entered + ticket.seconds)} and paid {words.euros(ticket.toll)}."
    </p>
    <ol>
      for leg in trip.legs key leg.stretch {
        <li class.picked={state.picks.stretches.has(leg.stretch)}>
          <time>{clock.text(leg.reached)}</time>
          <span class="stop">{leg.stretch.title()}</span>
          <small>{words.kilometers(leg.stretch.meters)}</small>
          <b>{words.euros(leg.share)}</b>
        </li>
      }
    </ol>
    <p class="sum">
      <span>"In all"</span>
      <small>{words.kilometers(trip.meters())}</small>
      <b>{words.euros(trip.legs.sum(leg => leg.share))}</b>
    </p>
    <footer><button on.click={on.close()}>"Close"</button></footer>
  </dialog.Dialog>
}
