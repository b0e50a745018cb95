// Where the kept trips' tolls go: each stretch's share, and their total.
import fields
import extra/data_table { column }
import ../rules/network { Stretch }
import ../state
import ../words

data Share { stretch: Stretch, title: Text, trips: Int, cents: Int, cents_per_km: Int }
Share is fields.Fields

fn share_of(stretch: Stretch) -> Share {
  part = state.kept_by_stretch[Int(stretch)]
  cents_per_km = (part.cents * 1000 + stretch.meters / 2) / stretch.meters
  Share { stretch, title: stretch.title(), trips: part.trips, cents: part.cents, cents_per_km }
}

pub view Shares() {
  live shares = Stretch.all.map(stretch => share_of(stretch)).filter(share => share.trips > 0)

  <header><h2>"Where their tolls go"</h2></header>
  if @shares.is_empty() {
    <p class="empty">"No trips are left, so there are no tolls to share."</p>
  } else {
    <Summary/>
    <ShareTable shares={@shares}/>
    <p class="total">
      <span>"The shares add up to"</span>
      <b>{words.euros(@shares.sum(share => share.cents))}</b>
    </p>
  }
}

view Summary() {
  picked = state.picks.stretches
  earned = picked.sum(stretch => state.kept_by_stretch[Int(stretch)].cents)

  <p class="summary">
    "Each toll is shared by distance among the stretches that its trip drove. "
    if not picked.is_empty() {
      if picked.size == 1 { "The picked stretch gets " } else { "The picked stretches get " }
      <b>{words.euros(earned)}</b>
      ", or {words.percent(earned, state.kept.cents)}."
    }
  </p>
}

view ShareTable(shares: List<Share>) {
  live columns = [
    column("title", "Stretch"), column("trips", "Trips"), column("cents_per_km", "Per km"),
    column("cents", "Share"),
  ]
  live table =
    data_table.table(shares, share => share.stretch.name, @columns, default_sort: "-cents")
  live most = shares.map(share => share.cents).max() else 0

  <data_table.Table table={@table} label="Each stretch's share" cards={false} class="shares">
    view cell(share, field) {
      match field {
        "title" => <span class.picked={state.picks.stretches.has(share.stretch)}>
          {share.title}
        </span>
        "trips" => "{share.trips.with_commas()}"
        "cents_per_km" => "{words.euros(share.cents_per_km)}"
        else => <span class="amount" style.--filled="{100.0 * words.fraction(share.cents, @most)}%">
          {words.euros(share.cents)}
        </span>
      }
    }
  </data_table.Table>
}
