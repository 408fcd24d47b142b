// What's printed in place of a map that's too long for one sheet.
import ../rules/chain { StopId }
import ../rules/counts { is_stranded }
import ../rules/duties { Handover }
import ../rules/plan { printer }
import ../state/book
import ../state/calls
import ../state/delivery
import ../wording { name_of, slips }
import ./supply { supply_of }

pub view HandoverList(ids: [StopId]) {
  <ul>
    for id in ids { <Entry id={id}/> }
  </ul>
}

view Entry(id: StopId) {
  stop = book.map.stops.get(id) else return

  <li class.source={id == printer}>
    <p>
      <b>"{stop.name} "</b>
      if stop.person.is_empty() { {stop.kind.label} } else { {stop.person} }
      if calls.is_due(id) { " " <strong>"Call"</strong> }
    </p>
    match supply_of(id) {
      :source => {}
      :linked(handover) => <Pickup handover={handover}/>
      :stranded(copies) => {
        <p>"from nobody"</p>
        <p><strong class="dry">"{copies} stranded"</strong></p>
      }
      :spare => <p><b>"Spare"</b></p>
      :away => <p><b>"Away"</b></p>
    }
  </li>
}

view Pickup(handover: Handover) {
  packing = handover.load.packing(delivery.bundle_size)

  <p>
    "from {name_of(book.map, handover.from.id)} "
    if is_stranded(book.map, handover.to.id) { <strong class="dry">"Stranded"</strong> }
    if book.is_unusual(handover.to.id) { " " <strong class="unusual">"Unusual"</strong> }
  </p>
  <p>
    <b>"{packing.bundles.with_noun("bundle", "bundles")} + {packing.loose} loose "</b>
    {slips(handover.load.slips)}
  </p>
}
