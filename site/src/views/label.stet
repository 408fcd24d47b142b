// What's written before a stop: the count on its arrow, or why it has no arrow.
import ../rules/chain { StopId }
import ../rules/counts { is_stranded }
import ../rules/duties { Handover }
import ../state/book
import ../state/delivery
import ../state/linking
import ../wording { name_of, slips }
import ./supply { supply_of }

pub view Label(id: StopId) {
  match supply_of(id) {
    :source => {}
    :linked(handover) => <Count handover={handover}/>
    :stranded(copies) => <LooseEnd id={id} stranded={copies}/>
    :spare => <LooseEnd id={id} stranded={none}/>
    :away => <AwayMark id={id}/>
  }
}

view Count(handover: Handover) {
  id = handover.to.id
  packing = handover.load.packing(delivery.bundle_size)

  <button
    id="label-{id}"
    class="plain label"
    class.changed={not is_known_at_both_ends(handover)}
    aria-pressed={linking.question == :supplier_of(id)}
    aria-describedby={if book.is_unusual(id) { "unusual-{id}" } else { none }}
    on.click={linking.ask(:supplier_of(id))}
  >
    <span class="sr-only">
      if is_stranded(book.map, id) { "Stranded, " }
      "{name_of(book.map, handover.from.id)} to {name_of(book.map, id)}: "
    </span>
    <span>
      <b>"{packing.bundles}"</b> if packing.bundles == 1 { " bundle " } else { " bundles " }
    </span>
    <span>"+ " <b>"{packing.loose}"</b> " loose "</span>
    <small>{slips(handover.load.slips)}</small>
  </button>
  if book.is_unusual(id) { <span id="unusual-{id}" class="unusual">"Unusual "</span> }
}

fn is_known_at_both_ends(handover: Handover) -> Bool {
  supplier = book.log.expected_by(handover.from.id, delivery.issue)
  receiver = book.log.expected_by(handover.to.id, delivery.issue)
  supplier.duties.drops.has(handover) and receiver.duties.pickup == handover
}

// It stands in for the count of a stop that nobody supplies, and is tapped in the same way.
// `stranded` is how many copies it needs, and is none for a spare carrier.
view LooseEnd(id: StopId, stranded: Size?) {
  <button
    id="label-{id}"
    class="plain label"
    class.loose-end={stranded is not none}
    class.idle={stranded is none}
    aria-pressed={linking.question == :supplier_of(id)}
    on.click={linking.ask(:supplier_of(id))}
  >
    <span class="sr-only">"{name_of(book.map, id)}: "</span>
    if stranded is some(copies) {
      <b>"{copies}"</b>
      <span>" stranded "</span>
    } else {
      <b>"Spare "</b>
    }
    <small>"Tap to link"</small>
  </button>
}

// It isn't a button, since someone who's away can't be linked.
view AwayMark(id: StopId) {
  <div id="label-{id}" class="label idle">
    <span class="sr-only">"{name_of(book.map, id)}: "</span>
    <b>"Away"</b>
  </div>
}
