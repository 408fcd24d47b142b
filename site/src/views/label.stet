// The count that's written on an arrow.
import ../rules/chain { StopId }
import ../rules/counts { is_idle, is_stranded, load_of }
import ../rules/duties { Handover }
import ../state/book
import ../state/delivery
import ../state/linking
import ../wording { name_of, slips }

pub view Label(handover: Handover) {
  id = handover.to.id
  packing = handover.load.packing(delivery.bundle_size)

  <button
    id="label-{id}"
    class="plain label"
    class.changed={not is_known_at_both_ends(handover)}
    aria-pressed={linking.question == :supplier_of(id)}
    aria-describedby={if book.is_unusual(id) { "unusual-{id}" } else { none }}
    on.click={linking.ask(:supplier_of(id))}
  >
    <span class="sr-only">
      if is_stranded(book.map, id) { "Stranded, " }
      "{name_of(book.map, handover.from.id)} to {name_of(book.map, id)}: "
    </span>
    <span>
      <b>"{packing.bundles}"</b> if packing.bundles == 1 { " bundle " } else { " bundles " }
    </span>
    <span>"+ " <b>"{packing.loose}"</b> " loose "</span>
    <small>{slips(handover.load.slips)}</small>
  </button>
  if book.is_unusual(id) { <span id="unusual-{id}" class="unusual">"Unusual "</span> }
}

fn is_known_at_both_ends(handover: Handover) -> Bool {
  supplier = book.log.expected_by(handover.from.id, delivery.issue)
  receiver = book.log.expected_by(handover.to.id, delivery.issue)
  supplier.duties.drops.has(handover) and receiver.duties.pickup == handover
}

// It stands in for the label of a stop that nobody supplies, and is tapped in the same way.
pub view LooseEnd(id: StopId) {
  is_spare = is_idle(book.map, id)

  <button
    id="label-{id}"
    class="plain label"
    class.loose-end={not is_spare}
    class.idle={is_spare}
    aria-pressed={linking.question == :supplier_of(id)}
    on.click={linking.ask(:supplier_of(id))}
  >
    <span class="sr-only">"{name_of(book.map, id)}: "</span>
    if is_spare {
      <b>"Spare "</b>
    } else {
      <b>"{load_of(book.map, id, delivery.issue).copies}"</b>
      <span>" stranded "</span>
    }
    <small>"Tap to link"</small>
  </button>
}

// It isn't a button, since someone who's away can't be linked.
pub view AwayMark(id: StopId) {
  <div id="label-{id}" class="label idle">
    <span class="sr-only">"{name_of(book.map, id)}: "</span>
    <b>"Away"</b>
  </div>
}
