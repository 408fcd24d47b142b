// What's printed in place of a map that's too long for one sheet.
import ../rules/chain { StopId }
import ../rules/counts { is_idle, is_stranded, load_of }
import ../rules/plan { printer }
import ../state/book
import ../state/calls
import ../state/delivery
import ../wording { name_of, slips }

pub view HandoverList(ids: [StopId]) {
  <ul>
    for id in ids { <Entry id={id}/> }
  </ul>
}

view Entry(id: StopId) {
  stop = book.map.stops.get(id) else return
  load = load_of(book.map, id, delivery.issue)
  packing = load.packing(delivery.bundle_size)

  <li class.source={id == printer}>
    <p>
      <b>"{stop.name} "</b>
      if stop.person.is_empty() { {stop.kind.label} } else { {stop.person} }
      if calls.is_due(id) { " " <strong>"Call"</strong> }
    </p>
    if book.map.supplier(id) is some(from) {
      <p>
        "from {name_of(book.map, from)} "
        if is_stranded(book.map, id) { <strong class="dry">"Stranded"</strong> }
        if book.is_unusual(id) { " " <strong class="unusual">"Unusual"</strong> }
      </p>
      <p>
        <b>"{packing.bundles.with_noun("bundle", "bundles")} + {packing.loose} loose "</b>
        {slips(load.slips)}
      </p>
    } else if is_idle(book.map, id) {
      <p>
        <b>
          if book.is_away(id) { "Away" } else { "Spare" }
        </b>
      </p>
    } else if id != printer {
      <p>"from nobody"</p>
      <p><strong class="dry">"{load.copies} stranded"</strong></p>
    }
  </li>
}
