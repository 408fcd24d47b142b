// A stop on the diagram. Each kind has its own outline, which still shows when colors wash out.
import icons { Icon }
import ../rules/chain { StopId }
import ../rules/stop { Kind }
import ../state/book
import ../state/calls
import ../state/linking
import ../state/panel
import ./kind_icon { KindIcon }

table outline(kind: Kind) -> Str {
  :printer   => "M0 0H160V72H0Z"
  :van       => "M8 0H126q6 0 10 5l21 24q3 4 3 9V63q0 8-8 8H138a12 12 0 0 1-22 0H44a12 12 0 0 1-22 0H8q-8 0-8-8V8q0-8 8-8Z"
  :ferry     => "M0 5H58l3-10H83v10H160V38q-3 22-22 34H22Q3 60 0 38Z"
  :porch     => "M0 14L80-5L160 14V72H0Z"
  :volunteer => "M20 0H140L160 36L140 72H20L0 36Z"
  :round     => "M36 0H124a36 36 0 0 1 0 72H36a36 36 0 0 1 0-72Z"
}

pub view Shape(id: StopId) {
  stop = book.plan.stops.get(id) else return

  <button
    id="stop-{id}"
    class="plain shape role-{stop.kind.role.name}"
    class.offered={linking.is_good_answer(id)}
    class.ruled-out={linking.question is not none and not linking.is_good_answer(id)}
    class.open={panel.topic == :stop(id)}
    on.click={tap(id)}
  >
    <svg class="outline" viewBox="0 0 160 72" aria-hidden="true">
      <path d={outline(stop.kind)}/>
    </svg>
    <strong class.long={stop.name.char_count() > 12}>"{stop.name} "</strong>
    <span class="person">
      <KindIcon kind={stop.kind}/>
      <span>
        if stop.person.is_empty() { {stop.kind.label} } else { {stop.person} }
      </span>
    </span>
    if calls.is_due(id) {
      <span class="flag"><Icon name={icons.phone}/>" Call"</span>
    }
  </button>
}

fn tap(id: StopId) {
  if linking.question is not none { return linking.answer(id) }
  if panel.topic == :stop(id) { panel.close() } else { panel.open(:stop(id)) }
}
