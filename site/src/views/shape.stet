// A stop on the diagram. Each kind has its own outline, which still shows when colors wash out.
import icons { Icon }
import ../rules/chain { StopId }
import ../rules/stop { Kind }
import ../state/book
import ../state/calls
import ../state/linking
import ../state/panel
import ./kind_icon { KindIcon }

// The room for a name in the large type, in tenths of an em.
const line_width = 65

// Each leaves room for a name of two lines, as test/fitting.mjs checks.
table outline(kind: Kind) -> Str {
  :printer   => "M0 0H160V72H0Z"
  :van       => "M8 0H138q6 0 9 4l11 16q2 3 2 8V63q0 8-8 8H138a12 12 0 0 1-22 0H44a12 12 0 0 1-22 0H8q-8 0-8-8V8q0-8 8-8Z"
  :ferry     => "M0 5H58l3-10H83v10H160V38q-3 22-22 34H22Q3 60 0 38Z"
  :porch     => "M0 10L80-7L160 10V72H0Z"
  :volunteer => "M13 0H147L160 36L147 72H13L0 36Z"
  :round     => "M36 0H124a36 36 0 0 1 0 72H36a36 36 0 0 1 0-72Z"
}

pub view Shape(id: StopId) {
  stop = book.plan.stops.get(id) else return

  <button
    id="stop-{id}"
    class="plain shape role-{stop.kind.role.name}"
    class.offered={linking.is_good_answer(id)}
    class.ruled-out={linking.question is not none and not linking.is_good_answer(id)}
    class.open={panel.topic == :stop(id)}
    on.click={tap(id)}
  >
    <svg class="outline" viewBox="0 0 160 72" aria-hidden="true">
      <path d={outline(stop.kind)}/>
    </svg>
    <strong class.long={is_long(stop.name)}>"{stop.name} "</strong>
    <span class="person">
      <KindIcon kind={stop.kind}/>
      <span>
        if stop.person.is_empty() { {stop.kind.label} } else { {stop.person} }
      </span>
    </span>
    if calls.is_due(id) {
      <span class="flag"><Icon name={icons.phone}/>" Call"</span>
    }
  </button>
}

// Whether a name may need a second line in the large type, which a shape has no room for.
fn is_long(name: Str) -> Bool { name.chars.map(rough_width).sum() > line_width }

// In tenths of an em, erring on the wide side.
table rough_width(letter: Char) -> Int {
  'f' or 'i' or 'j' or 'l' or 'r' or 't' or ' ' => 4
  'm' or 'w' or 'M' or 'W' => 10
  'a'..='z' or '0'..='9'   => 6
  'A'..='Z'                => 8
  else                     => 10
}

expect not is_long("High Crofts") and not is_long("Volunteer 1")
expect is_long("Woodhamhouse") and is_long("MEADOWBANK")

fn tap(id: StopId) {
  if linking.question is not none { return linking.answer(id) }
  if panel.topic == :stop(id) { panel.close() } else { panel.open(:stop(id)) }
}
