import icons { Icon }
import ../state/calls { Call }
import ../state/delivery
import ./kind_icon { KindIcon }

pub view CallList() {
  <section class="calls" tabindex="-1">
    <h2 id="panel-title" tabindex="-1">
      if calls.due.is_empty() {
        "No calls to make"
      } else {
        "{calls.due.size.with_noun("call", "calls")} to make"
      }
    </h2>
    if calls.last_ticked is some(ticked) {
      <p class="ticked">
        <span role="status">"{ticked.name} is ticked off."</span>
        <button on.click={calls.put_back()}>"Put back"</button>
      </p>
    }
    if calls.due.is_empty() {
      <img src="/orrasay.svg" alt="" width="300" height="190"/>
      <p>
        "Nobody's handover has changed since they were last told. When one does, you'll see here who to ring and what to say."
      </p>
    }
    for call in calls.due { <CallCard call={call}/> }
  </section>
}

view CallCard(call: Call) {
  stop = call.stop

  <article id="call-{call.id}" class="call">
    <header>
      <h3><KindIcon kind={stop.kind}/>{stop.name}</h3>
      <p>{stop.contact()}</p>
    </header>
    <ul>
      for i, line in call.lines key i {
        <li>
          {line.instruction}
          if line.amount is some(amount) { <b>" {amount}"</b> }
          if line.earlier is some(earlier) { <small>" was {earlier}"</small> }
        </li>
      }
    </ul>
    <footer>
      if Href.tel(stop.phone) is some(number) {
        <a class="button" href={number} aria-label="Ring {stop.name}">"Ring"</a>
        <a class="button" href={Href.sms(stop.phone, message(call))} aria-label="Text {stop.name}">
          "Text"
        </a>
      }
      <button class="primary" aria-label="Told {stop.name}" on.click={calls.tick_off(call)}>
        <Icon name={icons.check}/>"Told"
      </button>
    </footer>
  </article>
}

fn message(call: Call) -> Text {
  sentences = call.lines.map(line => line.sentence())
  "The Tern, no. {delivery.issue}. {sentences.join(" ")}"
}
