import icons { Icon }
import ../state/calls { Call, Message }
import ./kind_icon { KindIcon }

pub view CallList() {
  <section class="calls" tabindex="-1">
    <h2 id="panel-title" tabindex="-1">
      if calls.due.is_empty() {
        "No calls to make"
      } else {
        "{calls.count.with_noun("call", "calls")} to make"
      }
    </h2>
    if calls.last_ticked is some(ticked) {
      <p class="ticked">
        <span role="status">"{ticked.name} is ticked off."</span>
        <button on.click={calls.put_back()}>"Put back"</button>
      </p>
    }
    if calls.due.is_empty() {
      <img src="/orrasay.svg" alt="" width="300" height="190"/>
      <p>
        "Nobody's handover has changed since they were last told. When one does, you'll see here who to ring and what to say."
      </p>
    }
    for call in calls.due { <CallCard call={call}/> }
  </section>
}

view CallCard(call: Call) {
  stop = call.message.to

  <article id="call-{call.id}" class="call">
    <header>
      <h3><KindIcon kind={stop.kind}/>{stop.name}</h3>
      <p>{stop.contact()}</p>
    </header>
    <Script message={call.message} name={stop.name}>
      if call.farewell is none { <ToldButton call={call}/> }
    </Script>
    if call.farewell is some(farewell) {
      <header><p>{farewell.to.contact()}</p></header>
      name = if farewell.to.person.is_empty() { farewell.to.phone } else { farewell.to.person }
      <Script message={farewell} name={name}><ToldButton call={call}/></Script>
    }
  </article>
}

// What to say to one person, and the ways to reach them.
view Script(message: Message, name: Str, children: view()) {
  phone = message.to.phone

  <ul>
    for i, line in message.lines key i {
      <li>
        {line.instruction}
        if line.amount is some(amount) { <b>" {amount}"</b> }
        if line.earlier is some(earlier) { <small>" was {earlier}"</small> }
      </li>
    }
  </ul>
  <footer>
    if Href.tel(phone) is some(number) {
      <a class="button" href={number} aria-label="Ring {name}">"Ring"</a>
      <a class="button" href={Href.sms(phone, text_of(message))} aria-label="Text {name}">"Text"</a>
    }
    children()
  </footer>
}

view ToldButton(call: Call) {
  <button class="primary" aria-label="Told {call.message.to.name}" on.click={calls.tick_off(call)}>
    <Icon name={icons.check}/>
    if call.farewell is none { "Told" } else { "Told both" }
  </button>
}

fn text_of(message: Message) -> Text {
  sentences = message.lines.map(line => line.sentence())
  "{message.heading} {sentences.join(" ")}"
}
