// One stop's part in the day, and what can be done with it.
import icons { Icon }
import ../rules/away { Span }
import ../rules/chain { StopId }
import ../rules/counts { load_of }
import ../rules/duties { Duties, duties_of }
import ../rules/issue { Issue, cover_date, issue_after, issues_a_year }
import ../rules/load { Load }
import ../rules/stop { Role }
import ../state/book
import ../state/delivery
import ../state/dialogs
import ../state/editing
import ../state/linking
import ../wording { copies, name_of, spoken }
import ./kind_icon { KindIcon }
import ./supply { supply_of }

pub view StopDetails(id: StopId) {
  stop = book.map.stops.get(id) else return

  <section class="details">
    <header>
      <p class="kind"><KindIcon kind={stop.kind}/>{stop.kind.label}</p>
      <h2 id="panel-title" tabindex="-1">{stop.name}</h2>
      <a href={Href.tel(stop.phone)}>{stop.contact()}</a>
    </header>
    match supply_of(id) {
      :away => <p class="idle">
        "Away for No. {delivery.issue}, with nothing to collect or hand on."
      </p>
      :spare => <p class="idle">"Spare, with nothing to collect or hand on."</p>
      :source | :linked(_) | :stranded(_) => <Handovers id={id}/>
    }
    <Actions id={id} role={stop.kind.role}/>
  </section>
}

view Handovers(id: StopId) {
  duties = duties_of(book.map, id, delivery.issue)
  load = load_of(book.map, id, delivery.issue)

  if duties.is_stranded {
    <p class="cut-off">"Stranded: no path leads here from the printer."</p>
  }
  <div class="pickup">
    <h3>{pickup_title(duties, load)}</h3>
    <Pile load={load}/>
    <p>{spoken(load, delivery.bundle_size)}</p>
  </div>
  if not duties.drops.is_empty() { <Drops duties={duties} load={load}/> }
}

fn pickup_title(duties: Duties, load: Load) -> Text {
  if duties.pickup is some(pickup) {
    return "{copies(load.copies)} from {name_of(book.map, pickup.from.id)}"
  }

  if duties.is_stranded {
    "{copies(load.copies)} needed"
  } else {
    "{copies(load.copies)} to send out"
  }
}

// A picture of the load, to check the real pile against.
view Pile(load: Load) {
  packing = load.packing(delivery.bundle_size)

  <div class="pile" aria-hidden="true">
    for i in 0..packing.bundles key i { <span class="bundle">"{delivery.bundle_size}"</span> }
    <div class="singles">
      for i in 0..packing.loose { <span class="loose" class.fifth={i % 5 == 4}></span> }
    </div>
  </div>
}

view Drops(duties: Duties, load: Load) {
  to_open = load.bundles_to_open(duties.drops.map(drop => drop.load), delivery.bundle_size)

  <div class="drops">
    <h3>
      if to_open == 0 {
        "Hands on"
      } else {
        "Opens {to_open.with_noun("bundle", "bundles")}, and hands on"
      }
    </h3>
    <ul>
      for drop in duties.drops key drop.to.id {
        <li><b>"{name_of(book.map, drop.to.id)} "</b>{spoken(drop.load, delivery.bundle_size)}</li>
      }
    </ul>
  </div>
}

view Actions(id: StopId, role: Role) {
  is_here = not book.is_away(id)

  <div class="actions">
    if role == :round {
      <button class="primary" on.click={dialogs.open(:subscribers(id))}>
        <Icon name={icons.users}/>"See the subscribers"
      </button>
    }
    if role == :carrier and is_here {
      <Absence key={(id, delivery.issue)} id={id} first={delivery.issue}/>
    }
    if role != :source and is_here {
      <button on.click={linking.ask(:supplier_of(id))}>
        <Icon name={icons.arrow_right_to_line}/>"Choose a supplier"
      </button>
    }
    if role != :round and is_here {
      <button on.click={linking.ask(:receiver_of(id))}>
        <Icon name={icons.arrow_right_from_line}/>"Hand to someone"
      </button>
    }
    <button on.click={dialogs.open(:edit_stop(id))}>
      <Icon name={icons.pencil}/>"Edit details"
    </button>
    if role != :source { <ForGood id={id} role={role}/> }
  </div>
}

view ForGood(id: StopId, role: Role) {
  <div class="for-good" role="group" aria-labelledby="for-good">
    <p id="for-good">"For good, in every issue"</p>
    if role == :carrier {
      <button on.click={linking.ask(:cover_for(id))}>
        <Icon name={icons.life_buoy}/>"Dropped out? Find cover"
      </button>
    }
    <button class="remove" on.click={editing.remove(id)}>
      <Icon name={icons.user_minus}/>"Remove from the map"
    </button>
  </div>
}

view Absence(id: StopId, first: Issue) {
  var last = first

  <div class="absence">
    <label>
      "From No. {first} to"
      <select aria-label="Last issue away" value={edit @last}>
        for number in first..=issue_after(first, issues_a_year - 1) {
          <option value="{number}">"No. {number} · {cover_date(number)}"</option>
        }
      </select>
    </label>
    <button
      class="primary"
      on.click={linking.ask(:cover_while_away(id, Span { first, last: @last }))}
    >
      <Icon name={icons.calendar_off}/>"Away"
    </button>
  </div>
}
