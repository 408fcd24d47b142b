import widgets/dialog
import ../naming { is_taken, spare_name, tidy }
import ../rules/chain { StopId }
import ../rules/stop { Kind, Stop }
import ../state/book
import ../state/dialogs
import ../state/editing
import ../state/linking
import ./kind_icon { KindIcon }

// Edits the stop that has this id, or else adds one.
pub view StopForm(id: StopId?) {
  var original = first_draft(id)
  var draft = @original
  var is_same_person: Bool? = none

  live spare = spare_name(book.plan, @draft.kind)
  live name: Text = if tidy(@draft.name).is_empty() { @spare } else { tidy(@draft.name) }
  live is_name_taken = is_taken(book.plan, @name, apart_from: id)
  live is_person_changed = id is not none and tidy(@draft.person) != tidy(@original.person)

  fn submit() {
    stop = Stop { ..@draft, name: @name, person: tidy(@draft.person), phone: tidy(@draft.phone) }

    dialogs.close()
    edited = id else return linking.add_and_ask(stop)
    editing.amend_stop(edited, @original, stop, not @is_person_changed or @is_same_person == true)
  }

  <dialog.AlertDialog aria-labelledby="form-title" on.close={dialogs.close()}>
    <form on.submit={submit()}>
      <h2 id="form-title">
        if id is none { "Add a carrier or a round" } else { "Edit details" }
      </h2>
      if id is none or @draft.kind.role == :carrier {
        <KindPicker chosen={edit @draft.kind} offers_round={id is none}/>
      }
      <label>
        "Name on the map"
        <input value={edit @draft.name} maxlength="24" placeholder={@spare} autocomplete="off"/>
      </label>
      if @is_name_taken {
        <p class="problem" role="alert">"That name is already on the map."</p>
      }
      <label>
        "Who to ring" <input value={edit @draft.person} maxlength="24" autocomplete="off"/>
      </label>
      if @is_person_changed { <SamePersonQuestion answer={edit @is_same_person}/> }
      <label>
        "Phone" <input type="tel" value={edit @draft.phone} maxlength="24" autocomplete="off"/>
      </label>
      <footer>
        <button type="button" on.click={dialogs.close()}>"Cancel"</button>
        <button
          class="primary"
          disabled={@is_name_taken or (@is_person_changed and @is_same_person is none)}
        >
          if id is none { "Add to the map" } else { "Save" }
        </button>
      </footer>
    </form>
  </dialog.AlertDialog>
}

fn first_draft(id: StopId?) -> Stop {
  if id is some(edited) { book.plan.stops[edited] } else { Stop { kind: :volunteer, name: "" } }
}

// Neither answer is chosen for her, since a wrong guess either way misleads someone.
view SamePersonQuestion(edit answer: Bool?) {
  <div class="question" role="group" aria-labelledby="same-person">
    <p id="same-person">"Is this the same person as before?"</p>
    <button type="button" aria-pressed={@answer == true} on.click={@answer = true}>
      "Same person"
    </button>
    <button type="button" aria-pressed={@answer == false} on.click={@answer = false}>
      "New person"
    </button>
  </div>
}

view KindPicker(edit chosen: Kind, offers_round: Bool) {
  <div class="kinds" role="group" aria-label="Kind">
    for kind in Kind.all.filter(it => it.role == :carrier or (offers_round and it == :round)) {
      <button type="button" aria-pressed={kind == @chosen} on.click={@chosen = kind}>
        <KindIcon kind={kind}/>{kind.label}
      </button>
    }
  </div>
}
