// The bar along the bottom, in reach of a thumb. It always says what a tap will do or has done.
import icons { Icon }
import ../state/book
import ../state/calls
import ../state/commands { perform }
import ../state/dialogs
import ../state/editing
import ../state/linking { Question }
import ../state/news { Made }
import ../state/panel
import ../state/screen
import ../wording { issues, name_of }

pub view Dock() {
  <footer class="dock" class.asking={linking.question is not none}>
    if book.is_unreadable {
      <p class="refusal" role="alert">
        "The saved map couldn't be read, so this is the sample island."
      </p>
    }
    if news.latest is some(latest) and latest.is_refusal {
      <p class="refusal" role="alert"><Icon name={icons.ban}/>{latest.text}</p>
    }
    <p class="prompt" role="status">{prompt()}</p>
    if news.switchable is some(made) { <OtherScope made={made}/> }
    <div class="buttons">
      if linking.question is some(question) {
        if question is :supplier_of(id) and book.map.supplier(id) is not none {
          <button on.click={linking.cut(id)}><Icon name={icons.scissors}/>"Nobody"</button>
        }
        if question is :cover_while_away(id, span) {
          <button on.click={editing.send_away(id, span, none)}>
            <Icon name={icons.scissors}/>"Nobody"
          </button>
        }
        if linking.possible_move is some(link) {
          <button class="primary" on.click={linking.move_instead(link)}>"Move it instead"</button>
        }
        <button on.click={perform(:cancel)}><Icon name={icons.x}/>"Cancel"</button>
      } else {
        <Tools/>
      }
    </div>
  </footer>
}

fn prompt() -> Text {
  if linking.question is some(question) { return put(question) }
  if news.latest is some(latest) and not latest.is_refusal { return latest.text }
  "Tap a count, then its new supplier, to relink. Tap a shape for more."
}

fn put(question: Question) -> Text {
  name = name_of(book.plan, question.subject())
  match question {
    :supplier_of(_) => "Who hands to {name}? Tap the new supplier."
    :receiver_of(_) => "Who does {name} hand to? Tap their shape."
    :cover_for(_) => "{name} is dropping out for good. Tap whoever takes on its handovers."
    :cover_while_away(_, span) =>
      "{name} is away for {issues(span)}. Tap whoever covers, or Nobody."
  }
}

view OtherScope(made: Made) {
  is_usual = made.scope == :every_issue

  <button
    class="other-scope"
    on.click={editing.switch_scope(made.move, if is_usual { :one_issue } else { :every_issue })}
  >
    if is_usual { "No. {made.move.issue} only" } else { "Every issue" }
  </button>
}

view Tools() {
  <button disabled={not book.can_undo} on.click={perform(:undo)}>
    <Icon name={icons.undo_2}/>"Undo"
  </button>
  <button class="icon" aria-label="Redo" disabled={not book.can_redo} on.click={perform(:redo)}>
    <Icon name={icons.redo_2}/>
  </button>
  <button class="primary" on.click={dialogs.open(:new_stop)}><Icon name={icons.plus}/>"Add"</button>
  if not screen.is_wide or panel.topic is some(:stop(_)) {
    <button class.due={not calls.due.is_empty()} on.click={panel.open(:calls)}>
      <Icon name={icons.phone}/>{calls.count.with_noun("call", "calls")}
    </button>
  }
}
