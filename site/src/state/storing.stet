// Keeps the book in the browser. It also deals with any book that an earlier version left there, so
// that no other file has to allow for one.
import storage
import ../island
import ../rules/issue { Issue }
import ../saved_book { Book }
import ./delivery

pub helper kept_book(on.outside_change) {
  // Only `:unsent` outlasts a killed browser. Until there's a book there, the page uses any that an
  // earlier version left in `:local`.
  var is_inheriting = Storage.get(:unsent, "book") is none
  live inherited = storage.slot("book", Book(island.orrasay()))
  live fallback = if @is_inheriting { @inherited.value } else { Book(island.orrasay()) }
  live slot = storage.slot("book", @fallback, area: :unsent, on.outside_change: on.outside_change())

  pub live value = @slot.value
  pub live is_unreadable = @slot.is_unreadable or (@slot.found is none and @inherited.is_unreadable)

  // An older save's calls count for the issue that was chosen then. That's saved when the book or
  // the issue first changes, since a save as the page opens could replace one that a crash had
  // taken.
  pub live log = @slot.value.dated_log(delivery.issue)

  pub fn change<R: Owned>(make_change: pure fn(edit Book) -> R) -> R {
    issue = delivery.issue
    @slot.change(it => {
      it.date_calls(issue)
      make_change(edit it)
    })
  }

  pub fn choose_issue(chosen: Issue) {
    if @slot.value.undated is not none {
      change(_ => {})
    }

    delivery.set_issue(chosen)
  }

  pub fn read_again() { @slot.read_again() }
}
