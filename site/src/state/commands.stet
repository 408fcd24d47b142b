// What the dock's buttons and the keyboard can both do.
import widgets/shortcuts { Command }
import ./book
import ./linking
import ./news
import ./panel

pub type Action = undo | redo | cancel

pub const commands: List<Command<Action>> = [
  Command { id: Action.undo, label: "Undo", keys: "mod+z" },
  Command { id: Action.redo, label: "Redo", keys: "mod+shift+z" },
  Command { id: Action.cancel, label: "Cancel", keys: "escape" },
]

pub fn perform(chosen: Action) {
  match chosen {
    :undo => if book.step_back() { news.report("The last change is undone.") }
    :redo => if book.step_forward() { news.report("The change is made again.") }
    :cancel => {
      linking.cancel()
      panel.close()
    }
  }
}
