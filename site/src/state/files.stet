// Saving the book to a file, and opening one.
import browser
import widgets/dialog
import ../backup { read_backup }
import ./book
import ./delivery
import ./news

pub fn save_file() {
  Files.download(File([book.back_up().file_text()], "orrasay-tern-{delivery.issue}.json"))
}

pub action open_file(file: File) {
  queue if running

  text = await Files.read_text(file)
  opened = (if text is some(it) { read_backup(it) } else { none }) else return news.refuse(
    "That file is damaged or breaks one of the map's rules, so nothing has changed."
  )

  detail = "Your map, subscriptions and calls are replaced by the file's. This can't be undone."
  if await dialog.confirm("Open this file?", detail: detail, accept: "Open", is_destructive: true) {
    book.restore(opened)
    news.report("The map, subscriptions and calls are now the file's.")
  }
}
