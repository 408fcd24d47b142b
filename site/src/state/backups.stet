// Saving the whole book to a file, and replacing it with a file's or with the sample island.
import browser
import widgets/dialog
import ../backup { Backup, read_backup }
import ../island
import ../saved_book { Book }
import ./book
import ./delivery
import ./news

pub fn save_file() {
  _ = book.catch_up()
  (issue, bundle_size) = (delivery.issue, delivery.bundle_size)
  backup = Backup { plan: book.plan, log: book.log, next_id: book.next_id, issue, bundle_size }
  Files.download(File([backup.file_text()], "orrasay-tern-{issue}.json"))
}

pub action open_file(file: File) {
  queue if running

  text = await Files.read_text(file)
  opened = (if text is some(it) { read_backup(it) } else { none }) else return news.refuse(
    "That file is damaged or breaks one of the map's rules, so nothing has changed."
  )

  detail = "Your map, subscriptions and calls are replaced by the file's. This can't be undone."
  if await dialog.confirm("Open this file?", detail: detail, accept: "Open", is_destructive: true) {
    book.replace(Book { plan: opened.plan, log: opened.log, next_id: opened.next_id })
    if opened.issue is some(issue) { book.choose_issue(issue) }
    if opened.bundle_size is some(size) { delivery.choose_bundle_size(size) }
    news.report("The map, subscriptions and calls are now the file's.")
  }
}

pub action start_over() {
  skip if running

  detail = "Your carriers, subscribers and calls are replaced. This can't be undone."
  title = "Start over with the sample island?"
  if await dialog.confirm(title, detail: detail, accept: "Start over", is_destructive: true) {
    book.replace(Book(island.orrasay()))
    book.choose_issue(island.current_issue)
  }
}
