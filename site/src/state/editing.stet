// Changes to the stops themselves.
import ../rules/chain { StopId }
import ../rules/counts { totals }
import ../wording { copies, explain_refusal, name_of }
import ./book
import ./delivery
import ./news
import ./panel

pub fn remove(id: StopId) {
  name = name_of(book.plan, id)
  panel.close()
  book.change(it => it.remove_stop(id)) catch refusal {
    return news.refuse(explain_refusal(book.plan, refusal))
  }

  report_loss("{name} is off the map.")
}

pub fn cut(id: StopId) {
  book.change(it => it.cut(id))
  report_loss("Nobody hands to {name_of(book.plan, id)} now.")
}

fn report_loss(what_happened: Str) {
  stranded = totals(book.plan, delivery.issue).stranded
  if stranded == 0 { return news.report(what_happened) }
  news.report("{what_happened} That leaves {copies(stranded)} stranded.")
  Window.scroll("html", 0, 0)
}
