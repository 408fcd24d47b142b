// Changes to the stops and the subscriptions.
import ../rules/away { Span, sent_away }
import ../rules/chain { StopId }
import ../rules/duties { Party }
import ../rules/one_off { OneOff }
import ../rules/plan { Plan, Refusal }
import ../rules/repeat { WouldBreak, one_offs_before, repeated, to_repeat }
import ../rules/stop { Stop }
import ../rules/subscription { Subscription }
import ../wording { explain_refusal, explain_refused_repeat, issues, name_of }
import ./book
import ./delivery
import ./dialogs
import ./linking
import ./news
import ./panel

// Returns false if the change is refused, and closes anything that would hide the reason.
fn attempt(make_change: fn(edit Plan) fails Refusal | WouldBreak) -> Bool {
  book.change(make_change) catch failure {
    news.refuse(match failure {
      Refusal(refusal) => explain_refusal(book.plan, refusal)
      WouldBreak(it) => explain_refused_repeat(book.plan, it)
    })

    dialogs.close()
    panel.close()
    return false
  }

  true
}

// A new stop is stranded at first, so the next tap is taken as its supplier.
pub fn add(stop: Stop) {
  id = book.fresh_id()
  if attempt(it => it.add_stop(id, stop)) { linking.ask(:supplier_of(id), follows_add: true) }
}

// Another tab may have changed the stop since the form was opened on `original`.
pub fn amend_stop(id: StopId, original: Stop, amended: Stop, is_same_person: Bool) {
  former = Party { id, identity: original.identity() }
  identity = if is_same_person {
    former.identity
  } else {
    book.log.successor(former, amended.person)
  }

  is_saved = attempt(it => {
    if it.stops.get(id) != original { fail Refusal.out_of_date }
    it.edit_stop(id, amended.with_identity(identity))
  })

  if is_saved { news.report("{amended.name} is saved.") }
}

pub fn remove(id: StopId) {
  name = name_of(book.plan, id)
  panel.close()
  if attempt(it => it.remove_stop(id)) { news.report_loss("{name} is off the map for good.") }
}

pub fn leave_uncovered(id: StopId, span: Span) {
  if attempt(it => it = sent_away(it, span, id, none)) {
    said = "{name_of(book.plan, id)} is away for {issues(span)}, with no cover."
    news.report_loss(said, only_in: span.first)
  }
}

pub fn cancel_one_off(one_off: OneOff) {
  name = name_of(book.plan, one_off.stop)
  if attempt(it => it.cancel_one_off(one_off)) {
    what: Text = if one_off.change == :absence {
      "{name}'s absence"
    } else {
      "{name}'s one-off link"
    }

    news.report_loss("{what} is cancelled for No. {one_off.issue}.", only_in: one_off.issue)
  }
}

pub fn repeat_one_offs() {
  issue = delivery.issue
  count = to_repeat(book.plan, issue).size
  left_out = one_offs_before(book.plan, issue).size - count
  if not attempt(it => it = repeated(it, issue)) { return }

  var said =
    "Repeated {count.with_noun("one-off", "one-offs")} from No. {issue - 1} in No. {issue}."
  if left_out > 0 {
    said.add(" Left out {left_out} that No. {issue} has already dealt with.")
  }

  news.report_loss(said, only_in: issue)
}

pub fn subscribe(subscription: Subscription) {
  if attempt(it => it.subscribe(subscription)) { report_saved(subscription) }
}

// Another tab may have changed the subscription since the form was opened on `original`.
pub fn amend_subscription(position: Size, original: Subscription, amended: Subscription) {
  is_saved = attempt(it => {
    if it.subscriptions.get(position) != original { fail Refusal.out_of_date }
    it.edit_subscription(position, amended)
  })

  if is_saved { report_saved(amended) }
}

pub fn unsubscribe(position: Size, original: Subscription) {
  is_deleted = attempt(it => {
    if it.subscriptions.get(position) != original { fail Refusal.out_of_date }
    it.unsubscribe(position)
  })

  if is_deleted { news.report("{original.reader}'s subscription is deleted.") }
}

fn report_saved(subscription: Subscription) {
  news.report("{subscription.reader}'s subscription is saved.")
}
