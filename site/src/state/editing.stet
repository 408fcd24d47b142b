// Every change that she can make to the plan. Each is one step of Undo, and the bar then says what
// came of it.
import ../rules/away { Span, sent_away }
import ../rules/chain { BadLink, Link, StopId }
import ../rules/cover { covered }
import ../rules/duties { Party }
import ../rules/moves { Move, Scope, UsualLoop, moved }
import ../rules/one_off { OneOff }
import ../rules/plan { Refusal }
import ../rules/repeat { WouldBreak, one_offs_before, repeated, to_repeat }
import ../rules/stop { Stop }
import ../rules/subscription { Subscription }
import ../wording
import ./book
import ./delivery
import ./dialogs
import ./news { Made }
import ./panel

// Every refusal is caught here, and the bar gives its reason. Whatever could hide that is closed,
// unless `keeps_panel` says that she's at work on the map. Returns false if it's refused.
fn attempt(
  work: fn() fails BadLink | Refusal | UsualLoop | WouldBreak,
  keeps_panel: Bool = false,
) -> ignorable Bool {
  work() catch failure {
    news.refuse(match failure {
      BadLink(bad) => wording.explain_bad_link(book.map, bad)
      Refusal(refusal) => wording.explain_refusal(book.plan, refusal)
      UsualLoop(refusal) => wording.explain_usual_loop(book.plan, refusal)
      WouldBreak(refusal) => wording.explain_refused_repeat(book.plan, refusal)
    })

    if not keeps_panel {
      dialogs.close()
      panel.close()
    }

    return false
  }

  true
}

// Returns the new stop's id, unless it's refused.
pub fn add(stop: Stop) -> StopId? {
  id = book.fresh_id()
  if attempt(() => book.change(it => it.add_stop(id, stop))) { id } else { none }
}

// Another tab may have changed the stop since the form was opened on `original`.
pub fn amend_stop(id: StopId, original: Stop, amended: Stop, is_same_person: Bool) {
  former = Party { id, identity: original.identity() }
  identity = if is_same_person {
    former.identity
  } else {
    book.log.successor(former, amended.person)
  }

  attempt(() => {
    book.change(it => {
      if it.stops.get(id) != original { fail Refusal.out_of_date }
      it.edit_stop(id, amended.with_identity(identity))
    })

    news.report(wording.announce_saved_stop(amended))
  })
}

pub fn remove(id: StopId) {
  name = wording.name_of(book.plan, id)
  panel.close()
  attempt(() => {
    book.change(it => it.remove_stop(id))
    news.report_loss(wording.announce_removal(name))
  })
}

pub fn cover_for_good(leaving: StopId, cover: StopId) {
  (before, issue) = (book.plan, delivery.issue)
  attempt(keeps_panel: true, () => {
    if book.is_away(cover) { fail Refusal.away(cover, issue) }
    book.change(it => it = covered(it, leaving, cover))
    news.report(wording.announce_cover(before, book.plan, issue, leaving, cover))
  })
}

// `cover` is none for Nobody.
pub fn send_away(carrier: StopId, span: Span, cover: StopId?) {
  before = book.plan
  attempt(keeps_panel: cover is not none, () => {
    book.change(it => it = sent_away(it, span, carrier, cover))
    said = wording.announce_absence(before, book.plan, span, carrier, cover)
    if cover is none { news.report_loss(said, only_in: span.first) } else { news.report(said) }
  })
}

// Gives a stop a new supplier, or none, in place of any that it has.
pub fn relink(move: Move, scope: Scope) { attempt(keeps_panel: true, () => make_move(move, scope)) }

// It's a move, but one that's refused if the stop has a supplier in this issue.
pub fn add_link(link: Link, scope: Scope) {
  attempt(keeps_panel: true, () => {
    var trial = copy book.map
    trial.link(link)
    make_move(Move { from: link.from, to: link.to, issue: delivery.issue }, scope)
  })
}

// Gives the move that she has just made another scope.
pub fn switch_scope(move: Move, scope: Scope) {
  attempt(keeps_panel: true, () => {
    book.change_instead(it => it = moved(it, move, scope))
    report_move(move, scope)
  })
}

fn make_move(move: Move, scope: Scope) {
  was_linked = book.map.supplier(move.to) == move.from
  book.change(it => it = moved(it, move, scope))
  if was_linked {
    news.report(wording.announce_no_move(book.map, move))
  } else {
    report_move(move, scope)
  }
}

fn report_move(move: Move, scope: Scope) {
  (said, made) = (wording.announce_move(book.map, move, scope), Made { move, scope })
  if move.from is not none { return news.report(said, made: made) }
  news.report_loss(said, only_in: if scope == :one_issue { move.issue } else { none }, made: made)
}

pub fn cancel_one_off(one_off: OneOff) {
  attempt(() => {
    book.change(it => it.cancel_one_off(one_off))
    news.report_loss(wording.announce_cancellation(book.plan, one_off), only_in: one_off.issue)
  })
}

pub fn repeat_one_offs() {
  issue = delivery.issue
  count = to_repeat(book.plan, issue).size
  left_out = one_offs_before(book.plan, issue).size - count
  attempt(() => {
    book.change(it => it = repeated(it, issue))
    news.report_loss(wording.announce_repeat(issue, count, left_out), only_in: issue)
  })
}

pub fn subscribe(subscription: Subscription) {
  attempt(() => {
    book.change(it => it.subscribe(subscription))
    news.report(wording.announce_saved_subscription(subscription))
  })
}

// Another tab may have changed the subscription since the form was opened on `original`.
pub fn amend_subscription(position: Size, original: Subscription, amended: Subscription) {
  attempt(() => {
    book.change(it => {
      if it.subscriptions.get(position) != original { fail Refusal.out_of_date }
      it.edit_subscription(position, amended)
    })

    news.report(wording.announce_saved_subscription(amended))
  })
}

pub fn unsubscribe(position: Size, original: Subscription) {
  attempt(() => {
    book.change(it => {
      if it.subscriptions.get(position) != original { fail Refusal.out_of_date }
      it.unsubscribe(position)
    })

    news.report(wording.announce_deleted_subscription(original))
  })
}
