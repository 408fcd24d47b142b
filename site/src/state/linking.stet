// Linking by two taps. The first asks a question about a stop, and the second answers it.
import ../rules/away { Span, first_clash, sent_away }
import ../rules/chain { BadLink, Link, StopId }
import ../rules/cover { can_cover, covered }
import ../rules/moves { Move, Scope, likely_scope, moved }
import ../rules/plan { Refusal }
import ../wording { explain_bad_link, explain_refusal, issues, name_of }
import ./book
import ./delivery
import ./lapsing { lapsing }
import ./news { Made }
import ./panel

pub type Question =
  | supplier_of(StopId)
  | receiver_of(StopId)
  | cover_for(StopId)
  | cover_while_away(StopId, Span)

pub fn Question.subject(self) -> StopId {
  match self {
    :supplier_of(id) | :receiver_of(id) | :cover_for(id) | :cover_while_away(id, _) => id
  }
}

data Asked { question: Question, follows_add: Bool, possible_move: Link? = none }

live asked = lapsing<Asked>()

// An absence starts in the chosen issue, so its question isn't put in another.
pub live question: Question? = match @asked.value?.question {
  some(:cover_while_away(_, span)) if span.first != delivery.issue => none
  else => @asked.value?.question
}

// Asking the same question again takes it back.
pub fn ask(next: Question, follows_add: Bool = false) {
  @asked.set(if @question == next { none } else { Asked { question: next, follows_add } })
  news.clear()
  panel.close()
  Window.focus(if next is :supplier_of(id) { "label-{id}" } else { "stop-{next.subject()}" })
}

pub fn cancel() {
  @asked.set(none)
  news.clear()
}

pub fn is_good_answer(id: StopId) -> Bool {
  match @question else return false {
    :supplier_of(to) => book.map.can_relink(Link { from: id, to }) and are_here(id, to)
    :receiver_of(from) => book.map.can_link(Link { from, to: id }) and are_here(from, id)
    :cover_for(absent) => can_cover(book.plan, absent, id) and not book.is_away(id)
    :cover_while_away(absent, span) =>
      can_cover(book.plan, absent, id) and first_clash(book.plan, span, absent, id) is none
  }
}

fn are_here(from: StopId, to: StopId) -> Bool { not book.is_away(from) and not book.is_away(to) }

pub fn answer(id: StopId) {
  open = @question else return
  settle(() => carry_out(open, id))
}

// A link that was just refused as a second supplier, which she may have meant as a move.
pub live possible_move: Link? = if @question is none { none } else { @asked.value?.possible_move }

pub fn make_move(link: Link) { settle(() => relink(link.from, link.to)) }

pub fn cut(id: StopId) { settle(() => relink(none, id)) }

// After a refusal the question stands, so that she can tap someone else.
fn settle(work: fn() fails BadLink | Refusal) {
  work() catch e {
    match e {
      BadLink(bad) => refuse(explain_bad_link(book.map, bad), as_move(bad))
      Refusal(refusal) => refuse(explain_refusal(book.plan, refusal), none)
    }

    return
  }

  @asked.set(none)
}

fn as_move(bad: BadLink) -> Link? {
  if bad is :second_supplier(link) { link } else { none }
}

fn refuse(reason: Str, move: Link?) {
  news.refuse(reason)
  @asked.set(@asked.value.map(open => Asked { ..open, possible_move: move }))
}

fn carry_out(open: Question, id: StopId) {
  match open {
    :supplier_of(to) => relink(id, to)
    :receiver_of(from) => add_link(Link { from, to: id })
    :cover_for(absent) => news.report(arrange_cover(absent, id))
    :cover_while_away(absent, span) => news.report(arrange_absence(absent, id, span))
  }
}

// It's a move, but one that's refused if the stop has a supplier in this issue.
fn add_link(link: Link) {
  var trial = copy book.map
  trial.link(link)
  relink(link.from, link.to)
}

fn relink(from: StopId?, to: StopId) {
  move = Move { from, to, issue: delivery.issue }
  scope = if @asked.value?.follows_add == true {
    Scope.every_issue
  } else {
    likely_scope(book.plan, move.issue)
  }

  was_linked = book.map.supplier(to) == from
  book.change(it => it = moved(it, move, scope))
  if was_linked { news.report("{describe(move, "still")}.") } else { report_move(move, scope) }
}

// Gives the move that she has just made another scope.
pub fn switch_scope(move: Move, scope: Scope) {
  book.change_instead(it => it = moved(it, move, scope)) catch e {
    return news.refuse(match e {
      BadLink(bad) => "{explain_bad_link(book.plan, bad)} That's on the usual map, so the link stays for No. {move.issue} only."
      Refusal(refusal) => explain_refusal(book.plan, refusal)
    })
  }

  report_move(move, scope)
}

fn report_move(move: Move, scope: Scope) {
  only_in = if scope == :one_issue { some(move.issue) } else { none }
  when: Text = if only_in is none { "every issue" } else { "No. {move.issue} only" }
  var said = "{describe(move, "now")}, for {when}."
  if book.map.supplier(move.to) != move.from {
    said.add(" A one-off overrides that in No. {move.issue}.")
  }

  made = Made { move, scope }
  if move.from is none {
    news.report_loss(said, only_in: only_in, made: made)
  } else {
    news.report(said, made: made)
  }
}

fn describe(move: Move, adverb: Str) -> Text {
  name = name_of(book.plan, move.to)
  from = move.from else return "Nobody hands to {name} now"
  "{name_of(book.plan, from)} {adverb} hands to {name}"
}

fn arrange_cover(absent: StopId, cover: StopId) -> Text {
  if book.is_away(cover) { fail Refusal.away(cover, delivery.issue) }
  (name, was_usual, was_shown) =
    (name_of(book.plan, absent), book.plan.supplier(cover), book.map.supplier(cover))
  book.change(it => it = covered(it, absent, cover))
  cover_name = name_of(book.plan, cover)
  var said = "{name} is off the map for good, and {cover_name} is covering."
  if book.plan.supplier(cover) is some(from) and from != was_usual {
    verb: Str = if book.map.supplier(cover) == from { "collects" } else { "usually collects" }
    said.add(" {cover_name} {verb} from {name_of(book.plan, from)} now.")
    if book.map.supplier(cover) == from { return said }
  }

  said + new_pickup(cover, was_shown)
}

fn arrange_absence(absent: StopId, cover: StopId, span: Span) -> Text {
  was_shown = book.map.supplier(cover)
  book.change(it => it = sent_away(it, span, absent, cover))
  (name, cover_name) = (name_of(book.plan, absent), name_of(book.plan, cover))
  "{name} is away for {issues(span)}, and {cover_name} is covering.{new_pickup(cover, was_shown)}"
}

// A further sentence that names a cover's supplier in the chosen issue, if that's a new one.
fn new_pickup(cover: StopId, former: StopId?) -> Text {
  from = book.map.supplier(cover) else return ""
  if from == former { return "" }
  " {name_of(book.plan, cover)} collects from {name_of(book.plan, from)} in No. {delivery.issue}."
}
