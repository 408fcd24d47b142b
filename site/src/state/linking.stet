// Linking, and choosing a cover, by two taps. The first asks a question about a stop, and the
// second answers it. The change itself is made by editing.stet.
import ../rules/away { Span, first_clash }
import ../rules/chain { Link, StopId }
import ../rules/cover { can_cover }
import ../rules/moves { Move, Scope, likely_scope }
import ../rules/stop { Stop }
import ./book
import ./delivery
import ./editing
import ./lapsing { lapsing }
import ./news
import ./panel

pub type Question =
  | supplier_of(StopId)
  | receiver_of(StopId)
  | cover_for(StopId)
  | cover_while_away(StopId, Span)

pub fn Question.subject(self) -> StopId {
  match self {
    :supplier_of(id) | :receiver_of(id) | :cover_for(id) | :cover_while_away(id, _) => id
  }
}

data Asked { question: Question, follows_add: Bool, possible_move: Link? = none }

live asked = lapsing<Asked>()

// An absence starts in the chosen issue, so its question isn't put in another.
pub live question: Question? = match @asked.value?.question {
  some(:cover_while_away(_, span)) if span.first != delivery.issue => none
  else => @asked.value?.question
}

// Asking the same question again takes it back.
pub fn ask(next: Question, follows_add: Bool = false) {
  @asked.set(if @question == next { none } else { Asked { question: next, follows_add } })
  news.clear()
  panel.close()
  Window.focus(if next is :supplier_of(id) { "label-{id}" } else { "stop-{next.subject()}" })
}

// A new stop has no supplier at first, so the next tap is taken as that.
pub fn add_and_ask(stop: Stop) {
  if editing.add(stop) is some(id) { ask(:supplier_of(id), follows_add: true) }
}

pub fn cancel() {
  @asked.set(none)
  news.clear()
}

pub fn is_good_answer(id: StopId) -> Bool {
  match @question else return false {
    :supplier_of(to) => book.map.can_relink(Link { from: id, to }) and are_here(id, to)
    :receiver_of(from) => book.map.can_link(Link { from, to: id }) and are_here(from, id)
    :cover_for(leaving) => can_cover(book.plan, leaving, id) and not book.is_away(id)
    :cover_while_away(carrier, span) =>
      can_cover(book.plan, carrier, id) and first_clash(book.plan, span, carrier, id) is none
  }
}

fn are_here(from: StopId, to: StopId) -> Bool { not book.is_away(from) and not book.is_away(to) }

// The question lapses with the change that answers it. After a refusal it stands, so that she can
// tap someone else.
pub fn answer(id: StopId) {
  match @question else return {
    :supplier_of(to) => relink(id, to)
    :receiver_of(from) => hand_to(Link { from, to: id })
    :cover_for(leaving) => editing.cover_for_good(leaving, id)
    :cover_while_away(carrier, span) => editing.send_away(carrier, span, id)
  }
}

pub fn cut(id: StopId) { relink(none, id) }

// A link that was just refused as a second supplier, which she may have meant as a move.
pub live possible_move: Link? = if @question is none { none } else { @asked.value?.possible_move }

pub fn move_instead(link: Link) {
  offer_move(none)
  relink(link.from, link.to)
}

fn hand_to(link: Link) {
  offer_move(if book.map.can_relink(link) and not book.map.can_link(link) { link } else { none })
  editing.add_link(link, first_scope())
}

fn offer_move(possible_move: Link?) {
  @asked.set(@asked.value.map(open => Asked { ..open, possible_move }))
}

fn relink(from: StopId?, to: StopId) {
  editing.relink(Move { from, to, issue: delivery.issue }, first_scope())
}

// The scope that a link gets until she switches it.
fn first_scope() -> Scope {
  if @asked.value?.follows_add == true {
    :every_issue
  } else {
    likely_scope(book.plan, delivery.issue)
  }
}
