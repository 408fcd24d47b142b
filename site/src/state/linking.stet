// Linking by two taps. The first asks a question about a stop, and the second answers it.
import ../rules/away { Span, first_clash, sent_away }
import ../rules/chain { BadLink, Link, StopId }
import ../rules/cover { can_cover, covered }
import ../rules/plan { Refusal }
import ../wording { explain_bad_link, explain_refusal, issues, name_of }
import ./book
import ./delivery
import ./news
import ./panel

pub type Question =
  | supplier_of(StopId)
  | receiver_of(StopId)
  | cover_for(StopId)
  | cover_while_away(StopId, Span)

pub fn Question.subject(self) -> StopId {
  match self {
    :supplier_of(id) | :receiver_of(id) | :cover_for(id) | :cover_while_away(id, _) => id
  }
}

// A question lapses if the plan changes before it's answered, as it may by Undo or in another tab.
data Asked { question: Question, revision: Int, possible_move: Link? = none }

var asked: Asked? = none

live standing: Question? = if @asked?.revision == book.revision { @asked?.question } else { none }

// An absence starts in the chosen issue, so its question isn't put in another.
pub live question: Question? = match @standing {
  some(:cover_while_away(_, span)) if span.first != delivery.issue => none
  else => @standing
}

// Asking the same question again takes it back.
pub fn ask(next: Question) {
  @asked = if @question == next { none } else { Asked { question: next, revision: book.revision } }
  news.clear()
  panel.close()
  Window.focus(if next is :supplier_of(id) { "label-{id}" } else { "stop-{next.subject()}" })
}

pub fn cancel() {
  @asked = none
  news.clear()
}

pub fn is_good_answer(id: StopId) -> Bool {
  match @question else return false {
    :supplier_of(to) => book.plan.can_relink(Link { from: id, to })
    :receiver_of(from) => book.plan.can_link(Link { from, to: id })
    :cover_for(absent) => can_cover(book.plan, absent, id)
    :cover_while_away(absent, span) =>
      can_cover(book.plan, absent, id) and first_clash(book.plan, span, absent, id) is none
  }
}

pub fn answer(id: StopId) { settle(@question else return, id) }

// A link that was just refused as a second supplier, which she may have meant as a move.
pub live possible_move: Link? = if @question is none { none } else { @asked?.possible_move }

pub fn make_move(link: Link) { settle(:supplier_of(link.to), link.from) }

// After a refusal the question stands, so that she can tap someone else.
fn settle(open: Question, id: StopId) {
  done = carry_out(open, id) catch e {
    match e {
      BadLink(bad) => refuse(explain_bad_link(book.plan, bad), as_move(bad))
      Refusal(refusal) => refuse(explain_refusal(book.plan, refusal), none)
    }

    return
  }

  @asked = none
  news.report(done)
}

fn as_move(bad: BadLink) -> Link? {
  if bad is :second_supplier(link) { link } else { none }
}

fn refuse(reason: Str, move: Link?) {
  news.refuse(reason)
  if edit @asked is some(open) { open.possible_move = move }
}

// Returns a sentence that says what was done.
fn carry_out(open: Question, id: StopId) -> Text {
  match open {
    :supplier_of(to) => relink(Link { from: id, to })
    :receiver_of(from) => add_link(Link { from, to: id })
    :cover_for(absent) => arrange_cover(absent, id)
    :cover_while_away(absent, span) => arrange_absence(absent, id, span)
  }
}

fn add_link(link: Link) -> Text {
  book.change(it => it.link(link))
  describe(link, "now")
}

fn relink(link: Link) -> Text {
  was_linked = book.plan.supplier(link.to) == link.from
  book.change(it => it.relink(link))
  describe(link, if was_linked { "still" } else { "now" })
}

fn arrange_cover(absent: StopId, cover: StopId) -> Text {
  (name, former_supplier) = (name_of(book.plan, absent), book.plan.supplier(cover))
  book.change(it => it = covered(it, absent, cover))
  cover_name = name_of(book.plan, cover)
  var said = "{name} is off the map, and {cover_name} is covering."
  if book.plan.supplier(cover) is some(from) and from != former_supplier {
    said.add(" {cover_name} collects from {name_of(book.plan, from)} now.")
  }

  said
}

fn arrange_absence(absent: StopId, cover: StopId, span: Span) -> Text {
  former_supplier = book.map.supplier(cover)
  book.change(it => it = sent_away(it, span, absent, cover))
  (name, cover_name) = (name_of(book.plan, absent), name_of(book.plan, cover))
  var said = "{name} is away for {issues(span)}, and {cover_name} is covering."
  if book.map.supplier(cover) is some(from) and from != former_supplier {
    said.add(" {cover_name} collects from {name_of(book.plan, from)} in No. {span.first}.")
  }

  said
}

fn describe(link: Link, adverb: Str) -> Text {
  "{name_of(book.plan, link.from)} {adverb} hands to {name_of(book.plan, link.to)}."
}
