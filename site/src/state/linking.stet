// Linking by two taps. The first asks a question about a stop, and the second answers it.
import ../rules/chain { BadLink, Link, StopId }
import ../rules/cover { can_cover, covered }
import ../rules/plan { Refusal }
import ../wording { explain_bad_link, explain_refusal, name_of }
import ./book
import ./news
import ./panel

pub type Question = supplier_of(StopId) | receiver_of(StopId) | cover_for(StopId)

pub fn Question.subject(self) -> StopId {
  match self {
    :supplier_of(id) | :receiver_of(id) | :cover_for(id) => id
  }
}

// A question lapses if the plan changes before it's answered, as it may by Undo or in another tab.
data Asked { question: Question, revision: Int, possible_move: Link? = none }

var asked: Asked? = none

pub live question: Question? = if @asked?.revision == book.revision {
  @asked?.question
} else {
  none
}

// Asking the same question again takes it back.
pub fn ask(next: Question) {
  @asked = if @question == next { none } else { Asked { question: next, revision: book.revision } }
  news.clear()
  panel.close()
  Window.focus(if next is :supplier_of(id) { "label-{id}" } else { "stop-{next.subject()}" })
}

pub fn cancel() {
  @asked = none
  news.clear()
}

pub fn is_good_answer(id: StopId) -> Bool {
  match @question else return false {
    :supplier_of(to) => book.plan.can_relink(Link { from: id, to })
    :receiver_of(from) => book.plan.can_link(Link { from, to: id })
    :cover_for(absent) => can_cover(book.plan, absent, id)
  }
}

pub fn answer(id: StopId) { settle(@question else return, id) }

// A link that was just refused as a second supplier, which she may have meant as a move.
pub live possible_move: Link? = if @question is none { none } else { @asked?.possible_move }

pub fn make_move(link: Link) { settle(:supplier_of(link.to), link.from) }

// After a refusal the question stands, so that she can tap someone else.
fn settle(open: Question, id: StopId) {
  done = carry_out(open, id) catch e {
    match e {
      BadLink(bad) => refuse(explain_bad_link(book.plan, bad), as_move(bad))
      Refusal(refusal) => refuse(explain_refusal(book.plan, refusal), none)
    }

    return
  }

  @asked = none
  news.report(done)
}

fn as_move(bad: BadLink) -> Link? {
  if bad is :second_supplier(link) { link } else { none }
}

fn refuse(reason: Str, move: Link?) {
  news.refuse(reason)
  if edit @asked is some(open) { open.possible_move = move }
}

// Returns a sentence that says what was done.
fn carry_out(open: Question, id: StopId) -> Text {
  match open {
    :supplier_of(to) => relink(Link { from: id, to })
    :receiver_of(from) => add_link(Link { from, to: id })
    :cover_for(absent) => arrange_cover(absent, id)
  }
}

fn add_link(link: Link) -> Text {
  book.change(it => it.link(link))
  describe(link, "now")
}

fn relink(link: Link) -> Text {
  was_linked = book.plan.supplier(link.to) == link.from
  book.change(it => it.relink(link))
  describe(link, if was_linked { "still" } else { "now" })
}

fn arrange_cover(absent: StopId, cover: StopId) -> Text {
  (name, former_supplier) = (name_of(book.plan, absent), book.plan.supplier(cover))
  book.change(it => it = covered(it, absent, cover))
  cover_name = name_of(book.plan, cover)
  var said = "{name} is off the map, and {cover_name} is covering."
  if book.plan.supplier(cover) is some(from) and from != former_supplier {
    said.add(" {cover_name} collects from {name_of(book.plan, from)} now.")
  }

  said
}

fn describe(link: Link, adverb: Str) -> Text {
  "{name_of(book.plan, link.from)} {adverb} hands to {name_of(book.plan, link.to)}."
}
