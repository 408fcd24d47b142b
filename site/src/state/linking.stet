// Linking by two taps. The first asks a question about a stop, and the second answers it.
import ../rules/chain { BadLink, Link, StopId }
import ../rules/plan { Refusal }
import ../wording { explain_bad_link, explain_refusal, name_of }
import ./book
import ./news
import ./panel

pub type Question = supplier_of(StopId)

pub fn Question.subject(self) -> StopId {
  match self {
    :supplier_of(id) => id
  }
}

// A question lapses if the plan changes before it's answered, as it may by Undo or in another tab.
data Asked { question: Question, revision: Int }

var asked: Asked? = none

pub live question: Question? = if @asked?.revision == book.revision {
  @asked?.question
} else {
  none
}

// Asking the same question again takes it back.
pub fn ask(next: Question) {
  @asked = if @question == next { none } else { Asked { question: next, revision: book.revision } }
  news.clear()
  panel.close()
  Window.focus("label-{next.subject()}")
}

pub fn cancel() {
  @asked = none
  news.clear()
}

pub fn is_good_answer(id: StopId) -> Bool {
  match @question else return false {
    :supplier_of(to) => book.plan.can_relink(Link { from: id, to })
  }
}

// After a refusal the question stands, so that she can tap someone else.
pub fn answer(id: StopId) {
  open = @question else return
  done = carry_out(open, id) catch e {
    news.refuse(match e {
      BadLink(bad) => explain_bad_link(book.plan, bad)
      Refusal(refusal) => explain_refusal(book.plan, refusal)
    })

    return
  }

  @asked = none
  news.report(done)
}

// Returns a sentence that says what was done.
fn carry_out(open: Question, id: StopId) -> Text {
  match open {
    :supplier_of(to) => relink(Link { from: id, to })
  }
}

fn relink(link: Link) -> Text {
  was_linked = book.plan.supplier(link.to) == link.from
  book.change(it => it.relink(link))
  describe(link, if was_linked { "still" } else { "now" })
}

fn describe(link: Link, adverb: Str) -> Text {
  "{name_of(book.plan, link.from)} {adverb} hands to {name_of(book.plan, link.to)}."
}
