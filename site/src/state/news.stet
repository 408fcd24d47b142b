// What came of the last thing that she tried. It stays up until the plan changes again, since she
// may well be looking at the ferry when it appears.
import ./book

pub data News { text: Text, is_refusal: Bool, revision: Int }

var last: News? = none

pub live latest: News? = if @last?.revision == book.revision { @last } else { none }

pub fn report(text: Str) {
  @last = News { text, is_refusal: false, revision: book.revision }
}

pub fn refuse(text: Str) {
  @last = News { text, is_refusal: true, revision: book.revision }
}

pub fn clear() { @last = none }
