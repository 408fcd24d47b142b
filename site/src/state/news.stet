// What came of the last thing that she tried. It stays up until the plan changes again, since she
// may well be looking at the ferry when it appears.
import ../rules/counts { totals }
import ../rules/issue { Issue }
import ../rules/moves { Move, Scope }
import ../wording { copies }
import ./book
import ./delivery

// The link or cut that she has just made, which can still be given the other scope.
pub data Made { move: Move, scope: Scope }

// `only_in` is the issue that a one-off was made in, since it strands nothing in another.
pub data News {
  text: Text,
  is_refusal: Bool,
  revision: Int,
  is_loss: Bool = false,
  only_in: Issue? = none,
  made: Made? = none,
}

var last: News? = none

live fresh: News? = if @last?.revision == book.revision { @last } else { none }

pub live latest: News? = @fresh.map(it => with_warning(with_count(it)))

// A move was judged on one issue's map, so it can be switched only there.
pub live switchable: Made? = if @fresh?.made?.move.issue == delivery.issue {
  @fresh?.made
} else {
  none
}

// The count isn't stored, since she may choose another issue while the news is up.
fn with_count(news: News) -> News {
  if not news.is_loss or (news.only_in is some(issue) and issue != delivery.issue) { return news }
  stranded = totals(book.map, delivery.issue).stranded
  if stranded == 0 { return news }
  News { ..news, text: "{news.text} That leaves {copies(stranded)} stranded." }
}

fn with_warning(news: News) -> News {
  issue = book.broken_issue else return news
  if news.is_refusal { return news }
  News { ..news, text: "{news.text} That breaks a one-off in No. {issue}." }
}

pub fn report(text: Str, made: Made? = none) {
  @last = News { text, is_refusal: false, revision: book.revision, made }
}

// It's followed by how many copies are stranded, if any are, and they're brought into view.
pub fn report_loss(text: Str, only_in: Issue? = none, made: Made? = none) {
  @last = News { text, is_refusal: false, revision: book.revision, is_loss: true, only_in, made }
  if totals(book.map, delivery.issue).stranded > 0 { Window.scroll("html", 0, 0) }
}

pub fn refuse(text: Str) {
  @last = News { text, is_refusal: true, revision: book.revision }
}

pub fn clear() { @last = none }
