// What came of the last thing that she tried. It stays up until the plan changes again, since she
// may well be looking at the ferry when it appears.
import ../rules/counts { totals }
import ../rules/issue { Issue }
import ../rules/issue_map { first_newly_broken }
import ../rules/moves { Move, Scope }
import ../wording { warn_of_break, warn_of_stranding }
import ./book
import ./delivery
import ./lapsing { lapsing }

// The link or cut that she has just made, which can still be given the other scope.
pub data Made { move: Move, scope: Scope }

// `only_in` is the issue that a one-off was made in, since it strands nothing in another.
pub data News {
  text: Text,
  is_refusal: Bool = false,
  is_loss: Bool = false,
  only_in: Issue? = none,
  made: Made? = none,
  broken_issue: Issue? = none,
}

live last = lapsing<News>()

pub live latest: News? = @last.value.map(it => with_warning(with_count(it)))

// A move was judged on one issue's map, so it can be switched only there.
pub live switchable: Made? = if @last.value?.made?.move.issue == delivery.issue {
  @last.value?.made
} else {
  none
}

// The count isn't stored, since she may choose another issue while the news is up.
fn with_count(news: News) -> News {
  if not news.is_loss or (news.only_in is some(issue) and issue != delivery.issue) { return news }
  stranded = totals(book.map, delivery.issue).stranded
  if stranded == 0 { return news }
  News { ..news, text: "{news.text} {warn_of_stranding(stranded)}" }
}

fn with_warning(news: News) -> News {
  issue = news.broken_issue else return news
  News { ..news, text: "{news.text} {warn_of_break(issue)}" }
}

// The first issue, from the chosen one on, in which the change that she has just made broke a
// one-off.
fn find_broken_issue() -> Issue? {
  first_newly_broken(try book.former_plan, book.plan, delivery.issue)
}

// This and `report_loss` are for the change that she has just made.
pub fn report(text: Str, made: Made? = none) {
  @last.set(News { text, made, broken_issue: find_broken_issue() })
}

// It's followed by how many copies are stranded, if any are, and they're brought into view.
pub fn report_loss(text: Str, only_in: Issue? = none, made: Made? = none) {
  @last.set(News { text, is_loss: true, only_in, made, broken_issue: find_broken_issue() })
  if totals(book.map, delivery.issue).stranded > 0 { Window.scroll("html", 0, 0) }
}

pub fn refuse(text: Str) { @last.set(News { text, is_refusal: true }) }

pub fn clear() { @last.set(none) }
