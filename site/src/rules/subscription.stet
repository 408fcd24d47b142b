import json { Json }
import ./chain { StopId }
import ./issue { Issue, issue_after, issues_a_year }

// An unbroken run of paid issues.
pub data Term is Json { first: Issue, last: Issue } where first <= last

// `first` and `last` are the latest term. `earlier` has those that lapsed before it, oldest first.
pub data Subscription {
  reader: Text,
  round: StopId,
  first: Issue,
  last: Issue,
  earlier: List<Term> = [],
} where first <= last and earlier.all(term => term.last < first)

pub Subscription is Json { omits_defaults = true }

pub type Standing = not_started | running | last_copy | lapsed

pub fn Subscription.standing(self, issue: Issue) -> Standing {
  if @gets_slip(issue) { return :last_copy }
  if @gets_copy(issue) { return :running }
  if issue < @term_for(issue).first { :not_started } else { :lapsed }
}

// The latest term to have started by this issue, or else the first of all.
pub fn Subscription.term_for(self, issue: Issue) -> Term {
  terms = @earlier + [Term { first: @first, last: @last }]
  terms.last_where(term => term.first <= issue) else terms[0]
}

pub fn Subscription.gets_copy(self, issue: Issue) -> Bool {
  claim result == (@first <= issue <= @last or any it in @earlier { it.first <= issue <= it.last })

  if issue >= @first { issue <= @last } else { @earlier.any(it => it.first <= issue <= it.last) }
}

// A renewal slip is tucked into the last copy of each term.
pub fn Subscription.gets_slip(self, issue: Issue) -> Bool {
  claim result == (issue == @last or any it in @earlier { issue == it.last })
  claim if result { @gets_copy(issue) }

  if issue >= @first { issue == @last } else { @earlier.any(it => issue == it.last) }
}

// Adds a year, which is paid for while `issue` is being delivered.
pub fn Subscription.renewed(self, issue: Issue) -> Subscription {
  spec start = max(@last + 1, issue)
  claim result.reader == @reader and result.round == @round
  claim every it: Issue {
    result.gets_copy(it) == (@gets_copy(it) or start <= it < start + 12)
  }

  // No copy is put in an issue that's gone, and only the slip that's being answered leaves one.
  claim every it: Issue {
    if it < issue { result.gets_copy(it) == @gets_copy(it) }
  }

  claim every it: Issue {
    if it < issue - 1 { result.gets_slip(it) == @gets_slip(it) }
  }

  if @last >= issue - 1 {
    return Subscription { ..self, last: issue_after(@last, issues_a_year) }
  }

  Subscription {
    ..self,
    first: issue,
    last: issue_after(issue, issues_a_year - 1),
    earlier: @earlier + [Term { first: @first, last: @last }],
  }
}

test "the first and last issues are both paid for, and only the last has a slip" {
  subscription = Subscription { reader: "Ada", round: 1, first: 3, last: 5 }
  issues: List<Issue> = [2, 3, 4, 5, 6]
  expect issues.filter(issue => subscription.gets_copy(issue)) == [3, 4, 5]
  expect issues.filter(issue => subscription.gets_slip(issue)) == [5]
}

test "a reader is extended unless they've missed an issue" {
  ada = Subscription { reader: "Ada", round: 1, first: 3, last: 5 }
  expect ada.renewed(each(1, 5, 6)) == Subscription { ..ada, last: 17 }
  issues: List<Issue> = [2, 3, 5, 6, 7, 18, 19]
  expect issues.map(issue => ada.renewed(7).standing(issue))
    == [:not_started, :running, :last_copy, :lapsed, :running, :last_copy, :lapsed]
}
