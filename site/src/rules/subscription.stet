import json { Json }
import ./chain { StopId }
import ./issue { Issue, issue_after, issues_a_year }

pub data Subscription is Json { reader: Text, round: StopId, first: Issue, last: Issue }
  where first <= last

pub type Standing = not_started | running | last_copy | lapsed

pub fn Subscription.standing(self, issue: Issue) -> Standing {
  if issue < @first { return :not_started }
  if issue < @last { return :running }
  if issue == @last { :last_copy } else { :lapsed }
}

pub fn Subscription.gets_copy(self, issue: Issue) -> Bool {
  claim result == (@first <= issue <= @last)

  @standing(issue) is :running | :last_copy
}

// A renewal slip is tucked into the last copy that a reader has paid for.
pub fn Subscription.gets_slip(self, issue: Issue) -> Bool {
  claim result == (issue == @last)
  claim if result { @gets_copy(issue) }

  @standing(issue) == :last_copy
}

// Adds a year, which is paid for while `issue` is being delivered.
pub fn Subscription.renewed(self, issue: Issue) -> Subscription {
  spec start = max(@last + 1, issue)
  claim result.reader == @reader and result.round == @round
  claim every it: Issue {
    result.gets_copy(it) == (@gets_copy(it) or start <= it < start + 12)
  }

  // No copy is put in an issue that's gone, and only the slip that's being answered leaves one.
  claim every it: Issue {
    if it < issue { result.gets_copy(it) == @gets_copy(it) }
  }

  claim every it: Issue {
    if it < issue - 1 { result.gets_slip(it) == @gets_slip(it) }
  }

  Subscription { ..self, last: issue_after(@last, issues_a_year) }
}

test "the first and last issues are both paid for, and only the last has a slip" {
  subscription = Subscription { reader: "Ada", round: 1, first: 3, last: 5 }
  issues: List<Issue> = [2, 3, 4, 5, 6]
  expect issues.filter(issue => subscription.gets_copy(issue)) == [3, 4, 5]
  expect issues.filter(issue => subscription.gets_slip(issue)) == [5]
}
