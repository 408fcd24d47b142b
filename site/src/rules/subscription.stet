import json { Json }
import ./chain { StopId }
import ./issue { Issue }

pub data Subscription is Json { reader: Text, round: StopId, first: Issue, last: Issue }
  where first <= last

pub type Standing = not_started | running | last_copy | lapsed

pub fn Subscription.standing(self, issue: Issue) -> Standing {
  if issue < @first { return :not_started }
  if issue < @last { return :running }
  if issue == @last { :last_copy } else { :lapsed }
}

pub fn Subscription.gets_copy(self, issue: Issue) -> Bool {
  claim result == (@first <= issue <= @last)

  @standing(issue) is :running | :last_copy
}

// A renewal slip is tucked into the last copy that a reader has paid for.
pub fn Subscription.gets_slip(self, issue: Issue) -> Bool {
  claim result == (issue == @last)
  claim if result { @gets_copy(issue) }

  @standing(issue) == :last_copy
}

test "the first and last issues are both paid for, and only the last has a slip" {
  subscription = Subscription { reader: "Ada", round: 1, first: 3, last: 5 }
  issues: List<Issue> = [2, 3, 4, 5, 6]
  expect issues.filter(issue => subscription.gets_copy(issue)) == [3, 4, 5]
  expect issues.filter(issue => subscription.gets_slip(issue)) == [5]
}
