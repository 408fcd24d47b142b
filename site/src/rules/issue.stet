// The magazine is a monthly, and its first issue came out in January 2023.

const first_year = 2023
pub const issues_a_year = 12
pub const last_issue = 9999

const months: List<Text> = [
  "January", "February", "March", "April", "May", "June", "July", "August", "September", "October",
  "November", "December",
]

pub type Issue = Int where 1 <= it <= last_issue, "Give an issue number from 1 to 9999."

pub fn cover_date(issue: Issue) -> Text {
  "{months[(issue - 1) % issues_a_year]} {first_year + (issue - 1) / issues_a_year}"
}

// The issue that's some months later or earlier, or the nearest that there is.
pub fn issue_after(issue: Issue, month_count: i16) -> Issue {
  (issue + month_count).clamp(1, last_issue)
}

expect cover_date(1) == "January 2023"
expect cover_date(48) == "December 2026" and cover_date(49) == "January 2027"
expect issue_after(49, 12) == 61 and issue_after(3, -12) == 1 and issue_after(9998, 12) == 9999
