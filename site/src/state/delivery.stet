// Which issue is being delivered, and how it's bundled. These choose how the plan is counted, and
// aren't changes to it.
import storage
import ../island
import ../rules/issue { Issue }
import ../rules/load { BundleSize }

// They're kept in the same way as the book, in storing.stet.
live inherited_issue = storage.slot<Issue>("issue", island.current_issue)
live inherited_size = storage.slot<BundleSize>("bundle size", 20)
live saved_issue = storage.slot<Issue>("issue", @inherited_issue.value, area: :unsent)
live saved_size = storage.slot<BundleSize>("bundle size", @inherited_size.value, area: :unsent)

pub live issue: Issue = @saved_issue.value
pub live bundle_size: BundleSize = @saved_size.value

// It's for `book.choose_issue`, since the book may have something to save first.
internal fn set_issue(chosen: Issue) { @saved_issue.set(chosen) }

pub fn choose_bundle_size(chosen: BundleSize) { @saved_size.set(chosen) }
