// Which issue is being delivered, and how it's bundled. These choose how the plan is counted, and
// aren't changes to it.
import storage
import ../island
import ../rules/issue { Issue }
import ../rules/load { BundleSize }

live saved_issue = storage.slot<Issue>("issue", island.current_issue)
live saved_bundle_size = storage.slot<BundleSize>("bundle size", 20)

pub live issue: Issue = @saved_issue.value
pub live bundle_size: BundleSize = @saved_bundle_size.value

pub fn choose_issue(chosen: Issue) { @saved_issue.set(chosen) }

pub fn choose_bundle_size(chosen: BundleSize) { @saved_bundle_size.set(chosen) }
