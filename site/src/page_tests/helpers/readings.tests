// What a page test reads from the screen.
import test_tabs { BrowserTab, css }
import ../../rules/chain { StopId }

pub fn labels(tab: BrowserTab) -> List<Text> { tab.texts(css(".label")) }

pub fn label(tab: BrowserTab, id: StopId) -> Text { tab.texts(css("#label-{id}"))[0] }

pub fn bar(tab: BrowserTab) -> Text { tab.texts(css(".prompt"))[0] }

pub fn one_offs(tab: BrowserTab) -> List<Text> { tab.texts(css(".one-offs p")) }

// The stops whose arrows are marked as unusual.
pub fn unusual(tab: BrowserTab) -> List<Text> { tab.texts(css(".spot:has(.unusual) strong")) }

pub fn refusals(tab: BrowserTab) -> List<Text> { tab.texts(css(".refusal")) }

pub fn to_call(tab: BrowserTab) -> List<Text> { tab.texts(css(".call h3")) }

// The paid copies, those on their way, those stranded, and the renewal slips.
pub fn tally(tab: BrowserTab) -> Text { tab.texts(css(".tally dd")).join(" ") }
