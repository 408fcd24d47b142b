// What a page test reads from the screen.
import test_tabs { BrowserTab, css }
import ../../rules/chain { StopId }

pub fn labels(tab: BrowserTab) -> List<Text> { tab.texts(css(".label")) }

pub fn label(tab: BrowserTab, id: StopId) -> Text { tab.texts(css("#label-{id}"))[0] }

pub fn bar(tab: BrowserTab) -> Text { tab.texts(css(".prompt"))[0] }

pub fn one_offs(tab: BrowserTab) -> List<Text> { tab.texts(css(".one-offs p")) }

// The stops whose arrows are marked as unusual.
pub fn unusual(tab: BrowserTab) -> List<Text> { tab.texts(css(".spot:has(.unusual) strong")) }

pub fn refusals(tab: BrowserTab) -> List<Text> { tab.texts(css(".refusal")) }

pub fn to_call(tab: BrowserTab) -> List<Text> { tab.texts(css(".call h3")) }

// The totals in the masthead.
pub data Tally { paid: Int, on_their_way: Int, stranded: Int, slips: Int }

pub fn Tally.new(paid: Int, on_their_way: Int, stranded: Int, slips: Int) -> Tally {
  Tally { paid, on_their_way, stranded, slips }
}

pub fn Tally.copies(self) -> (Int, Int, Int) { (@paid, @on_their_way, @stranded) }

pub fn tally(tab: BrowserTab) -> Tally {
  [paid, on_their_way, stranded, slips] = numbers(tab, ".tally dd") else panic("there are four")
  Tally { paid, on_their_way, stranded, slips }
}

// The count beside each stop that nobody supplies.
pub fn loose_ends(tab: BrowserTab) -> List<Int> { numbers(tab, ".loose-end b") }

fn numbers(tab: BrowserTab, selector: Str) -> List<Int> {
  tab.texts(css(selector)).map(text => text.to_int() else panic("it's a number"))
}
