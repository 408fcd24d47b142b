// Checks the list of calls against a plain model of what each stop expects, which knows only what
// the arrows said when it was told.
import test_tabs { BrowserTab, css }
import ../../rules/fixtures { Carrier, Supplier, islet, small_plan, van }
import ../helpers/actions { relink, tap_if_there }
import ../helpers/maps { open_small_plan, small_labels }
import ../helpers/readings { labels, to_call }

with test_tabs

data Heard { name: Text, issue: Int, labels: List<Text> }

type Memory { calls: List<Heard> = [], issue: Int = 49 }

fn Memory.labels_expected_by(self, name: Str) -> List<Text> {
  for issue in reverse 1..=@issue {
    if @calls.last_where(it => it.name == name and it.issue == issue) is some(call) {
      return call.labels
    }
  }

  small_labels
}

fn is_in(label: Str, name: Str) -> Bool {
  label.contains("{name} to ") or label.contains(" to {name}:")
}

// A stranded arrow is red, and is yellow only if its people or its count have changed too.
fn Memory.expects(self, name: Str, label: Str) -> Bool {
  @labels_expected_by(name)
    .any(it => it.replace("Stranded, ", "") == label.replace("Stranded, ", ""))
}

fn Memory.expect_calls(self, tab: BrowserTab) {
  (names, shown) = (small_plan().stops.values().map(stop => copy stop.name), labels(tab))
  misled = names.filter(name => {
    @labels_expected_by(name).filter(it => is_in(it, name)) != shown.filter(it => is_in(it, name))
  })

  expect to_call(tab).sorted() == misled.sorted()

  surprises = shown.filter(it => names.any(name => is_in(it, name) and not @expects(name, it)))
  expect tab.texts(css(".label.changed")) == surprises
}

type Receiver = Int where van <= it <= islet

type Move =
  | next
  | previous
  | relink(Receiver, Supplier)
  | remove(Carrier)
  | undo
  | put_back
  | reload

// She makes a move, and then ticks off some of the calls, each chosen by its place in the list.
data Turn { move: Move, ticks: [u8?; 3] }

fn Memory.make(edit self, tab: BrowserTab, move: Move) {
  if move == :next { @issue += 1 }
  if move == :previous { @issue -= 1 }
  if move == :put_back and tab.is_visible("Put back") { _ = @calls.pop() }

  taps: List<Text> = match move {
    :next => ["Next issue"]
    :previous => ["Previous issue"]
    :relink(to, from) => [css("#label-{to}"), css("#stop-{from}")]
    :remove(id) => [css("#stop-{id}"), "Remove from the map"]
    :undo => if tab.is_enabled("Undo") { ["Undo"] } else { [] }
    :put_back => ["Put back"]
    :reload => return tab.reload()
  }

  for target in taps + ["Cancel", "Close"] { tap_if_there(tab, target) }
}

test "a stop is listed just when it expects something else of the chosen issue" (turns: [Turn; 7]) {
  set_time_limit(240s)
  tab = open_small_plan()
  var memory = Memory {}
  for turn in turns {
    memory.make(tab, turn.move)
    memory.expect_calls(tab)
    for tick in turn.ticks {
      listed = to_call(tab)
      if listed.is_empty() { break }
      name = listed[Int(tick else continue) % listed.size]
      tab.click("Told {name}")
      memory.calls.push(Heard { name, issue: memory.issue, labels: labels(tab) })
    }

    memory.expect_calls(tab)
  }
}
