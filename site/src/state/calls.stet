// The calls that are still to be made.
import ../call_script { Comparison, Line, stand_down }
import ../rules/briefing { Briefing }
import ../rules/chain { StopId }
import ../rules/issue { Issue }
import ../rules/stop { Stop }
import ./book
import ./delivery
import ./lapsing { lapsing }

pub data Message { to: Stop, heading: Text, lines: List<Line> }

// A stop that has changed hands has a message for each of its two people.
pub data Call { key id: StopId, message: Message, farewell: Message? }

pub live due: List<Call> = book.log.calls_to_make(book.map, delivery.issue).map(id => call_to(id))

pub live count = @due.size + @due.count(call => call.farewell is not none)

pub fn is_due(id: StopId) -> Bool { @due.any(call => call.id == id) }

fn call_to(id: StopId) -> Call {
  (plan, log, issue) = (book.map, book.log, delivery.issue)
  expected = log.expected_by(id, issue)
  comparison = Comparison { expected, plan, log, issue, bundle_size: delivery.bundle_size }
  (people, heading) = (log.people_to_ring(plan, id, issue), comparison.heading(id))
  Call {
    id,
    message: Message { to: people[0], heading, lines: comparison.script(id) },
    farewell: people.get(1).map(to => Message { to, heading, lines: stand_down(people[0]) }),
  }
}

// The last call that was ticked off, with what that stop had been told of the issue before it.
pub data Ticked { id: StopId, name: Text, issue: Issue, knew: Briefing? }

live ticked = lapsing<Ticked>()

// A slip of the thumb can be put right in its own issue, until the plan changes.
pub live last_ticked: Ticked? = if @ticked.value?.issue == delivery.issue {
  @ticked.value
} else {
  none
}

pub fn tick_off(call: Call) {
  (id, shown, issue) = (call.id, book.map, delivery.issue)
  knew = book.log.told(id, issue)
  @ticked.set(Ticked { id, name: call.message.to.name, issue, knew })
  book.change_log(it => it.tell(id, shown, issue))
}

pub fn put_back() {
  mistake = @last_ticked else return
  book.change_log(it => it.record(mistake.id, mistake.issue, mistake.knew))
  @ticked.set(none)
}
