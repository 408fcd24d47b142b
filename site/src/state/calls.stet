// The calls that are still to be made.
import ../call_script { Comparison, Line, stand_down }
import ../rules/chain { StopId }
import ../rules/plan { Plan }
import ../rules/stop { Stop }
import ./book
import ./delivery

pub data Message { to: Stop, lines: List<Line> }

// A stop that has changed hands has a message for each of its two people.
pub data Call { key id: StopId, message: Message, farewell: Message? }

pub live due: List<Call> = book.log.calls_to_make(book.plan, delivery.issue).map(id => call_to(id))

pub live count = @due.size + @due.count(call => call.farewell is not none)

pub fn is_due(id: StopId) -> Bool { @due.any(call => call.id == id) }

fn call_to(id: StopId) -> Call {
  (plan, log) = (book.plan, book.log)
  known = log.known_to(id)
  comparison = Comparison { known, plan, issue: delivery.issue, bundle_size: delivery.bundle_size }
  people = log.people_to_ring(plan, id)
  Call {
    id,
    message: Message { to: people[0], lines: comparison.script(id) },
    farewell: people.get(1).map(to => Message { to, lines: stand_down(people[0]) }),
  }
}

// The last call that was ticked off, with what that person knew before it.
pub data Ticked { id: StopId, name: Text, knew: Plan, revision: Int }

var ticked: Ticked? = none

// A slip of the thumb can be put right, until the plan changes.
pub live last_ticked: Ticked? = if @ticked?.revision == book.revision { @ticked } else { none }

pub fn tick_off(call: Call) {
  knew = book.log.known_to(call.id)
  @ticked = Ticked { id: call.id, name: call.message.to.name, knew, revision: book.revision }
  book.record_call(call.id, book.plan)
}

pub fn put_back() {
  mistake = @last_ticked else return
  book.record_call(mistake.id, mistake.knew)
  @ticked = none
}
