// The manager's book: her plan and her log of calls, which are kept in the browser.
import json { Json }
import storage
import ../island
import ../rules/call_log { CallLog }
import ../rules/chain { StopId }
import ../rules/plan { Plan }

// `next_id` is outside the plan so that Undo can't wind it back. A new stop could otherwise take
// the id of an old one, and the log would say that it had been called.
pub data Book is Json { plan: Plan, log: CallLog, next_id: StopId }

pub fn Book.new(plan: Plan) -> Book {
  Book { plan, log: CallLog(plan), next_id: 1 + (plan.stops.keys().max() else 0) }
}

live saved = storage.slot("book", Book(island.orrasay()))

pub live plan = @saved.value.plan
