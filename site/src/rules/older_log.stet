// The log of calls as earlier versions saved it. It has the plan that each stop was last told of,
// and doesn't say for which issue.
import json { Json }
import ./call_log { CallLog }
import ./chain { StopId }
import ./duties { Party }
import ./issue { Issue }
import ./plan { Plan }

pub data SharedPlan is Json { plan: Plan, told: List<StopId> }

// Everyone knows `agreed`, apart from those who are in a later briefing.
pub data OlderLog is Json {
  agreed: Plan,
  briefings: List<SharedPlan>,
  phones: Map<Party, Text> = Map(),
}

// What each stop knew counts as told for this issue.
pub fn OlderLog.dated(self, plan: Plan, issue: Issue) -> CallLog {
  var log = CallLog(@agreed, phones: @phones)
  for id in Set.of(
    plan.stops.keys() + @agreed.stops.keys() + @briefings.flat_map(it => copy it.told)
  ) {
    known = @briefings.first_where(it => it.told.has(id))?.plan else @agreed
    log.tell(id, known, issue)
  }

  log
}
