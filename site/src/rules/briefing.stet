// What one stop is told of one issue. It holds just their own part, since a plan is too large to
// keep for every call.
import json { Json }
import ./chain { StopId }
import ./duties { Duties, duties_of }
import ./issue { Issue }
import ./plan { Plan }
import ./stop { Stop }

// `stop` is who was told, and `names` has those that they meet, for when any has left the map.
pub data Briefing is Json { duties: Duties, stop: Stop?, names: Map<StopId, Text> }
  where (stop is not none or duties.is_idle()) and duties.neighbors().all(id => names.has(id))

pub const off_the_map = Briefing {
  duties: Duties { pickup: none, drops: [], is_stranded: true },
  stop: none,
  names: Map(),
}

pub fn briefing_of(plan: Plan, id: StopId, issue: Issue) -> Briefing {
  claim result.duties == duties_of(plan, id, issue) and result.stop == plan.stops.get(id)

  duties = duties_of(plan, id, issue)
  names = Map.of(duties.neighbors(), other => (other, copy plan.stops[other].name))
  Briefing { duties, stop: plan.stops.get(id), names }
}
