// What to say on the phone: how a person's duties differ from what they were last told.
import ./naming { is_taken }
import ./rules/briefing { Briefing }
import ./rules/call_log { CallLog }
import ./rules/chain { StopId }
import ./rules/counts { is_idle }
import ./rules/duties { Duties, Handover, Party, duties_of }
import ./rules/issue { Issue }
import ./rules/load { BundleSize }
import ./rules/plan { Plan }
import ./rules/stop { Stop }
import ./wording { name_of, spoken }

pub data Comparison {
  expected: read Briefing,
  plan: read Plan,
  log: read CallLog,
  issue: Issue,
  bundle_size: BundleSize,
}

// `earlier` is the amount that they were expecting, if it's different.
pub data Line { instruction: Text, amount: Text? = none, earlier: Text? = none }

pub fn Line.sentence(self) -> Text {
  amount = @amount else return "{@instruction}."
  earlier = @earlier else return "{@instruction}: {amount}."
  "{@instruction}: {amount} (was {earlier})."
}

fn say(instruction: Str) -> Line { Line { instruction } }

// How each text about a stop begins, since one person may have several stops.
pub fn Comparison.heading(self, id: StopId) -> Text {
  name = @plan.stops.get(id)?.name
    else @former(@expected.stop?.name else panic("a stop that's gone was told something"))
  "No. {@issue}, {name} (The Tern)."
}

pub fn Comparison.script(self, id: StopId) -> List<Line> {
  (was, now) = (@expected.duties, duties_of(@plan, id, @issue))
  if was == now { return [] }
  if not @plan.stops.has(id) {
    return [say("You're off the map, with nothing to collect or hand on")]
  }

  if is_idle(@plan, id) { return [say("You're not needed for No. {@issue}")] }

  var lines = List<Line>()
  if now.is_stranded {
    lines.push(say("You're stranded: no copies are coming for now"))
  }

  if was.is_stranded and not now.is_stranded { lines.push(say("You're on the delivery route now")) }
  if was.pickup != now.pickup { lines.push(@pickup_line(was.pickup, now.pickup)) }
  lines + @drop_lines(was, now)
}

// What to say to whoever had this stop before. They may still have another.
pub fn stand_down(stop: Stop) -> List<Line> {
  successor: Str = if stop.person.is_empty() { "someone else" } else { stop.person }
  [say("You're not needed for {stop.name}, since {successor} is taking over")]
}

fn Comparison.pickup_line(self, was: Handover?, now: Handover?) -> Line {
  match (was, now) {
    (some(before), some(after)) if before.from != after.from =>
      @with_amount("Collect from {@who(after.from)}, not {@who(before.from)}", after, was)
    (_, some(after)) => @with_amount("Collect from {@who(after.from)}", after, was)
    (some(before), none) => say("Don't wait for {@who(before.from)}")
    (none, none) => panic("the pickup has changed")
  }
}

fn Comparison.drop_lines(self, was: Duties, now: Duties) -> List<Line> {
  var lines = List<Line>()
  for drop in now.drops {
    before = was.drops.first_where(it => it.to.id == drop.to.id)
    if before != drop {
      lines.push(@with_amount("Hand to {@who(drop.to)}", drop, before))
    }
  }

  for drop in was.drops {
    is_kept = now.drops.any(it => it.to.id == drop.to.id)
    if not is_kept { lines.push(say("Nothing for {@who(drop.to)} now")) }
  }

  lines
}

fn Comparison.with_amount(self, instruction: Str, now: Handover, was: Handover?) -> Line {
  var line = Line { instruction, amount: spoken(now.load, @bundle_size) }
  if was is some(before) and before.load != now.load {
    line.earlier = spoken(before.load, @bundle_size)
  }

  line
}

fn Comparison.who(self, party: Party) -> Text {
  (name, person) = (@name_for(party.id), @log.name_of(@plan, party))
  if person.is_empty() { name } else { "{name} ({person})" }
}

fn Comparison.name_for(self, id: StopId) -> Text {
  if @plan.stops.has(id) { name_of(@plan, id) } else { @former(@expected.names[id]) }
}

// Once a stop is off the map, another may take its name.
fn Comparison.former(self, name: Str) -> Text {
  if is_taken(@plan, name) { "the old {name}" } else { name }
}
