// What to say on the phone: how a person's duties differ from what they were last told.
import ./rules/chain { StopId }
import ./rules/duties { Duties, Handover, Party, duties_of }
import ./rules/issue { Issue }
import ./rules/load { BundleSize }
import ./rules/plan { Plan }
import ./wording { name_of, spoken }

pub data Comparison { known: read Plan, plan: read Plan, issue: Issue, bundle_size: BundleSize }

pub fn Comparison.script(self, id: StopId) -> List<Text> {
  (was, now) = (duties_of(@known, id, @issue), duties_of(@plan, id, @issue))
  if was == now { return [] }
  if not @plan.stops.has(id) {
    return ["You're off the map, with nothing to collect or hand on."]
  }

  var lines = List<Text>()
  if now.is_stranded { lines.push("You're stranded: no copies are coming for now.") }
  if was.is_stranded and not now.is_stranded { lines.push("You're linked to the printer now.") }
  if was.pickup != now.pickup { lines.push(@pickup_line(was.pickup, now.pickup)) }
  lines + @drop_lines(was, now)
}

fn Comparison.pickup_line(self, was: Handover?, now: Handover?) -> Text {
  match (was, now) {
    (some(before), some(after)) if before.from != after.from =>
      "Collect from {@who(after.from)}, not {@who(before.from)}: {@amount(after, was)}."
    (_, some(after)) => "Collect from {@who(after.from)}: {@amount(after, was)}."
    (some(before), none) => "Don't wait for {@who(before.from)}."
    (none, none) => panic("the pickup has changed")
  }
}

fn Comparison.drop_lines(self, was: Duties, now: Duties) -> List<Text> {
  var lines = List<Text>()
  for drop in now.drops {
    before = was.drops.first_where(it => it.to.id == drop.to.id)
    if before != drop {
      lines.push("Hand to {@who(drop.to)}: {@amount(drop, before)}.")
    }
  }

  for drop in was.drops {
    is_kept = now.drops.any(it => it.to.id == drop.to.id)
    if not is_kept { lines.push("Nothing for {@who(drop.to)} now.") }
  }

  lines
}

fn Comparison.amount(self, now: Handover, was: Handover?) -> Text {
  load = spoken(now.load, @bundle_size)
  before = was else return load
  if before.load == now.load { load } else { "{load} (was {spoken(before.load, @bundle_size)})" }
}

fn Comparison.who(self, party: Party) -> Text {
  name = if @plan.stops.has(party.id) {
    name_of(@plan, party.id)
  } else {
    name_of(@known, party.id)
  }

  if party.person.is_empty() { name } else { "{name} ({party.person})" }
}
