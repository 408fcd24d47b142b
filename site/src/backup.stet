// The file that she saves, and may open in another browser.
import json { Json }
import ./rules/call_log { CallLog }
import ./rules/chain { StopId }
import ./rules/issue { Issue }
import ./rules/load { BundleSize }
import ./rules/plan { Plan }

// An older file has no issue or bundle size.
pub data Backup {
  plan: Plan,
  log: CallLog,
  next_id: StopId,
  issue: Issue? = none,
  bundle_size: BundleSize? = none,
}

pub Backup is Json { is_saved = true }

pub fn Backup.file_text(self) -> Text { json.encode(self) }

// It's none if the file is damaged or breaks a rule. The plan and the log check their own rules as
// they're read.
pub fn read_backup(text: Str) -> Backup? {
  backup = json.decode_strict<Backup>(text) catch _ { return none }
  helpers = backup.plan.one_offs.filter_map(it => it.helper)
  ids = backup.plan.stops.keys() + backup.log.stops() + helpers
  is_sound =
    ids.all(id => id < backup.next_id) and helpers.all(id => backup.plan.role(id) != :round)
  if is_sound and is_well_named(backup.plan) { backup } else { none }
}

// The forms also refuse names that only look blank or alike, but earlier versions let those in.
fn is_well_named(plan: Plan) -> Bool {
  names = Set.of(plan.stops.map((_, stop) => copy stop.name))
  names.size == plan.stops.size
    and not names.has("")
    and plan.subscriptions.all(it => not it.reader.is_empty())
}
