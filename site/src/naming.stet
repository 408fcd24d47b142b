// Stops are spoken of by name on the phone, so the form gives no two the same one.
import text_search
import unicode
import ./rules/chain { StopId }
import ./rules/plan { Plan }
import ./rules/stop { Kind }

// The words of what was typed that can be seen, with one space between them.
pub fn tidy(typed: Str) -> Text {
  unicode.words(typed).filter(word => not visible_part(word).is_empty()).join(" ")
}

fn visible_part(text: Str) -> Text {
  unicode.split_where(text, unicode.is_default_ignorable).join("")
}

fn key_of(name: Str) -> Text { text_search.fold(visible_part(tidy(name))) }

pub fn is_taken(plan: Plan, name: Str, apart_from: StopId? = none) -> Bool {
  plan.stops.any((id, stop) => id != apart_from and key_of(stop.name) == key_of(name))
}

// A name for a stop that's added in a hurry.
pub fn spare_name(plan: Plan, kind: Kind) -> Text {
  var number = 1
  while is_taken(plan, "{kind.label} {number}") { number += 1 }
  "{kind.label} {number}"
}
