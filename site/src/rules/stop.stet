// A stop is any pair of hands that copies go through: the printer, a carrier or a round.
import json { Json }

pub type Role = source | carrier | round

pub table Kind | label: Str  | role: Role {
  printer      | "Printer"   | :source
  van          | "Van"       | :carrier
  ferry        | "Ferry"     | :carrier
  porch        | "Porch"     | :carrier
  volunteer    | "Volunteer" | :carrier
  round        | "Round"     | :round
}

// `person` is who picks up the phone, and may be blank, as `phone` may.
pub data Stop is Json { kind: Kind, name: Text, person: Text = "", phone: Text = "" }

pub fn Stop.contact(self) -> Text {
  number: Str = if @phone.is_empty() { "no phone number" } else { @phone }
  if @person.is_empty() { number } else { "{@person} · {number}" }
}
