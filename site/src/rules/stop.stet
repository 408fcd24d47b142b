// A stop is any pair of hands that copies go through: the printer, a carrier or a round.
import json { Json }

pub type Role = source | carrier | round

pub table Kind | label: Str  | role: Role {
  printer      | "Printer"   | :source
  van          | "Van"       | :carrier
  ferry        | "Ferry"     | :carrier
  porch        | "Porch"     | :carrier
  volunteer    | "Volunteer" | :carrier
  round        | "Round"     | :round
}

// What tells one of a stop's people from another. It starts as their name, and stays the same if
// that's corrected.
pub type Identity = Text

// `person` is who picks up the phone, and may be blank, as `phone` may.
pub data Stop is Json {
  kind: Kind,
  name: Text,
  person: Text = "",
  phone: Text = "",
  known_as: Identity? = none,
}

pub fn Stop.identity(self) -> Identity { @known_as else @person }

pub fn Stop.with_identity(self, identity: Identity) -> Stop {
  claim result.identity() == identity

  Stop { ..self, known_as: if @person == identity { none } else { identity } }
}

pub fn Stop.can_be_reached(self) -> Bool { not @person.is_empty() or not @phone.is_empty() }

pub fn Stop.contact(self) -> Text {
  number: Str = if @phone.is_empty() { "no phone number" } else { @phone }
  if @person.is_empty() { number } else { "{@person} · {number}" }
}
