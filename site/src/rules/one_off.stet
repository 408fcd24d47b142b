// A change to the usual map that's for one issue only.
import json { Json }
import ./chain { StopId }
import ./issue { Issue }

pub type Change = absence | link

// `helper` is the cover for an absence, or the supplier for a link, and is none for Nobody. They
// may since have left the map. `number` tells one-offs apart, and is lower for an older one.
pub data OneOff is Json {
  key number: Int,
  issue: Issue,
  change: Change,
  stop: StopId,
  helper: StopId?,
}

pub fn OneOff.is_absence_of(self, id: StopId) -> Bool { @change == :absence and @stop == id }

// Whether the two make the same change, whichever issues they're in.
pub fn OneOff.is_like(self, other: OneOff) -> Bool {
  @change == other.change and @stop == other.stop and @helper == other.helper
}

// The two lists make the same changes in the same order.
pub spec fn are_alike(a: [OneOff], b: [OneOff]) -> Bool {
  a.size == b.size and every i in 0..a.size {
    a[i].change == b[i].change and a[i].stop == b[i].stop and a[i].helper == b[i].helper
  }
}

pub spec fn are_distinct(one_offs: [OneOff]) -> Bool {
  every later in 0..one_offs.size {
    every earlier in 0..later { one_offs[earlier].number != one_offs[later].number }
  }
}

pub fn OneOff.with_heir(self, leaving: StopId, heir: StopId) -> OneOff {
  claim result == if @helper == leaving { OneOff { ..self, helper: heir } } else { self }

  OneOff { ..self, helper: if @helper == leaving { heir } else { @helper } }
}
