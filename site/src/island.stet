// The made-up island of Orrasay, which the page starts with. Its phone numbers are in a range
// that's set aside for fiction.
import random
import ./rules/chain { Link, StopId }
import ./rules/issue { Issue }
import ./rules/plan { Plan, printer }
import ./rules/stop { Kind, Stop }
import ./rules/subscription { Subscription }

pub const current_issue: Issue = 49

const given_names = """
  Ailsa Angus Bea Calum Cora Dev Effie Elspeth Fergus Grace Hamish Iona Isla Jun Lachlan Mairi
  Murdo Nell Omar Rhona Rory Sorley Una
  """
const surnames = """
  Baikie Beaton Clouston Drever Flett Gunn Halcro Isbister Kaur Laurenson MacAskill Mowat
  Nicolson Novak Rendall Sinclair Tulloch
  """

pub fn orrasay() -> Plan {
  build() catch _ { panic("the island keeps the rules") }
}

fn build() -> Plan {
  var plan =
    Plan(Stop { kind: :printer, name: "Quay Press", person: "Alec", phone: phone(printer) })

  van = add(edit plan, printer, :van, "Post van", "Morag")
  kirk = add(edit plan, van, :porch, "Kirk porch", "Ishbel")
  add_round(edit plan, kirk, "High Crofts", "Ewan", 44)
  add_round(edit plan, kirk, "Mill Glen", "Priya", 37)
  add_round(edit plan, van, "West Sands", "Callum", 63)

  ferry = add(edit plan, printer, :ferry, "Noon ferry", "Dougie")
  bike = add(edit plan, ferry, :volunteer, "Pier bike", "Finn")
  add_round(edit plan, bike, "Little Orra", "Kirsty", 41)
  add_round(edit plan, bike, "The Light", "Tam", 11)

  shop = add(edit plan, printer, :porch, "Shop porch", "Nadia")
  add_round(edit plan, shop, "Creel Row", "Jean", 88)
  add_round(edit plan, shop, "The Brae", "Sandy", 58)
  plan
}

fn phone(id: StopId) -> Text { "07700 900{114 + id * 37}" }

fn add(edit plan: Plan, from: StopId, kind: Kind, name: Str, person: Str) -> StopId {
  id = plan.stops.size
  plan.add_stop(id, Stop { kind, name, person, phone: phone(id) })
  plan.link(Link { from, to: id })
  id
}

// Some subscriptions have lapsed and some are yet to start, so the counts vary by issue.
fn add_round(edit plan: Plan, from: StopId, name: Str, person: Str, reader_count: Int) {
  round = add(edit plan, from, :round, name, person)
  var dice = random.new(u64(round))
  for _ in 0..reader_count {
    length = 12 * (1 + dice.below(3))
    first = current_issue + 3 - dice.below(length + 6)
    reader = reader_name(plan.subscriptions.size)
    plan.subscribe(Subscription { reader, round, first, last: first + length - 1 })
  }
}

// The lists' sizes are different primes, so no name repeats until every pair has been used.
fn reader_name(number: Size) -> Text {
  (given, family) = (given_names.words().list(), surnames.words().list())
  "{given[number * 7 % given.size]} {family[number * 5 % family.size]}"
}

test "no two readers share a name" {
  readers = orrasay().subscriptions.map(it => it.reader)
  expect readers.size == 342 and Set.of(readers).size == 342
}
