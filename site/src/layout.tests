import ./rules/counts { is_stranded }
import ./rules/fixtures { Edit, edited_plan, newcomer, small_plan }

type Room = Int where 300 <= it <= 2000

// Whether the inside of a stop or its label meets the box or the line between two points.
fn meets(spot: Spot, a: Point, b: Point) -> Bool {
  left = if spot.id == printer { spot.corner.x } else { spot.corner.x - label_reach }
  left < max(a.x, b.x)
    and min(a.x, b.x) < spot.corner.x + stop_width
    and spot.corner.y < max(a.y, b.y)
    and min(a.y, b.y) < spot.corner.y + row_height
}

test "each stop is drawn once, and only the stranded are in the band" (
  edits: List<Edit>,
  room: Room,
) {
  plan = edited_plan(edits)
  layout = arrange(plan, room)
  expect layout.spots.map(spot => spot.id).sorted() == plan.stops.keys().sorted()
  for spot in layout.spots {
    has_links = plan.chain.links().any(link => link.from == spot.id or link.to == spot.id)
    expect (spot.corner.y < layout.stranded_height)
      == (is_stranded(plan, spot.id) and (has_links or plan.role(spot.id) == :round))
    expect spot.corner.x + stop_width <= layout.width
      and spot.corner.y + row_height <= layout.height
  }
}

test "no stop or label is covered by another, or by an arrow" (edits: List<Edit>, room: Room) {
  spots = arrange(edited_plan(edits), room).spots
  for spot in spots {
    near = Point { x: spot.corner.x - label_reach, y: spot.corner.y }
    far = Point { x: spot.corner.x + stop_width, y: spot.corner.y + row_height }
    for other in spots.filter(it => it.id != spot.id) {
      expect not meets(other, near, far)
      for i in 1..spot.route.size { expect not meets(other, spot.route[i - 1], spot.route[i]) }
    }
  }
}

test "a tab has clear room around it, with no other stop, label or arrow there" (
  edits: List<Edit>,
  room: Room,
  wanted: [Bool; 12],
) {
  plan = edited_plan(edits)
  tabbed = plan.stops.keys().filter(id => wanted[id] and plan.supplier(id) is not none)
  layout = arrange(plan, room, tabbed: tabbed)
  for spot in layout.spots.filter(it => tabbed.has(it.id)) {
    // This is the label's whole width, from its top to 12 pixels above the tab.
    near = Point { x: spot.corner.x - label_reach, y: spot.corner.y - 28 }
    far = Point { x: near.x + label_width, y: spot.corner.y }
    for other in layout.spots {
      expect not meets(other, near, far)
      for i in 1..other.route.size {
        (a, b) = (other.route[i - 1], other.route[i])
        expect max(a.x, b.x) < near.x
          or far.x < min(a.x, b.x)
          or max(a.y, b.y) < near.y
          or far.y < min(a.y, b.y)
      }
    }
  }
}

test "each arrow runs from the supplier to the receiver" (edits: List<Edit>, room: Room) {
  plan = edited_plan(edits)
  spots = Map.of(arrange(plan, room).spots, spot => (spot.id, spot))
  for id, spot in spots {
    expect spot.route.is_empty() == (plan.supplier(id) is none)
    from = spots[plan.supplier(id) else continue].corner
    expect 0 <= spot.route[0].x - from.x <= stop_width
      and 0 <= spot.route[0].y - from.y <= row_height
    expect spot.route.last() == Point { x: spot.corner.x, y: spot.corner.y + row_height / 2 }
  }
}

test "the diagram grows taller to fit a phone" {
  (wide, narrow) = (arrange(small_plan(), 1000), arrange(small_plan(), 400))
  expect 900 < wide.width <= 1000 and narrow.width <= 400
  expect narrow.height > wide.height
}

test "carriers who have no links share a row if there's room" {
  plan = edited_plan([:add(newcomer), :add(newcomer + 1), :add(newcomer + 2), :add(newcomer + 3)])
  expect arrange(plan, 1000).spots[..5].map(spot => spot.corner.y) == [0, 0, 0, 88, 176]
  expect arrange(plan, 400).spots[..5].map(spot => spot.corner.y) == [0, 88, 176, 264, 352]
}
