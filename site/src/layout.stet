// Where each stop and arrow goes. A stop's receivers fan out to its right if they all fit there,
// and are otherwise tucked in beneath it. So a narrow screen gets a taller diagram, and not smaller
// words. Sizes are in pixels, at the normal size of text.
import ./rules/chain { StopId }
import ./rules/counts { is_idle, receivers, unsupplied }
import ./rules/plan { Plan, printer }

pub const stop_width = 160
pub const label_width = 112
pub const row_height = 72

// From the left edge of a stop's label, past the arrowhead, to the stop itself.
pub const label_reach = label_width + 22

const row_gap = 16
const tab_height = 16
const fork_width = 32
const indent = 20
const elbow_height = 14
const stranded_heading_height = 52

pub data Point { x: Int, y: Int }

// `corner` is the top left one. `route` is the path of the arrow that leads here, if there is one.
pub data Spot { key id: StopId, corner: Point, route: List<Point> = [] }

// The spots are in reading order. The stranded ones come first, in a band along the top, and
// then the carriers who have no links.
pub data Layout { spots: List<Spot>, width: Int, height: Int, stranded_height: Int }

type Sheet { room: Int, tabbed: [StopId], spots: List<Spot> = [], next_y: Int = 0 }

// `tabbed` has the stops with a tab on top of their label, which gets room of its own.
pub fn arrange(plan: Plan, room: Int, tabbed: [StopId] = []) -> Layout {
  var sheet = Sheet { room, tabbed }
  stranded_height = sheet.place_stranded(plan)
  sheet.place_idle(plan)
  sheet.place_printer(plan)
  width = stop_width + fork_width / 2 + (sheet.spots.map(spot => spot.corner.x).max() else 0)
  Layout { spots: sheet.spots, width, height: sheet.next_y, stranded_height }
}

// Returns the height of the band.
fn Sheet.place_stranded(edit self, plan: Plan) -> Int {
  heads = unsupplied(plan).filter(id => not is_idle(plan, id))
  if heads.is_empty() { return 0 }
  @next_y = stranded_heading_height
  for id in heads { _ = @place(plan, id, fork_width + label_reach) }
  @next_y += row_gap * 2
  @next_y - row_gap * 2
}

// They have no arrows, so they stand side by side, as many to a row as fit.
fn Sheet.place_idle(edit self, plan: Plan) {
  pitch = fork_width + label_reach + stop_width
  for row in plan.stops.keys().filter(id => is_idle(plan, id)).chunks(max(@room / pitch, 1)) {
    for column, id in row {
      @spots.push(Spot { id, corner: Point { x: (column + 1) * pitch - stop_width, y: @next_y } })
    }

    @next_y += row_height + row_gap
  }
}

// The printer has no label beside it, so its arrows can drop straight down.
fn Sheet.place_printer(edit self, plan: Plan) {
  @spots.push(Spot { id: printer, corner: Point { x: 0, y: @next_y } })
  start = Point { x: fork_width / 2, y: @next_y + row_height }
  @next_y += row_height + row_gap
  @tuck_receivers(plan, printer, start, fork_width + label_reach)
}

// Places a stop and all that's downstream of it, and returns its position in `spots`.
fn Sheet.place(edit self, plan: Plan, id: StopId, x: Int) -> Size {
  if @tabbed.has(id) { @next_y += tab_height }
  position = @spots.size
  @spots.push(Spot { id, corner: Point { x, y: @next_y } })
  if receivers(plan, id).is_empty() {
    @next_y += row_height + row_gap
  } else if x + fanned_width(plan, id) <= @room {
    @fan_receivers(plan, position)
  } else {
    start = Point { x: x + stop_width / 2, y: @next_y + row_height }
    @next_y += row_height + elbow_height + row_gap
    @tuck_receivers(plan, id, start, x + indent)
  }

  position
}

fn fanned_width(plan: Plan, id: StopId) -> Int {
  widest = receivers(plan, id).map(to => fanned_width(plan, to)).max() else return stop_width
  stop_width + fork_width + label_reach + widest
}

fn Sheet.fan_receivers(edit self, plan: Plan, position: Size) {
  right = @spots[position].corner.x + stop_width
  var placed = List<Size>()
  for to in receivers(plan, @spots[position].id) {
    placed.push(@place(plan, to, right + fork_width + label_reach))
  }

  y = (@spots[placed[0]].corner.y + @spots[placed[placed.size - 1]].corner.y) / 2
  @spots[position].corner.y = y
  start = Point { x: right, y: y + row_height / 2 }
  for at in placed { @spots[at].connect(start, start.y) }
}

fn Sheet.tuck_receivers(edit self, plan: Plan, id: StopId, start: Point, x: Int) {
  for to in receivers(plan, id) {
    at = @place(plan, to, x)
    @spots[at].connect(start, start.y + elbow_height)
  }
}

// Every route has five points, so that the browser can slide any one into another.
fn Spot.connect(edit self, start: Point, elbow_y: Int) {
  trunk_x = @corner.x - label_reach - fork_width / 2
  end = Point { x: @corner.x, y: @corner.y + row_height / 2 }
  @route = [
    start,
    Point { x: start.x, y: elbow_y },
    Point { x: trunk_x, y: elbow_y },
    Point { x: trunk_x, y: end.y },
    end,
  ]
}
