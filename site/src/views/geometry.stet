// Turns the layout's points into CSS lengths and SVG paths.
import ../layout { Point }

const corner_radius = 10
const head_length = 15

// The diagram is sized in ems, so it grows with the browser's size of text.
pub fn ems(pixels: Int) -> F64 { F64(pixels) / 16.0 }

// A route with rounded corners, which stops inside its arrowhead.
pub fn shaft(route: [Point]) -> Text {
  var path = "M{route[0].x} {route[0].y}"
  for i in 1..route.size - 1 {
    corner = route[i]
    (before, after) = (toward(corner, route[i - 1]), toward(corner, route[i + 1]))
    path.add(" L{before.x} {before.y} Q{corner.x} {corner.y} {after.x} {after.y}")
  }

  tip = route[route.size - 1]
  "{path} L{tip.x - head_length + 1} {tip.y}"
}

pub fn arrowhead(tip: Point) -> Text { "M{tip.x} {tip.y} l-{head_length} -10 v20 z" }

fn toward(from: Point, to: Point) -> Point {
  Point {
    x: from.x + ((to.x - from.x) / 2).clamp(-corner_radius, corner_radius),
    y: from.y + ((to.y - from.y) / 2).clamp(-corner_radius, corner_radius),
  }
}

expect shaft([Point { x: 0, y: 0 }, Point { x: 0, y: 50 }, Point { x: 100, y: 50 }])
  == "M0 0 L0 40 Q0 50 10 50 L86 50"
