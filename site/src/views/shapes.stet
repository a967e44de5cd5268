// Turns squares into SVG paths. One unit of the drawing is one meter.
import ../rules/floor { meter }
import ../rules/grid { Square }
import ../rules/hall { Hall }
import ../rules/signs { sign_scale }
import ../rules/survey { Outcome }

// The room round the hall, for the doors and their signs.
pub fn margin(hall: Hall) -> F64 { 4.0 * sign_scale(hall) }

pub const band_meters = 5

// The floor that goes to one exit from about one distance. `step` counts outward from 0.
pub data Band { exit: Size, step: Int, path: Text }

pub fn bands(outcome: Outcome) -> List<Band> {
  var squares = Map<(Size, Int), List<Square>>()
  for square in outcome.walks.squares_where(walk => walk is not none) {
    walk = outcome.walks.at(square) else continue
    squares.get_or_insert((walk.exit, (walk.length - 1) / (band_meters * meter)), []).push(square)
  }

  squares.map(((exit, step), members) => Band { exit, step, path: area_path(members) })
}

// Neighbors in a row are drawn as one strip, which keeps the path short.
pub fn area_path(squares: [Square]) -> Text {
  sorted = squares.sorted_by(square => (square.y, square.x))
  var path = "", length = 0
  for i, square in sorted {
    length += 1
    if sorted.get(i + 1) == square.plus(1, 0) { continue }
    path.add("M{square.x + 1 - length} {square.y}h{length}v1h-{length}z")
    length = 0
  }

  path
}

// Pins and labels grow with the hall, so that they stay legible.
pub fn label_scale(hall: Hall) -> F64 {
  max(max(F64(hall.width) / 55.0, F64(hall.depth) / 40.0), 0.5)
}

// Door leaves as an architect draws them, centered on the origin and swinging north in pairs.
pub fn door_swings(doors: Int) -> Text {
  var path = ""
  for door in 0..doors {
    left = F64(door) - F64(doors) / 2.0
    path.add(
      if door % 2 == 0 { "M{left} 0v-1a1 1 0 0 1 1 1" } else { "M{left + 1.0} 0v-1a1 1 0 0 0 -1 1" }
    )
  }

  path
}
