// Where each trouble spot's numbered pin is drawn.
import ../rules/grid { Grid, Square }
import ../rules/hall { Hall }
import ../rules/rect { Rect }
import ../rules/trouble { Trouble }
import ./shapes { label_scale }

// A pin that would cover an earlier one moves along its own spot, or else to a square nearby. It
// stays put if they're all taken, since a pin that's far away would mislead.
pub fn pin_places(trouble: [Trouble], hall: Hall) -> List<Square> {
  spacing = 2.0 * label_scale(hall)
  reach = spacing.ceil().to_int() else panic("a pin is a few meters wide")
  var free = Grid.new(hall.width, hall.depth, true), places = List<Square>()
  for spot in trouble {
    place = nearest_free(free, spot.squares, spot.pin)
      else nearest_free(free, around(spot.pin, 3 * reach), spot.pin)
      else spot.pin
    for square in around(place, reach) {
      if free.has(square) and F64(squared_distance(square, place)) < spacing * spacing {
        free.set(square, false)
      }
    }

    places.push(place)
  }

  places
}

fn nearest_free(free: Grid<Bool>, squares: [Square], to: Square) -> Square? {
  squares.filter(it => free.has(it) and free.at(it)).min_by(it => squared_distance(it, to))
}

fn around(square: Square, reach: Int) -> List<Square> {
  Rect.between(square.plus(-reach, -reach), square.plus(reach, reach)).squares()
}

fn squared_distance(a: Square, b: Square) -> Int { (a.x - b.x).pow(2) + (a.y - b.y).pow(2) }
