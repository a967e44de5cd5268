// Floors for tests, drawn as text. A # is a booth, and any other character is open floor.
import ./floor { Floor }
import ./grid { Grid, Square }
import ./hall { Exit, Hall }
import ./limits { Limits }
import ./plan { Plan }
import ./rect { Rect }
import ./routes { Routes }

pub fn at(x: Int, y: Int) -> Square { Square { x, y } }

pub fn rect(x: Int, y: Int, width: Int, depth: Int) -> Rect { Rect { x, y, width, depth } }

pub fn floor_of(sketch: [Str]) -> Floor {
  var squares = Grid.new(sketch[0].size, sketch.size, true)
  for square in marked(sketch, '#') { squares.set(square, false) }
  Floor { squares }
}

pub fn marked(sketch: [Str], mark: u8) -> List<Square> {
  var found = List<Square>()
  for y, row in sketch {
    for x, byte in row.bytes {
      if byte == mark { found.push(at(x, y)) }
    }
  }

  found
}

// The routes to the exits that are marked A and B.
pub fn exits_of(sketch: [Str]) -> List<Routes> {
  "AB".bytes.map(mark => Routes(floor_of(sketch), marked(sketch, mark)))
}

// A hall that's small enough to check by hand, with ten visitors on each of its 30 open squares.
//
//     A............B
//      1111..222222
//      1111..222222
//      1111..222222
//      333333444455
//      ............   This row is sealed off.
pub fn small_show() -> Plan {
  var plan = Plan(Hall { width: 12, depth: 6 })
  plan.visitors = 300
  plan.limits = Limits {
    walk: 9,
    dead_end: 3,
    people_per_door: 120,
    narrowest_aisle: 1,
    widest_mouth: 2,
  }

  plan.place_exit(Exit { letter: :a, wall: :west, start: 0, doors: 1 })
  plan.place_exit(Exit { letter: :b, wall: :east, start: 0, doors: 1 })
  for area in [
    rect(0, 1, 4, 3), rect(6, 1, 6, 3), rect(0, 4, 6, 1), rect(6, 4, 4, 1), rect(10, 4, 2, 1),
  ] {
    plan.add(:booth, area)
  }

  plan
}
