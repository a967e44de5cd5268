// Floors for tests, drawn as text. A # is a booth, and any other character is open floor.
import ./floor { Floor }
import ./grid { Grid, Square }

pub fn at(x: Int, y: Int) -> Square { Square { x, y } }

pub fn floor_of(sketch: [Str]) -> Floor {
  var squares = Grid.new(sketch[0].size, sketch.size, true)
  for square in marked(sketch, '#') { squares.set(square, false) }
  Floor { squares }
}

pub fn marked(sketch: [Str], mark: u8) -> List<Square> {
  var found = List<Square>()
  for y, row in sketch {
    for x, byte in row.bytes {
      if byte == mark { found.push(at(x, y)) }
    }
  }

  found
}

pub type Small = Int where 0 <= it < 7

// A floor of seven squares by seven, for generated tests.
pub fn floor_without(taken: [(Small, Small)]) -> Floor {
  var squares = Grid.new(7, 7, true)
  for (x, y) in taken { squares.set(at(x, y), false) }
  Floor { squares }
}
