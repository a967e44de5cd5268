// Floors for tests, drawn as text. A # is a booth, and any other character is open floor.
import ./floor { Floor }
import ./grid { Grid, Square }
import ./handmade { at }
import ./routes { Routes }

pub fn floor_of(sketch: [Str]) -> Floor {
  var squares = Grid.new(sketch[0].size, sketch.size, true)
  for square in marked(sketch, '#') { squares.set(square, false) }
  Floor { squares }
}

pub fn marked(sketch: [Str], mark: u8) -> List<Square> {
  var found = List<Square>()
  for y, row in sketch {
    for x, byte in row.bytes {
      if byte == mark { found.push(at(x, y)) }
    }
  }

  found
}

// The routes to the exits that are marked A and B.
pub fn exits_of(sketch: [Str]) -> List<Routes> {
  "AB".bytes.map(mark => Routes(floor_of(sketch), marked(sketch, mark)))
}
