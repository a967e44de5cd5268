import json { Json }
import ./grid { Square }

// These are far beyond any hall, and keep the numbers in an opened file from overflowing.
pub type Position = Int where -1_000_000 <= it <= 1_000_000
pub type Extent = Int where 1 <= it <= 1_000_000

// A rectangle of squares. x and y give its north-west corner.
pub data Rect is Json { x: Position, y: Position, width: Extent, depth: Extent }

// The smallest rectangle that has both squares.
pub fn Rect.between(a: Square, b: Square) -> Rect {
  Rect {
    x: min(a.x, b.x),
    y: min(a.y, b.y),
    width: (a.x - b.x).abs() + 1,
    depth: (a.y - b.y).abs() + 1,
  }
}

pub fn Rect.size(self) -> Int { @width * @depth }

pub fn Rect.has(self, square: Square) -> Bool {
  @x <= square.x < @x + @width and @y <= square.y < @y + @depth
}

pub fn Rect.overlaps(self, other: Rect) -> Bool {
  @x < other.x + other.width
    and other.x < @x + @width
    and @y < other.y + other.depth
    and other.y < @y + @depth
}

pub proof fn sharing_a_square_is_overlapping(a: Rect, b: Rect, square: Square) {
  claim if a.has(square) and b.has(square) { a.overlaps(b) }
}

pub fn Rect.fits_in(self, width: Size, depth: Size) -> Bool {
  0 <= @x <= width - @width and 0 <= @y <= depth - @depth
}

pub fn Rect.moved(self, dx: Int, dy: Int) -> Rect { Rect { ..self, x: @x + dx, y: @y + dy } }

// With one more square on every side.
pub fn Rect.grown(self) -> Rect {
  Rect { x: @x - 1, y: @y - 1, width: @width + 2, depth: @depth + 2 }
}

pub fn Rect.turned(self) -> Rect { Rect { ..self, width: @depth, depth: @width } }

pub fn Rect.squares(self) -> List<Square> {
  claim every square: Square { result.has(square) == @has(square) }

  var squares = List<Square>()
  for y in @y..@y + @depth {
    for x in @x..@x + @width {
      invariant every square: Square {
        squares.has(square) == (@has(square) and (square.y < y or (square.y == y and square.x < x)))
      }

      squares.push(Square { x, y })
    }
  }

  squares
}

// The squares just outside its four sides.
pub fn Rect.border(self) -> List<Square> {
  claim every square: Square { result.has(square) == @is_beside(square) }

  var squares = List<Square>()
  for x in @x..@x + @width {
    squares.extend([Square { x, y: @y - 1 }, Square { x, y: @y + @depth }])
  }

  for y in @y..@y + @depth {
    invariant every square: Square {
      squares.has(square) == (@is_beside(square) and (@x <= square.x < @x + @width or square.y < y))
    }

    squares.extend([Square { x: @x - 1, y }, Square { x: @x + @width, y }])
  }

  squares
}

// It's one straight step away, so a square that touches only a corner doesn't count.
pub spec fn Rect.is_beside(self, square: Square) -> Bool {
  across = max(0, max(@x - square.x, square.x - (@x + @width - 1)))
  down = max(0, max(@y - square.y, square.y - (@y + @depth - 1)))
  across + down == 1
}
