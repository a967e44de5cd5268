// The hall is measured in squares of one meter, counted from its north-west corner.

pub data Square { x: Int, y: Int }

pub fn Square.plus(self, dx: Int, dy: Int) -> Square { Square { x: @x + dx, y: @y + dy } }

// The four squares that share a side with this one.
pub fn Square.sides(self) -> [Square; 4] { [@plus(0, -1), @plus(-1, 0), @plus(1, 0), @plus(0, 1)] }

// Those four, and then the four that share only a corner.
pub fn Square.neighbors(self) -> [Square; 8] {
  claim every other: Square {
    if -1 <= other.x - @x <= 1 and -1 <= other.y - @y <= 1 { other == self or result.has(other) }
  }

  [
    @plus(0, -1), @plus(-1, 0), @plus(1, 0), @plus(0, 1),
    @plus(-1, -1), @plus(1, -1), @plus(-1, 1), @plus(1, 1),
  ]
}

// A value for each square of a rectangle.
pub type Grid<T> { pub readonly width: Size, pub readonly depth: Size, rows: List<List<T>> }
  claim @rows.size == @depth
  claim every row in @rows { row.size == @width }

pub fn Grid.new<T: Copy>(width: Size, depth: Size, value: T) -> Grid<T> {
  claim result.width == width and result.depth == depth
  claim every square: Square {
    if result.has(square) { identical(result.at(square), value) }
  }

  Grid { width, depth, rows: List.filled(depth, List.filled(width, value)) }
}

pub fn Grid.has(self, square: Square) -> Bool { 0 <= square.x < @width and 0 <= square.y < @depth }

pub fn Grid.at(self, square: Square) -> read T {
  require @has(square)

  @rows[square.y][square.x]
}

pub fn Grid.set(edit self, square: Square, take value: T) {
  require @has(square)
  claim @width == old @width and @depth == old @depth
  claim identical(@at(square), old value)
  claim every other: Square {
    if @has(other) and other != square { identical(@at(other), (old self).at(other)) }
  }

  @rows[square.y][square.x] = value
}

// The squares whose values pass a test, in reading order.
pub fn Grid.squares_where(self, is_wanted: fn(T) -> Bool) -> List<Square> {
  claim every square: Square {
    result.has(square) == (@has(square) and is_wanted(@at(square)))
  }

  var found = List<Square>()
  for y, row in @rows {
    for x, value in row {
      if is_wanted(value) { found.push(Square { x, y }) }
    }
  }

  found
}
