// A gap is a short line across open floor, with something solid at each end. Narrow aisles and the
// mouths of dead ends are both found among the gaps.
import ./floor { Floor, meter }
import ./grid { Square }
import ./rect { Rect }

// A point where four squares meet. It's the north-west corner of the square with the same x and y.
pub data Corner { x: Int, y: Int }

// `from` is never south of `to`.
pub data Gap { from: Corner, to: Corner }

// Two squares that share a side. The first is to the north or the west of the second.
pub type Crossing = (Square, Square)

pub fn Corner.squares(self) -> [Square; 4] {
  own = Square { x: @x, y: @y }
  [own.plus(-1, -1), own.plus(0, -1), own.plus(-1, 0), own]
}

// In centimeters, rounded down.
pub fn Gap.width(self) -> Int {
  (dx, dy) = (F64(@to.x - @from.x), F64(@to.y - @from.y))
  ((dx * dx + dy * dy).sqrt() * F64(meter)).floor().to_int() else panic("a gap is inside the hall")
}

// Which way a rope goes round a square whose middle is right on its line.
pub type Lean = north | south

// The steps that a rope across the gap would bar, whichever way it leans. Going by one lean alone
// would make the answers depend on how the hall is turned.
pub fn Gap.crossings(self) -> List<Crossing> {
  northern = @staircase(:north)
  if @from.x == @to.x or @from.y == @to.y { northern } else { northern + @staircase(:south) }
}

// A slanting gap is followed along the sides of the squares.
pub fn Gap.staircase(self, lean: Lean) -> List<Crossing> {
  (across, down) = ((@to.x - @from.x).abs(), @to.y - @from.y)
  direction = if @to.x < @from.x { -1 } else { 1 }
  var crossings = List<Crossing>(), x = @from.x, y = @from.y
  while x != @to.x or y != @to.y {
    behind = (2 * (y - @from.y) + 1) * across - (2 * (x - @from.x).abs() + 1) * down
    if behind > 0 or (behind == 0 and lean == :north) {
      below = Square { x: min(x, x + direction), y }
      crossings.push((below.plus(0, -1), below))
      x += direction
    } else {
      crossings.push((Square { x: x - 1, y }, Square { x, y }))
      y += 1
    }
  }

  crossings
}

// Finds the gaps that are at most `widest` meters wide.
pub fn find_gaps(floor: Floor, widest: Int) -> List<Gap> {
  var gaps = List<Gap>()
  for y in 0..floor.squares.depth {
    for x in 0..floor.squares.width {
      from = Corner { x, y }
      open = open_around(floor, from)
      if open is not 2..=3 { continue }
      if straight_gap(floor, from, 1, 0, widest) is some(gap) { gaps.push(gap) }
      if straight_gap(floor, from, 0, 1, widest) is some(gap) { gaps.push(gap) }
      if open == 3 { gaps.append(slanting_gaps(floor, from, widest)) }
    }
  }

  gaps
}

// For each square beside a gap of under `narrowest` meters, the width of the narrowest such gap.
pub fn narrow_widths(floor: Floor, narrowest: Int) -> Map<Square, Int> {
  claim every _, width in result { width < narrowest * 100 }

  var widths = Map<Square, Int>()
  for gap in find_gaps(floor, narrowest) {
    if gap.width() >= narrowest * meter { continue }
    for square in gap.crossings().flat_map(((first, second)) => [first, second]) {
      widths[square] = min(widths.get(square) else gap.width(), gap.width())
    }
  }

  widths
}

fn open_around(floor: Floor, corner: Corner) -> Int {
  corner.squares().count(square => floor.is_open(square))
}

// Follows a grid line east or south until it meets something solid.
fn straight_gap(floor: Floor, from: Corner, dx: Int, dy: Int, widest: Int) -> Gap? {
  beside = Square { x: from.x, y: from.y }
  if not floor.is_open(beside) or not floor.is_open(beside.plus(-dy, -dx)) { return none }
  for length in 1..=widest {
    to = Corner { x: from.x + dx * length, y: from.y + dy * length }
    if open_around(floor, to) < 4 { return Gap { from, to } }
  }

  none
}

// Two booths whose corners face each other leave a gap that no grid line crosses.
fn slanting_gaps(floor: Floor, from: Corner, widest: Int) -> List<Gap> {
  [north_west, north_east, _, _] = from.squares()
  if floor.is_open(north_west) and floor.is_open(north_east) { return [] }
  (solid, direction) = if floor.is_open(north_east) { (north_west, 1) } else { (north_east, -1) }

  var gaps = List<Gap>()
  for down in 1..widest {
    for across in 1..widest {
      facing = solid.plus((across + 1) * direction, down + 1)
      if floor.is_open(facing) or across * across + down * down > widest * widest { continue }
      gap = Gap { from, to: Corner { x: from.x + across * direction, y: from.y + down } }
      if open_around(floor, gap.to) == 3 and is_clear_along(floor, gap) { gaps.push(gap) }
    }
  }

  gaps
}

// Whatever stands in or beside the box between a slanting gap's ends is over half a meter from its
// line.
fn is_clear_along(floor: Floor, gap: Gap) -> Bool {
  (dx, dy) = (gap.to.x - gap.from.x, gap.to.y - gap.from.y)
  between = Rect { x: min(gap.from.x, gap.to.x), y: gap.from.y, width: dx.abs(), depth: dy }
  (between.border() + between.squares()).all(square => {
    // These give the square's middle, in half meters from the start of the line.
    (x, y) = (2 * (square.x - gap.from.x) + 1, 2 * (square.y - gap.from.y) + 1)
    floor.is_open(square) or (x * dy - y * dx).abs() > 2 * (dx.abs() + dy)
  })
}
