// A dead end is floor that one rope, tied across one gap, would shut off from every open exit.
// Floor that can only be left through a dead end is part of it. The ropes are tied as if the hall
// had no pillars, but a dead end's length is the real walk, which goes round them.
//
// Trying each gap in turn would be slow, but there's a short cut. Think of the booths and walls
// that touch as one island, with the walls broken at each open exit. A rope shuts something off
// just when both its ends are on the same island, since only then does it close a ring.
import ./floor { Floor }
import ./gaps { Corner, Crossing, Gap }
import ./grid { Grid, Square }
import ./patches { patches_of }
import ./routes { Routes }

// `length` is the walk from its far end back to its mouth.
pub data DeadEnd { squares: List<Square>, length: Int }

// Whether a rope runs along a square's north side, and along its west side.
data Ropes { north: Bool = false, west: Bool = false }

// `cleared` is the floor without its pillars, and `gaps` are the gaps in that. `thresholds` are the
// squares just outside the open doors.
pub fn find_dead_ends(
  floor: Floor,
  cleared: Floor,
  gaps: [Gap],
  thresholds: [Square],
) -> List<DeadEnd> {
  islands = number_islands(cleared, thresholds)
  mouths = gaps.filter(gap => closes_a_ring(islands, gap))
  ropes = tie_ropes(cleared, mouths.flat_map(mouth => mouth.crossings()))
  through = Floor { squares: reach(cleared, ropes, thresholds) }

  var pockets = copy floor
  for square in through.open_squares() { pockets.squares.set(square, false) }
  entrances = pockets.open_squares()
    .filter(it => it.sides().any(side => through.is_open(side) and floor.is_open(side)))
  ways_back = Routes(pockets, entrances)
  patches_of(pockets.squares).filter_map(squares => measure(squares, ways_back))
}

// A pocket that has no way back at all is cut off, which is reported as that.
fn measure(squares: [Square], ways_back: Routes) -> DeadEnd? {
  DeadEnd { squares, length: try squares.filter_map(square => ways_back.distance(square)).max() }
}

// This grid has an extra square on every side for the walls, so it's shifted by one.
fn number_islands(floor: Floor, thresholds: [Square]) -> Grid<Int?> {
  var solid = Grid.new(floor.squares.width + 2, floor.squares.depth + 2, true)
  for square in floor.open_squares() { solid.set(square.plus(1, 1), false) }
  for square in thresholds { solid.set(square.plus(1, 1), false) }

  var islands: Grid<Int?> = Grid.new(solid.width, solid.depth, none)
  for number, island in patches_of(solid, joining: :by_corners_too) {
    for square in island { islands.set(square, number) }
  }

  islands
}

fn closes_a_ring(islands: Grid<Int?>, gap: Gap) -> Bool {
  island_at(islands, gap.from) is some(island) and island_at(islands, gap.to) == island
}

// It's none in the middle of a doorway.
fn island_at(islands: Grid<Int?>, corner: Corner) -> Int? {
  for square in corner.squares() {
    if islands.at(square.plus(1, 1)) is some(island) { return island }
  }

  none
}

fn tie_ropes(floor: Floor, barred: [Crossing]) -> Grid<Ropes> {
  var ropes = Grid.new(floor.squares.width, floor.squares.depth, Ropes {})
  for (first, second) in barred {
    var tied = ropes.at(second)
    if first.x == second.x { tied.north = true } else { tied.west = true }
    ropes.set(second, tied)
  }

  ropes
}

fn is_roped(ropes: Grid<Ropes>, a: Square, b: Square) -> Bool {
  second = ropes.at(Square { x: max(a.x, b.x), y: max(a.y, b.y) })
  if a.x == b.x { second.north } else { second.west }
}

// The floor that can be reached from the doors without crossing a rope.
fn reach(floor: Floor, ropes: Grid<Ropes>, thresholds: [Square]) -> Grid<Bool> {
  var reached = Grid.new(floor.squares.width, floor.squares.depth, false)
  var pending: List<Square> = copy thresholds
  while pending.pop() is some(square) {
    for side in square.sides() {
      if not floor.is_open(side) or reached.at(side) { continue }
      if floor.is_open(square) and is_roped(ropes, square, side) { continue }
      reached.set(side, true)
      pending.push(side)
    }
  }

  reached
}
