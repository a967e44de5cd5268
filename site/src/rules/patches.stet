// Groups squares into patches that hang together, so that each can be reported as one place.
import ./grid { Grid, Square }

// Whether squares that meet only at a corner are in the same patch.
pub type Joining = by_sides | by_corners_too

// The patches of the squares that are true.
pub fn patches_of(take wanted: Grid<Bool>, joining: Joining = :by_sides) -> List<List<Square>> {
  // Each of those squares is in one patch, once, and no other square is in any.
  claim every square: Square {
    result.flat_map(patch => patch).count_of(square) == times_in(old wanted, square)
  }

  claim every patch in result {
    patch.size > 0 and every square in patch { times_in(old wanted, square) == 1 }
  }

  claim every square: Square {
    if times_in(old wanted, square) == 1 {
      any patch in result { patch.has(square) }
    }
  }

  var found = List<List<Square>>()
  starts = wanted.squares_where(is_wanted => is_wanted)
  for i, start in starts {
    invariant every square: Square {
      found.flat_map(patch => patch).count_of(square) + times_in(wanted, square)
        == times_in(old wanted, square)
    }

    invariant every square in starts[..i] { times_in(wanted, square) == 0 }
    invariant every patch in found {
      patch.size > 0 and every square in patch { times_in(old wanted, square) == 1 }
    }

    if wanted.at(start) { found.push(take_patch(edit wanted, start, joining)) }
  }

  found
}

pub spec fn times_in(marked: Grid<Bool>, square: Square) -> Int {
  if marked.has(square) and marked.at(square) { 1 } else { 0 }
}

// Moves squares out of `left` and into the patch, so that none is lost or taken twice.
fn take_patch(edit left: Grid<Bool>, start: Square, joining: Joining) -> List<Square> {
  proved require left.has(start) and left.at(start)
  claim left.width == old left.width and left.depth == old left.depth
  claim every square: Square {
    result.count_of(square) + times_in(left, square) == times_in(old left, square)
  }

  claim result.size > 0 and not left.at(start)

  var patch: List<Square> = [start]
  var done = 0
  left.set(start, false)
  while done < patch.size {
    for dy in -1..=1 {
      for dx in -1..=1 {
        if joining == :by_sides and dx != 0 and dy != 0 { continue }
        next = patch[done].plus(dx, dy)
        if left.has(next) and left.at(next) {
          left.set(next, false)
          patch.push(next)
        }
      }
    }

    done += 1
  }

  patch
}

// The square that's nearest to a patch's center, which in a bent patch may itself lie outside.
pub fn middle_of(patch: [Square]) -> Square {
  (x, y) = (patch.sum(it => it.x) / patch.size, patch.sum(it => it.y) / patch.size)
  patch.min_by(it => (it.x - x).abs() + (it.y - y).abs()) else panic("a patch is never empty")
}
