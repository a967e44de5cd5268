// Groups squares into patches that hang together, so that each can be reported as one place.
import ./grid { Grid, Square }

// Whether squares that meet only at a corner are in the same patch.
pub type Joining = by_sides | by_corners_too

// The patches of the squares that are true.
pub fn patches_of(take wanted: Grid<Bool>, joining: Joining = :by_sides) -> List<List<Square>> {
  var found = List<List<Square>>()
  for start in wanted.squares_where(is_wanted => is_wanted) {
    if wanted.at(start) { found.push(take_patch(edit wanted, start, joining)) }
  }

  found
}

fn take_patch(edit left: Grid<Bool>, start: Square, joining: Joining) -> List<Square> {
  var patch: List<Square> = [start]
  var done = 0
  left.set(start, false)
  while done < patch.size {
    for dy in -1..=1 {
      for dx in -1..=1 {
        if joining == :by_sides and dx != 0 and dy != 0 { continue }
        next = patch[done].plus(dx, dy)
        if left.has(next) and left.at(next) {
          left.set(next, false)
          patch.push(next)
        }
      }
    }

    done += 1
  }

  patch
}

// The square that's nearest to a patch's center, which in a bent patch may itself lie outside.
pub fn middle_of(patch: [Square]) -> Square {
  (x, y) = (patch.sum(it => it.x) / patch.size, patch.sum(it => it.y) / patch.size)
  patch.min_by(it => (it.x - x).abs() + (it.y - y).abs()) else panic("a patch is never empty")
}
