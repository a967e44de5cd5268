// A pillar is an obstacle of at most 2 m each way that touches no wall, booth or other obstacle,
// even at a corner. People walk round it, but the ways on either side of it aren't two ways out.
import ./floor { Floor }
import ./plan { Piece, Plan }

const largest_pillar = 2

// `floor` is the plan's own. The result is what that would be with no pillars.
pub fn without_pillars(plan: Plan, floor: Floor) -> Floor {
  var cleared = copy floor
  for pillar in plan.pieces.filter(piece => is_pillar(floor, piece)) {
    for square in pillar.area.squares() { cleared.squares.set(square, true) }
  }

  cleared
}

fn is_pillar(floor: Floor, piece: Piece) -> Bool {
  area = piece.area
  piece.tag.kind == :obstacle
    and max(area.width, area.depth) <= largest_pillar
    and area.grown().squares().all(square => area.has(square) or floor.is_open(square))
}
