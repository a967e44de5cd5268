// Gives a run of numbers to the booths that the organizer has picked.
import ./plan { Piece, Plan, Refusal, Tag, highest_number }

// Where a renumbering starts, and what it counts by.
pub type FirstNumber = Int where 1 <= it <= highest_number, "Enter a whole number from 1 to 9999."
pub type Stride = Int where 1 <= it <= 2

// Numbers the booths among `tags` in the reading order of their north-west corners.
pub fn renumber(edit plan: Plan, tags: [Tag], first: FirstNumber, stride: Stride) {
  spec was = old plan.pieces
  spec count = was.count(piece => is_picked(piece, tags))

  // It's refused just if the count would pass 9999, or reach a booth that keeps its number.
  claim fails
    == (first + (count - 1) * stride > 9999 or any piece in was {
      piece.tag.kind == :booth
        and not tags.has(piece.tag)
        and is_in_count(piece.tag.number, first, stride, count)
    })

  claim if fails { identical(plan, old plan) }

  // Nothing changes but the numbers of the booths that were picked.
  claim plan.differs_only_in_pieces(old plan) and plan.pieces.size == was.size
  claim every i, piece in plan.pieces {
    (piece.tag.kind, piece.area, piece.name) == (was[i].tag.kind, was[i].area, was[i].name)
      and (is_picked(was[i], tags) or piece == was[i])
  }

  // Each of those gets a number from the count, and they rise in reading order.
  claim if succeeds {
    every i, piece in plan.pieces {
      if is_picked(was[i], tags) { is_in_count(piece.tag.number, first, stride, count) }
    }
  }

  claim if succeeds {
    every i, a in plan.pieces {
      every j, b in plan.pieces {
        if is_picked(was[i], tags)
            and is_picked(was[j], tags)
            and (a.area.y, a.area.x) < (b.area.y, b.area.x) {
          a.tag.number < b.tag.number
        }
      }
    }
  }

  // So the page never takes it for booths that have moved.
  claim plan.pieces == was or plan.is_renumbering_of(old plan)

  in_order = picked_in_reading_order(plan, tags)
  check_count(plan, tags, first, stride, in_order.size)
  plan.assign_numbers(counted_off(plan, in_order, first, stride))
}

fn picked_in_reading_order(plan: Plan, tags: [Tag]) -> List<Tag> {
  claim result.size == plan.pieces.count(piece => is_picked(piece, tags))
  claim every piece in plan.pieces { result.has(piece.tag) == is_picked(piece, tags) }
  claim every a in plan.pieces {
    every b in plan.pieces {
      if result.find(a.tag) is some(i)
          and result.find(b.tag) is some(j)
          and (a.area.y, a.area.x) < (b.area.y, b.area.x) {
        i < j
      }
    }
  }

  picked = plan.pieces
    .filter(piece => piece.tag.kind == :booth and tags.has(piece.tag))
    .sorted_by(booth => (booth.area.y, booth.area.x))
  in_order = picked.map(booth => booth.tag)

  // A tag's place in that list is its own booth's, since no two pieces share one.
  prove every piece in plan.pieces {
    if in_order.find(piece.tag) is some(place) { picked[place] == piece }
  }

  in_order
}

// Refuses a count that goes too high, or else at the first number that another booth keeps.
fn check_count(plan: Plan, tags: [Tag], first: FirstNumber, stride: Stride, count: Size) {
  claim fails
    == (first + (count - 1) * stride > 9999 or any piece in plan.pieces {
      piece.tag.kind == :booth
        and not tags.has(piece.tag)
        and is_in_count(piece.tag.number, first, stride, count)
    })

  if first + (count - 1) * stride > highest_number { fail Refusal.number_too_high }
  for place in 0..count {
    tag = Tag { kind: :booth, number: first + place * stride }
    if not tags.has(tag) and plan.pieces.any(piece => piece.tag == tag) {
      fail Refusal.number_taken(tag.number)
    }
  }
}

// A number for each of the plan's pieces. Those that aren't listed keep theirs.
fn counted_off(plan: Plan, in_order: [Tag], first: FirstNumber, stride: Stride) -> List<Int> {
  plan.pieces.map(piece => if in_order.find(piece.tag) is some(place) {
    first + place * stride
  } else {
    piece.tag.number
  })
}

spec fn is_picked(piece: Piece, tags: [Tag]) -> Bool {
  piece.tag.kind == :booth and tags.has(piece.tag)
}

spec fn is_in_count(number: Int, first: Int, stride: Int, count: Int) -> Bool {
  first <= number <= first + (count - 1) * stride and (stride == 1 or (number - first) % 2 == 0)
}
