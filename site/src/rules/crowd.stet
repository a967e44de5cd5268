// Spreads the crowd over the open floor, and counts it out through the exits.
import ./grid { Square }
import ./routes { Routes }
import ./walks { walk_from }

// The visitors who stand on one square.
pub data Group { square: Square, people: Int }

// `by_exit` has the number of visitors that each exit takes.
pub data Loads { by_exit: List<Int>, cut_off: Int }

// Gives each square an even share. People don't divide, so what's left of a share is carried on
// to the next square.
pub fn spread(visitors: Size, squares: [Square]) -> List<Group> {
  claim result.map(group => group.square) == squares
  claim squares.is_empty() or result.sum(group => group.people) == visitors
  claim every group in result {
    visitors - squares.size < group.people * squares.size < visitors + squares.size
  }

  var groups = List<Group>(), carried = 0
  for i, square in squares {
    invariant squares.is_empty() or 0 <= carried < squares.size
    invariant groups.sum(group => group.people) * squares.size + carried == visitors * i

    due = visitors + carried
    groups.push(Group { square, people: due / squares.size })
    carried = due % squares.size
  }

  groups
}

// Sends each group to its nearest open exit.
pub fn count_out(groups: [Group], exits: [Routes], closed: Size?) -> Loads {
  claim result.by_exit.size == exits.size
  claim result.by_exit.sum() + result.cut_off == groups.sum(group => group.people)
  claim every exit, load in result.by_exit { load == sent_to(groups, exits, closed, exit) }
  claim result.cut_off == sent_to(groups, exits, closed, none)

  var by_exit = List.filled(exits.size, 0), cut_off = 0
  for group in groups {
    match walk_from(exits, closed, group.square) {
      some(walk) => by_exit[walk.exit] += group.people
      none => cut_off += group.people
    }
  }

  Loads { by_exit, cut_off }
}

spec fn sent_to(groups: [Group], exits: [Routes], closed: Size?, exit: Size?) -> Int {
  groups.sum(group => if walk_from(exits, closed, group.square)?.exit == exit {
    group.people
  } else {
    0
  })
}
