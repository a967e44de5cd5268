// Spreads the crowd over the open floor, and counts it out through the exits.
import ./grid { Square }
import ./routes { Routes }
import ./shares { apportion }
import ./walks { walk_from }

// The visitors who stand on one square.
pub data Group { square: Square, people: Size }

// `by_exit` has the number of visitors that each exit takes.
pub data Loads { by_exit: List<Int>, cut_off: Int }

// The whole crowd, and the number of squares that it stands on.
data Density { visitors: Size, area: Size } where area > 0

// Gives each square an even share, in whole people. The exits' loads are settled first, and then
// each is spread over its own floor. People stand in the same places in every check.
pub fn spread(visitors: Size, squares: [Square], exits: [Routes]) -> List<Group> {
  claim result.size == squares.size
  claim every square: Square { groups_on(result, square) == squares.count_of(square) }
  claim squares.is_empty() or result.sum(group => group.people) == visitors
  claim every group in result {
    visitors - squares.size < group.people * squares.size < visitors + squares.size
  }

  claim is_even(result, visitors, exits)

  if squares.is_empty() { return [] }
  density = Density { visitors, area: squares.size }
  catchments = by_nearest_exit(squares, exits, none)
  loads = apportion(visitors, catchments.map(catchment => catchment.size))
  var groups = List<Group>()
  for nearest, catchment in catchments {
    invariant groups.size == catchments[..nearest].sum(it => it.size)
    invariant groups.sum(group => group.people) == loads[..nearest].sum()
    invariant every square: Square {
      groups_on(groups, square)
        == if way_out(exits, none, square) < nearest { squares.count_of(square) } else { 0 }
    }

    // An exit's own floor can put it out by less than a person, and so can the closed exit's.
    invariant every closed: Size?, way: Size {
      density.surplus_at(groups, exits, closed, way).abs()
        <= (if way < nearest { density.area - 1 } else { 0 })
          + (if closed is some(shut) and shut < nearest { density.area - 1 } else { 0 })
    }

    groups.append(density.spread_load(loads[nearest], catchment, exits, nearest))
  }

  prove every closed: Size?, exit: Size? {
    is_near_share(sent_to(groups, exits, closed, exit), exit, closed, groups, visitors, exits)
  } by {
    surplus_is_load_less_share(density, groups, exits, closed, exit)
  }

  groups
}

// The squares that would go to the same exit if their `nearest` were closed are taken in one run,
// so that they get their share too.
fn Density.spread_load(
  self,
  load: Int,
  catchment: [Square],
  exits: [Routes],
  nearest: Size,
) -> List<Group> {
  proved require (load * @area - @visitors * catchment.size).abs() < @area
  proved require every square in catchment { way_out(exits, none, square) == nearest }
  claim result.size == catchment.size and result.sum(group => group.people) == load
  claim every square: Square { groups_on(result, square) == catchment.count_of(square) }
  claim every group in result { @surplus(group).abs() < @area }
  claim every closed: Size?, way: Size {
    @surplus_at(result, exits, closed, way).abs()
      < if way == nearest or closed == nearest { @area } else { 1 }
  }

  gained = @gained_by_rounding(load, catchment.size)
  parts = by_nearest_exit(catchment, exits, nearest)
  var groups = List<Group>(), carried = gained
  for second, part in parts {
    invariant 0 <= carried < @area and groups.size == parts[..second].sum(it => it.size)
    invariant groups.sum(group => group.people) * @area + carried
      == gained + @visitors * groups.size
    invariant every group in groups {
      @surplus(group).abs() < @area and way_out(exits, none, group.square) == nearest
    }

    invariant every square: Square {
      groups_on(groups, square)
        == if way_out(exits, nearest, square) < second { catchment.count_of(square) } else { 0 }
    }

    invariant every way: Size {
      @surplus_at(groups, exits, nearest, way).abs() < if way < second { @area } else { 1 }
    }

    run = @spread_along(part, edit carried)
    proof surplus_goes_one_way(self, run, exits, nearest, second)
    groups.append(run)
  }

  prove every closed: Size?, way: Size {
    if closed != nearest {
      @surplus_at(groups, exits, closed, way).abs() < if way == nearest { @area } else { 1 }
    }
  } by {
    surplus_goes_one_way(self, groups, exits, closed, nearest)
  }

  groups
}

// What an exit's load gained if its share was rounded up. Its floor starts with that carried.
fn Density.gained_by_rounding(self, load: Int, squares: Size) -> Int {
  max(load * @area - @visitors * squares, 0)
}

// The people on the next so many squares. People don't divide, so what's left of their share is
// carried on, in parts of which `area` make a person. That keeps any run of squares less than one
// person from its share, and gives it the same people whether it's taken whole or square by square.
fn Density.people_on(self, squares: Size, edit carried: Int) -> Int {
  due = @visitors * squares + carried
  carried = due % @area
  due / @area
}

fn Density.spread_along(self, squares: [Square], edit carried: Int) -> List<Group> {
  proved require 0 <= carried < @area
  claim 0 <= carried < @area and result.map(group => group.square) == squares
  claim result.sum(group => group.people) * @area + carried
    == old carried + @visitors * squares.size
  claim every group in result { @surplus(group).abs() < @area }

  var groups = List<Group>()
  for square in squares {
    groups.push(Group { square, people: @people_on(1, edit carried) })
  }

  groups
}

// The squares that go to each exit, and last those that are cut off.
fn by_nearest_exit(squares: [Square], exits: [Routes], closed: Size?) -> List<List<Square>> {
  claim result.size == exits.size + 1 and result.sum(it => it.size) == squares.size
  claim every way, part in result {
    part == squares.filter(square => way_out(exits, closed, square) == way)
  }

  var parts = List.filled(exits.size + 1, List<Square>())
  for square in squares { parts[way_out(exits, closed, square)].push(square) }

  parts
}

// The position of the nearest exit. Being cut off comes after the last.
fn way_out(exits: [Routes], closed: Size?, square: Square) -> Size {
  walk_from(exits, closed, square)?.exit else exits.size
}

// Sends each group to its nearest open exit.
pub fn count_out(groups: [Group], exits: [Routes], closed: Size?) -> Loads {
  claim result.by_exit.size == exits.size
  claim result.by_exit.sum() + result.cut_off == groups.sum(group => group.people)
  claim every exit, load in result.by_exit { load == sent_to(groups, exits, closed, exit) }
  claim result.cut_off == sent_to(groups, exits, closed, none)

  var by_exit = List.filled(exits.size, 0), cut_off = 0
  for group in groups {
    match walk_from(exits, closed, group.square) {
      some(walk) => by_exit[walk.exit] += group.people
      none => cut_off += group.people
    }
  }

  Loads { by_exit, cut_off }
}

// The loads that `spread` and `count_out` give, with every exit open and then with each closed,
// from just the number of squares that have each nearest and second exit, as
// `areas[nearest][second]`.
pub fn loads_by_area(visitors: Size, areas: [List<Size>]) -> List<Loads> {
  catchments = areas.map(parts => Size(parts.sum()))
  (whole, cut_off) = (catchments.sum(), areas.size - 1)
  if whole == 0 {
    return List.filled(areas.size, Loads { by_exit: List.filled(cut_off, 0), cut_off: visitors })
  }

  density = Density { visitors, area: whole }
  usual = apportion(visitors, catchments)
  var checks: List<List<Int>> = [usual]
  for closed in 0..cut_off {
    var loads = usual, carried = density.gained_by_rounding(usual[closed], catchments[closed])
    loads[closed] = 0
    for second, part in areas[closed] { loads[second] += density.people_on(part, edit carried) }
    checks.push(loads)
  }

  checks.map(loads => Loads { by_exit: loads[..cut_off], cut_off: loads[cut_off] })
}

pub spec fn sent_to(groups: [Group], exits: [Routes], closed: Size?, exit: Size?) -> Int {
  groups.sum(group => if walk_from(exits, closed, group.square)?.exit == exit {
    group.people
  } else {
    0
  })
}

pub spec fn groups_on(groups: [Group], square: Square) -> Int {
  groups.map(group => group.square).count_of(square)
}

// An exit's share is the visitors, times the squares for which it's nearest, over all the squares.
// Its load is less than one person from that, or less than two with an exit closed. An `exit` of
// none stands for those who are cut off.
pub spec fn is_near_share(
  load: Int,
  exit: Size?,
  closed: Size?,
  groups: [Group],
  visitors: Size,
  exits: [Routes],
) -> Bool {
  squares = groups.count(group => walk_from(exits, closed, group.square)?.exit == exit)
  leeway = if closed is none { groups.size } else { 2 * groups.size }
  groups.is_empty() or (load * groups.size - visitors * squares).abs() < leeway
}

pub spec fn is_even(groups: [Group], visitors: Size, exits: [Routes]) -> Bool {
  every closed: Size?, exit: Size? {
    is_near_share(sent_to(groups, exits, closed, exit), exit, closed, groups, visitors, exits)
  }
}

pub proof fn others_keep_their_people(groups: [Group], exits: [Routes], closed: Size) {
  claim every exit: Size? {
    exit == closed or sent_to(groups, exits, closed, exit) >= sent_to(groups, exits, none, exit)
  }

  if groups.size > 0 {
    others_keep_their_people(groups[..groups.size - 1], exits, closed)
  }
}

// How far a square is over its share, in parts of which `area` make a person.
spec fn Density.surplus(self, group: Group) -> Int { group.people * @area - @visitors }

spec fn Density.surplus_at(
  self,
  groups: [Group],
  exits: [Routes],
  closed: Size?,
  way: Size,
) -> Int {
  groups.sum(group => if way_out(exits, closed, group.square) == way { @surplus(group) } else { 0 })
}

proof fn surplus_goes_one_way(
  density: Density,
  groups: [Group],
  exits: [Routes],
  closed: Size?,
  taken: Size,
) {
  require every group in groups { way_out(exits, closed, group.square) == taken }
  claim every way: Size {
    density.surplus_at(groups, exits, closed, way)
      == if way == taken {
        groups.sum(group => group.people) * density.area - density.visitors * groups.size
      } else {
        0
      }
  }

  if groups.size > 0 {
    surplus_goes_one_way(density, groups[..groups.size - 1], exits, closed, taken)
  }
}

proof fn surplus_is_load_less_share(
  density: Density,
  groups: [Group],
  exits: [Routes],
  closed: Size?,
  exit: Size?,
) {
  claim sent_to(groups, exits, closed, exit) * density.area
      - density.visitors * groups.count(
        group => walk_from(exits, closed, group.square)?.exit == exit
      )
    == if exit == exits.size {
      0
    } else {
      density.surplus_at(groups, exits, closed, exit else exits.size)
    }

  if groups.size > 0 {
    surplus_is_load_less_share(density, groups[..groups.size - 1], exits, closed, exit)
  }
}
