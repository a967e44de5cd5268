// What a drag across the plan means.
import ./blocks { BoothSize, block }
import ./changes { Change }
import ./grid { Square }
import ./hall { Exit, Hall, Wall }
import ./plan { Piece, Plan, Tag, Zone, ZoneKind }
import ./rect { Rect }
import ./signs { signs_of }

// What the pointer is drawing or carrying. A lasso only selects.
pub type Grip =
  | new_booths(BoothSize)
  | new_obstacle
  | new_zone(ZoneKind)
  | new_exit
  | pieces(List<Tag>)
  | zone(id: Int)
  | exit(Exit)
  | lasso

// Either square may be outside the hall.
pub data Drag { grip: Grip, from: Square, to: Square }

pub fn Drag.change(self, hall: Hall) -> Change? {
  // A new exit is in a wall that's nearest to where the drag began, and no wall that's just as near
  // would have given it more doors.
  claim if @grip == :new_exit {
    result is some(:add_exit(wall, _, doors))
      and doors == meters_covered(hall, wall, @from, @to)
      and every other: Wall {
        inward(hall, other, @from) > inward(hall, wall, @from)
          or (inward(hall, other, @from) == inward(hall, wall, @from)
            and meters_covered(hall, other, @from, @to) <= doors)
      }
  }

  (from, to) = (nearest_inside(hall, @from), nearest_inside(hall, @to))
  match @grip {
    :new_booths(size) => :lay_booths(block(hall, size, from, to))
    :new_obstacle => :add_obstacle(Rect.between(from, to))
    :new_zone(kind) => :add_zone(kind, Rect.between(from, to))
    :new_exit => {
      wall = wall_drawn_along(hall, @from, Rect.between(from, to))
      (first, last) = (along(wall, from), along(wall, to))
      :add_exit(wall, min(first, last), (last - first).abs() + 1)
    }
    :pieces(tags) if from != to => :move(tags, to.x - from.x, to.y - from.y)
    :zone(id) if from != to => :move_zone(id, to.x - from.x, to.y - from.y)
    :exit(exit) if @from != @to => :replace_exit(carried(hall, exit, @from, @to))
    else => none
  }
}

// The part of a drag that's past a wall's end doesn't count.
spec fn meters_covered(hall: Hall, wall: Wall, from: Square, to: Square) -> Int {
  (a, b, length) = if wall.out_x == 0 {
    (from.x, to.x, hall.width)
  } else {
    (from.y, to.y, hall.depth)
  }

  max(a, b).clamp(0, length - 1) - min(a, b).clamp(0, length - 1) + 1
}

// The rectangles that show where the drag would put things.
pub fn Drag.outlines(self, plan: Plan) -> List<Rect> {
  if @grip == :lasso and @from != @to { return [Rect.between(@from, @to)] }
  change = @change(plan.hall) else return []
  match change {
    :lay_booths(areas) => areas
    :add_obstacle(area) | :add_zone(_, area) => [area]
    :move(tags, dx, dy) =>
      plan.pieces.filter(it => tags.has(it.tag)).map(it => it.area.moved(dx, dy))
    :move_zone(id, dx, dy) => plan.zones.filter(it => it.id == id).map(it => it.area.moved(dx, dy))
    :add_exit(wall, start, doors) => [plan.hall.doorway(Exit { letter: :a, wall, start, doors })]
    :replace_exit(exit) => [plan.hall.doorway(exit)]
    else => []
  }
}

// An exit follows the pointer along whichever wall is nearest.
fn carried(hall: Hall, exit: Exit, from: Square, to: Square) -> Exit {
  wall = nearest_wall(hall, to)
  start = exit.start + along(wall, to) - along(exit.wall, from)
  wall_length = along(wall, Square { x: hall.width, y: hall.depth })
  Exit { ..exit, wall, start: max(min(start, wall_length - exit.doors), 0) }
}

pub fn nearest_inside(hall: Hall, square: Square) -> Square {
  Square { x: square.x.clamp(0, hall.width - 1), y: square.y.clamp(0, hall.depth - 1) }
}

fn nearest_wall(hall: Hall, square: Square) -> Wall {
  Wall.all.min_by(wall => inward(hall, wall, square)) else panic("a hall has walls")
}

// Near a corner two walls can be equally near, and then the shape of the drag decides.
fn wall_drawn_along(hall: Hall, start: Square, covered: Rect) -> Wall {
  Wall.all.min_by(
    wall => (
      inward(hall, wall, start),
      -(if wall is :north | :south { covered.width } else { covered.depth }),
    )
  ) else panic("a hall has walls")
}

// How far a square is inside a wall. It's negative outside.
fn inward(hall: Hall, wall: Wall, square: Square) -> Int {
  match wall {
    :north => square.y
    :east => hall.width - 1 - square.x
    :south => hall.depth - 1 - square.y
    :west => square.x
  }
}

pub fn along(wall: Wall, square: Square) -> Int {
  if wall is :north | :south { square.x } else { square.y }
}

pub fn piece_at(plan: Plan, square: Square) -> Piece? {
  plan.pieces.first_where(it => it.area.has(square))
}

// Where zones overlap, it's the newest.
pub fn zone_at(plan: Plan, square: Square) -> Zone? {
  plan.zones.last_where(it => it.area.has(square))
}

// An exit is picked up by its doorway, or by its doors and its sign outside the wall.
pub fn exit_at(plan: Plan, square: Square) -> Exit? {
  if signs_of(plan).first_where(it => it.covers(square, plan.hall)) is some(sign) {
    return sign.exit
  }

  plan.exits.first_where(
    exit => inward(plan.hall, exit.wall, square) <= 0
      and 0 <= along(exit.wall, square) - exit.start < exit.doors
  )
}
