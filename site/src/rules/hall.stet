// The hall's four walls, and the exits in them.
import json { Json }
import ./grid { Square }
import ./rect { Extent, Position, Rect }

// Every check runs again at each change, which takes about half a second at the largest size.
pub type Side = Int where 6 <= it <= 120, "Enter 6 to 120 meters."

pub data Hall is Json { width: Side, depth: Side }

// The columns give a step out of the hall through that wall.
pub table Wall | out_x: Int | out_y: Int {
  north        | 0          | -1
  east         | 1          | 0
  south        | 0          | 1
  west         | -1         | 0
}

pub type Letter = a | b | c | d | e | f | g | h | i | j | k | l

pub fn Letter.capital(self) -> Text { @name.upper_ascii() }

// An exit is a row of doors, each a meter wide. `start` counts from its wall's north or west end.
pub data Exit is Json { key letter: Letter, wall: Wall, start: Position, doors: Extent }

pub fn Exit.title(self) -> Text { "Exit {@letter.capital()}" }

spec fn Hall.has(self, x: Int, y: Int) -> Bool { 0 <= x < @width and 0 <= y < @depth }

// The squares just inside an exit's doors.
pub fn Hall.doorway(self, exit: Exit) -> Rect {
  // They're in a row along the wall, one for each door, and a step out of any leaves the hall.
  claim result.width * result.depth == exit.doors
  claim exit.start == if exit.wall.out_x == 0 { result.x } else { result.y }
  claim every square: Square {
    if result.has(square) and @has(square.x, square.y) {
      not @has(square.x + exit.wall.out_x, square.y + exit.wall.out_y)
    }
  }

  match exit.wall {
    :north => Rect { x: exit.start, y: 0, width: exit.doors, depth: 1 }
    :south => Rect { x: exit.start, y: @depth - 1, width: exit.doors, depth: 1 }
    :west => Rect { x: 0, y: exit.start, width: 1, depth: exit.doors }
    :east => Rect { x: @width - 1, y: exit.start, width: 1, depth: exit.doors }
  }
}

// The squares just outside an exit's doors.
pub fn Hall.threshold(self, exit: Exit) -> Rect {
  @doorway(exit).moved(exit.wall.out_x, exit.wall.out_y)
}
