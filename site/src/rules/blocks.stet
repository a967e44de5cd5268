// Booths are laid in blocks of one size.
import ./grid { Square }
import ./hall { Hall }
import ./rect { Rect }

pub table BoothSize | width: Int | depth: Int {
  standard          | 3          | 3
  wide              | 6          | 3
  deep              | 3          | 6
  island            | 6          | 6
  shallow           | 3          | 2
  slim              | 2          | 3
  kiosk             | 2          | 2
}

pub fn BoothSize.label(self) -> Text { "{@width} × {@depth} m" }

// The booths that a drag lays, in reading order. The first covers `from`, and more are added in
// rows and columns until `to` is covered or the next wouldn't fit in the hall.
pub fn block(hall: Hall, size: BoothSize, from: Square, to: Square) -> List<Rect> {
  columns = starts(from.x, to.x, size.width, hall.width)
  starts(from.y, to.y, size.depth, hall.depth)
    .flat_map(y => columns.map(x => Rect { x, y, width: size.width, depth: size.depth }))
}

fn starts(from: Int, to: Int, step: Int, room: Int) -> List<Int> {
  first = min(from, room - step)
  last = first + (to - first).floor_div(step) * step
  var found = List<Int>()
  for start in min(first, last)..=max(first, last) by step {
    if 0 <= start <= room - step { found.push(start) }
  }

  found
}
