// What's selected, which is some pieces or one exit, and what can be done to it.
import ../rules/drags { Grip, along, exit_at, piece_at }
import ../rules/grid { Square }
import ../rules/hall { Exit, Letter }
import ../rules/plan { Tag }
import ../rules/rect { Rect }
import ./document

var tags: List<Tag> = []
var letter: Letter? = none

pub live pieces = document.plan.pieces.filter(piece => @tags.has(piece.tag))
pub live exit = document.plan.exits.first_where(it => it.letter == @letter)
pub live is_empty = @pieces.is_empty() and @exit is none

pub fn clear() { (@tags, @letter) = ([], none) }

pub fn add_within(area: Rect) {
  for piece in document.plan.pieces {
    if piece.area.overlaps(area) and not @tags.has(piece.tag) { @tags.push(piece.tag) }
  }
}

// Selects what's on a square, and returns what a drag from there would hold. With `extends`, a
// piece joins the selection or leaves it.
pub fn grab(square: Square, extends: Bool) -> Grip? {
  @letter = none
  if exit_at(document.plan, square) is some(found) {
    (@tags, @letter) = ([], found.letter)
    return :exit(found)
  }

  piece = piece_at(document.plan, square) else {
    if not extends { clear() }
    return :lasso
  }

  if not @tags.has(piece.tag) {
    if not extends { clear() }
    @tags.push(piece.tag)
  } else if extends {
    @tags.retain(tag => tag != piece.tag)
    return none
  }

  :pieces(@pieces.map(it => it.tag))
}

pub fn delete() {
  if @exit is some(chosen) { document.make(:remove_exit(chosen.letter)) }
  document.make(:remove(@pieces.map(it => it.tag)))
  clear()
}

pub fn turn() {
  if @pieces is [piece] { document.make(:turn(piece.tag)) }
}

pub fn nudge(dx: Int, dy: Int) {
  if @exit is some(chosen) {
    start = chosen.start + along(chosen.wall, Square { x: dx, y: dy })
    document.make(:replace_exit(Exit { ..chosen, start }))
  } else {
    document.make(:move(@pieces.map(it => it.tag), dx, dy))
  }
}
