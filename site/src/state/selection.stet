// What's selected, which is some pieces, one exit or one zone, and what can be done to it.
import ../rules/drags { Grip, along, exit_at, piece_at, zone_at }
import ../rules/grid { Square }
import ../rules/hall { Exit, Letter }
import ../rules/plan { Plan, Tag }
import ../rules/rect { Rect }
import ../rules/renumbering { FirstNumber, Stride }
import ./document

var tags: List<Tag> = []
var letter: Letter? = none
var zone_id: Int? = none
var before_grab: (List<Tag>, Letter?, Int?) = ([], none, none)

pub live pieces = document.plan.pieces.filter(piece => @tags.has(piece.tag))
pub live booths = @pieces.filter(piece => piece.tag.kind == :booth)
pub live exit = document.plan.exits.first_where(it => it.letter == @letter)
pub live zone = document.plan.zones.first_where(it => it.id == @zone_id)
pub live is_empty = @pieces.is_empty() and @exit is none and @zone is none

pub fn clear() { (@tags, @letter, @zone_id) = ([], none, none) }

pub fn add_within(area: Rect) {
  for piece in document.plan.pieces {
    if piece.area.overlaps(area) and not @tags.has(piece.tag) { @tags.push(piece.tag) }
  }
}

// A click on open floor selects a zone, unless Shift has kept some pieces selected.
pub fn click_floor(square: Square) {
  if @pieces.is_empty() { (@tags, @zone_id) = ([], zone_at(document.plan, square)?.id) }
}

// Selects what's on a square, and returns what a drag from there would hold. With `extends`, a
// piece joins the selection or leaves it. A zone is held only if it's selected already.
pub fn grab(square: Square, extends: Bool) -> Grip? {
  @before_grab = (@tags, @letter, @zone_id)
  held_zone: Int? = if @zone is some(chosen) and chosen.area.has(square) { chosen.id } else { none }
  (@letter, @zone_id) = (none, none)
  if exit_at(document.plan, square) is some(found) {
    (@tags, @letter) = ([], found.letter)
    return :exit(found)
  }

  piece = piece_at(document.plan, square) else {
    if not extends { clear() }
    @zone_id = held_zone
    return held_zone.map(id => Grip.zone(id)) else :lasso
  }

  if not @tags.has(piece.tag) {
    if not extends { clear() }
    @tags.push(piece.tag)
  } else if extends {
    @tags.retain(tag => tag != piece.tag)
    return none
  }

  :pieces(@pieces.map(it => it.tag))
}

pub fn undo_grab() { (@tags, @letter, @zone_id) = @before_grab }

pub fn delete() {
  if @exit is some(chosen) { document.make(:remove_exit(chosen.letter)) }
  if @zone is some(chosen) { document.make(:remove_zone(chosen.id)) }
  document.make(:remove(@pieces.map(it => it.tag)))
  clear()
}

pub fn turn() {
  if @pieces is [piece] { document.make(:turn(piece.tag)) }
}

pub fn renumber(first: FirstNumber, stride: Stride) {
  document.make(:renumber(@booths.map(it => it.tag), first, stride))
}

// Keeps the same pieces selected, if their numbers have changed since `before`.
pub fn follow_numbers(before: Plan) {
  if not document.plan.is_renumbering_of(before) { return }
  places = Set.of(before.pieces.filter(it => @tags.has(it.tag)).map(it => it.area))
  @tags = document.plan.pieces.filter(it => places.has(it.area)).map(it => it.tag)
}

pub fn nudge(dx: Int, dy: Int) {
  if @exit is some(chosen) {
    start = chosen.start + along(chosen.wall, Square { x: dx, y: dy })
    document.make(:replace_exit(Exit { ..chosen, start }))
  } else if @zone is some(chosen) {
    document.make(:move_zone(chosen.id, dx, dy))
  } else {
    document.make(:move(@pieces.map(it => it.tag), dx, dy))
  }
}
