// What's selected, which is some pieces, one exit or one zone, and what can be done to it.
import ../rules/drags { Grip, along, exit_at, piece_at, zone_at }
import ../rules/grid { Square }
import ../rules/hall { Exit, Letter }
import ../rules/plan { Plan, Tag }
import ../rules/rect { Rect }
import ../rules/renumbering { FirstNumber, Stride }
import ./document

// What's chosen may have left the plan since, and is selected again if Undo or Redo brings it back.
type Chosen = pieces(List<Tag>) | exit(Letter) | zone(id: Int)

const nothing = Chosen.pieces([])

var chosen = nothing
var before_grab = nothing

live tags: List<Tag> = if @chosen is :pieces(tags) { tags } else { [] }

pub live pieces = document.plan.pieces.filter(piece => @tags.has(piece.tag))
pub live booths = @pieces.filter(piece => piece.tag.kind == :booth)
pub live exit = document.plan.exits.first_where(it => @chosen == :exit(it.letter))
pub live zone = document.plan.zones.first_where(it => @chosen == :zone(it.id))
pub live is_empty = @pieces.is_empty() and @exit is none and @zone is none

pub fn clear() { @chosen = nothing }

pub fn add_within(area: Rect) {
  added = document.plan.pieces.filter(it => it.area.overlaps(area) and not @tags.has(it.tag))
  @chosen = :pieces(@tags + added.map(it => it.tag))
}

// A click on open floor selects a zone, unless Shift has kept some pieces selected.
pub fn click_floor(square: Square) {
  if not @pieces.is_empty() { return }
  @chosen = if zone_at(document.plan, square) is some(found) { :zone(found.id) } else { nothing }
}

// Selects what's on a square, and returns what a drag from there would hold. With `extends`, a
// piece joins the selection or leaves it. A zone is held only if it's selected already.
pub fn grab(square: Square, extends: Bool) -> Grip? {
  @before_grab = @chosen
  if exit_at(document.plan, square) is some(found) {
    @chosen = :exit(found.letter)
    return :exit(found)
  }

  if piece_at(document.plan, square) is some(piece) { return grab_piece(piece.tag, extends) }
  if @zone is some(zone) and zone.area.has(square) { return :zone(zone.id) }
  @chosen = if extends { :pieces(@tags) } else { nothing }
  :lasso
}

fn grab_piece(tag: Tag, extends: Bool) -> Grip? {
  if not @tags.has(tag) {
    @chosen = :pieces(if extends { @tags + [tag] } else { [tag] })
  } else if extends {
    @chosen = :pieces(@tags.filter(it => it != tag))
    return none
  }

  :pieces(@pieces.map(it => it.tag))
}

pub fn undo_grab() { @chosen = @before_grab }

pub fn delete() {
  if @exit is some(exit) { document.make(:remove_exit(exit.letter)) }
  if @zone is some(zone) { document.make(:remove_zone(zone.id)) }
  document.make(:remove(@pieces.map(it => it.tag)))
  clear()
}

pub fn turn() {
  if @pieces is [piece] { document.make(:turn(piece.tag)) }
}

pub fn renumber(first: FirstNumber, stride: Stride) {
  document.make(:renumber(@booths.map(it => it.tag), first, stride))
}

// Keeps the same pieces selected, if their numbers have changed since `before`.
pub fn follow_numbers(before: Plan) {
  if @chosen is not :pieces(_) or not document.plan.is_renumbering_of(before) { return }
  places = Set.of(before.pieces.filter(it => @tags.has(it.tag)).map(it => it.area))
  @chosen = :pieces(document.plan.pieces.filter(it => places.has(it.area)).map(it => it.tag))
}

pub fn nudge(dx: Int, dy: Int) {
  if @exit is some(exit) {
    start = exit.start + along(exit.wall, Square { x: dx, y: dy })
    document.make(:replace_exit(Exit { ..exit, start }))
  } else if @zone is some(zone) {
    document.make(:move_zone(zone.id, dx, dy))
  } else {
    document.make(:move(@pieces.map(it => it.tag), dx, dy))
  }
}
