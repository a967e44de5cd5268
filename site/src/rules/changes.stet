// Everything that the organizer can do to a plan. A change is a value, so the one that's previewed
// during a drag is the very one that's made at its end.
import ./hall { Exit, Hall, Letter, Wall }
import ./limits { Limits }
import ./plan { Piece, Plan, Refusal, Tag, Visitors, ZoneKind }
import ./rect { Extent, Position, Rect }
import ./renumbering { FirstNumber, Stride, renumber }

pub type Change =
  | lay_booths(List<Rect>)
  | add_obstacle(Rect)
  | move(tags: List<Tag>, dx: Int, dy: Int)
  | turn(Tag)
  | rename(tag: Tag, name: Text)
  | renumber(tags: List<Tag>, first: FirstNumber, stride: Stride)
  | remove(List<Tag>)
  | add_exit(wall: Wall, start: Position, doors: Extent)
  | replace_exit(Exit)
  | remove_exit(Letter)
  | add_zone(kind: ZoneKind, area: Rect)
  | move_zone(id: Int, dx: Int, dy: Int)
  | rename_zone(id: Int, name: Text)
  | remove_zone(id: Int)
  | resize(Hall)
  | set_limits(Limits)
  | set_visitors(Visitors)
  | set_title(Text)

// Makes the whole change, or fails with the reason why it can't be made.
pub fn changed(take plan: Plan, change: Change) -> Plan {
  match change {
    :lay_booths(areas) => lay_booths(edit plan, areas)
    :add_obstacle(area) => plan.add(:obstacle, area)
    :move(tags, dx, dy) => rearrange(edit plan, tags, area => area.moved(dx, dy))
    :turn(tag) => rearrange(edit plan, [tag], area => area.turned())
    :rename(tag, name) => plan.rename(tag, name)
    :renumber(tags, first, stride) => renumber(edit plan, tags, first, stride)
    :remove(tags) => plan.remove(tags)
    :add_exit(wall, start, doors) =>
      plan.place_exit(Exit { letter: plan.free_letter(), wall, start, doors })
    :replace_exit(exit) => {
      plan.remove_exit(exit.letter)
      plan.place_exit(exit)
    }
    :remove_exit(letter) => plan.remove_exit(letter)
    :add_zone(kind, area) => plan.add_zone(kind, area)
    :move_zone(id, dx, dy) => plan.move_zone(id, dx, dy)
    :rename_zone(id, name) => plan.rename_zone(id, name)
    :remove_zone(id) => plan.remove_zone(id)
    :resize(hall) => return plan.resized(hall)
    :set_limits(limits) => plan.limits = limits
    :set_visitors(visitors) => plan.visitors = visitors
    :set_title(title) => plan.title = title
  }

  plan
}

// A block leaves out any booth that doesn't fit, such as one on a pillar. It's refused only if none
// of them does.
fn lay_booths(edit plan: Plan, areas: [Rect]) {
  count_before = plan.pieces.size
  var last_refusal: Refusal? = none
  for area in areas {
    plan.add(:booth, area) catch refusal { last_refusal = refusal }
  }

  if plan.pieces.size == count_before and last_refusal is some(refusal) { fail refusal }
}

// All the pieces are lifted before any is put down, so that they don't get in each other's way.
fn rearrange(edit plan: Plan, tags: [Tag], new_area: fn(Rect) -> Rect) {
  lifted = plan.pieces.filter(piece => tags.has(piece.tag))

  // Putting them back would change their order, which would count as a change to undo.
  if lifted.all(piece => new_area(piece.area) == piece.area) { return }
  plan.remove(tags)
  for piece in lifted { plan.place(Piece { ..piece, area: new_area(piece.area) }) }
}
