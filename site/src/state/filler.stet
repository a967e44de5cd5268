// Adds booths one at a time, wherever they do no harm.
import widgets/toasts
import ../rules/filling { places_beside, with_harmless_booth }
import ../rules/rect { Rect }
import ./document
import ./editor

pub action fill() {
  skip if running

  size = editor.booth_size
  var plan = document.plan, added = 0
  var tried = Set<Rect>()
  var places = plan.booths().flat_map(booth => places_beside(booth.area, size))
  while places.pop() is some(place) {
    if tried.has(place) or plan.pieces.any(piece => piece.area.overlaps(place)) { continue }
    tried.add(place)
    _ = await Window.next_frame()

    // The organizer has taken over, perhaps to undo this.
    if document.plan != plan { return }
    plan = with_harmless_booth(document.review, place) else continue
    if added == 0 { document.replace_with(plan) } else { document.amend(plan) }
    added += 1
    places.append(places_beside(place, size))
  }

  toasts.show(
    if added == 0 {
      "No block has room for another booth of {size.label()} without more trouble."
    } else {
      "Added {added.with_noun("booth", "booths")}, with no new trouble."
    }
  )
}
