// Adds booths one at a time, wherever they do no harm.
import widgets/toasts
import ../rules/filling { places_along_aisles, places_beside, with_harmless_booth }
import ../rules/rect { Rect }
import ./document
import ./editor

pub action fill() {
  skip if running

  size = editor.booth_size
  cut_off_before = people_cut_off()
  var plan = document.plan, added = 0
  var tried = Set<Rect>()
  has_aisle = plan.has_aisle()
  var places = if has_aisle {
    places_along_aisles(document.review.survey, size).reversed()
  } else {
    plan.booths().flat_map(booth => places_beside(booth.area, size))
  }

  while places.pop() is some(place) {
    if tried.has(place) or plan.pieces.any(piece => piece.area.overlaps(place)) { continue }
    tried.add(place)
    _ = await Window.next_frame()

    // The organizer has taken over, perhaps to undo this.
    if document.plan != plan { return }
    plan = with_harmless_booth(document.review, place) else continue
    if added == 0 { document.replace_with(plan) } else { document.amend(plan) }
    added += 1
    if has_aisle {
      // This booth may have made room where there was none, so what's been tried waits for the
      // next round.
      places = tried.keys().reversed() + places
      tried.clear()
    } else {
      places.append(places_beside(place, size))
    }
  }

  (booths, cut_off) = (added.with_noun("booth", "booths"), people_cut_off())
  toasts.show(
    if added == 0 {
      "No {if has_aisle { "aisle" } else { "block" }} has room for another booth of {size.label()} without more trouble."
    } else if cut_off > cut_off_before {
      "Added {booths}. The number of visitors cut off rose from {cut_off_before.with_commas()} to {cut_off.with_commas()}."
    } else {
      "Added {booths}, with no new trouble."
    }
  )
}

fn people_cut_off() -> Int { document.review.with_closed(none).outcome.loads.cut_off }
