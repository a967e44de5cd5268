// Adds booths one at a time, wherever they do no harm.
import widgets/toasts
import ../rules/filling { left_to_try, places_along_aisles, places_beside, with_harmless_booth }
import ../rules/plan { Plan }
import ../rules/rect { Rect }
import ./document
import ./editor

// Most places take far less than a frame to try, so the page is drawn after this many, or after
// this long if that's sooner.
const places_a_frame = 25
const time_a_frame = 50ms

pub data Progress { added: Int, places_left: Int }

var latest = Progress { added: 0, places_left: 0 }

pub live progress: Progress? = if fill.running { @latest } else { none }

pub action fill() {
  skip if running

  size = editor.booth_size
  cut_off_before = people_cut_off()
  var plan = document.plan, added = 0
  var tried = Set<Rect>()
  has_aisle = plan.has_aisle()
  var places = if has_aisle {
    places_along_aisles(document.review.survey, size).reversed()
  } else {
    plan.booths().flat_map(booth => places_beside(booth.area, size))
  }

  places = left_to_try(plan, places, tried)
  var drawn_at = await show(plan, added, places.size) else return
  while places.pop() is some(place) {
    tried.add(place)
    fuller = with_harmless_booth(document.review, place)
    is_frame_due = @latest.places_left - places.size >= places_a_frame
      or Clock.monotonic() - drawn_at >= time_a_frame

    // In a large hall it takes as long to draw a booth as to try it, so there's a frame between.
    if is_frame_due or fuller is not none {
      drawn_at = await show(plan, added, places.size) else return
    }

    plan = fuller else continue
    if added == 0 { document.replace_with(plan) } else { document.amend(plan) }
    added += 1
    if has_aisle {
      // This booth may have made room where there was none, so what's been tried waits for the
      // next round.
      places = tried.keys().reversed() + places
      tried.clear()
    } else {
      places.append(places_beside(place, size))
    }

    places = left_to_try(plan, places, tried)
    drawn_at = await show(plan, added, places.size) else return
  }

  (booths, cut_off) = (added.with_noun("booth", "booths"), people_cut_off())
  toasts.show(
    if added == 0 {
      "No {if has_aisle { "aisle" } else { "block" }} has room for another booth of {size.label()} without more trouble."
    } else if cut_off > cut_off_before {
      "Added {booths}. The number of visitors cut off rose from {cut_off_before.with_commas()} to {cut_off.with_commas()}."
    } else {
      "Added {booths}, with no new trouble."
    }
  )
}

// Lets the page draw the counts, and returns the time. It's none if the organizer has taken over
// meanwhile, perhaps to undo this.
fn show(plan: Plan, added: Int, places_left: Int) -> MonotonicTime? {
  @latest = Progress { added, places_left }
  _ = await Window.next_frame()
  if document.plan == plan { Clock.monotonic() } else { none }
}

fn people_cut_off() -> Int { document.review.with_closed(none).outcome.loads.cut_off }
