// Adds booths one at a time, wherever they do no harm.
import widgets/toasts
import ../rules/filling { with_harmless_booth }
import ../rules/places { Places }
import ../rules/plan { Plan }
import ../rules/wording { fitted_message, no_room_message }
import ./document
import ./editor

// Most places take far less than a frame to try, so the page is drawn after this many, or after
// this long if that's sooner.
const places_a_frame = 25
const time_a_frame = 50ms

pub data Progress { added: Int, places_left: Int }

var latest = Progress { added: 0, places_left: 0 }

pub live progress: Progress? = if fill.running { @latest } else { none }

pub action fill() {
  skip if running

  cut_off_before = people_cut_off()
  var places = Places(document.review.survey, editor.booth_size)
  var plan = document.plan, added = 0
  var drawn_at = await show(plan, added, places.left()) else return
  while places.take_next() is some(place) {
    fuller = with_harmless_booth(document.review, place)

    // In a large hall it takes as long to draw a booth as to try it, so there's a frame between.
    if fuller is not none or is_frame_due(drawn_at, places.left()) {
      drawn_at = await show(plan, added, places.left()) else return
    }

    plan = fuller else continue
    added += 1
    keep(plan, added)
    places.go_on_after(plan, place)
    drawn_at = await show(plan, added, places.left()) else return
  }

  toasts.show(
    if added == 0 {
      no_room_message(places.method, places.size)
    } else {
      fitted_message(added, cut_off_before, people_cut_off())
    }
  )
}

// The first booth makes a step to undo, and the rest join it.
fn keep(plan: Plan, added: Int) {
  if added == 1 { document.replace_with(plan) } else { document.amend(plan) }
}

fn is_frame_due(drawn_at: MonotonicTime, places_left: Int) -> Bool {
  @latest.places_left - places_left >= places_a_frame
    or Clock.monotonic() - drawn_at >= time_a_frame
}

// Lets the page draw the counts, and returns the time. It's none if the organizer has taken over
// meanwhile, perhaps to undo this.
fn show(plan: Plan, added: Int, places_left: Int) -> MonotonicTime? {
  @latest = Progress { added, places_left }
  _ = await Window.next_frame()
  if document.plan == plan { Clock.monotonic() } else { none }
}

fn people_cut_off() -> Int { document.review.with_closed(none).outcome.loads.cut_off }
