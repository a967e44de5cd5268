// One finger uses the tool. A second abandons that, and the frame zooms with them both.
import browser
import ./pointer { tool_pointer }

pub helper pinch_watcher(pointer: tool_pointer) {
  // A second finger counts wherever on the page it lands.
  pub fn watch() {
    window.on_pointerdown(event => if is_extra(event) { begin() }, capture: true)
  }

  // The frame hears the second finger for itself, but the first was kept from it.
  fn begin() {
    if pointer.abandon() is some(first) and first.touch { land_again(first) }
  }
}

pub fn is_extra_finger(event: PointerEvent) -> Bool {
  event.touch and browser.event_of(event.handle) is some(raw) and is_extra(raw)
}

// The browser calls a finger primary only if no other was down when it landed. So once there have
// been two, nothing is drawn until they've all lifted.
fn is_extra(event: Event) -> Bool {
  pointer = event.as<browser.PointerEvent>() else return false
  pointer.pointer_type == "touch" and not pointer.is_primary
}

// Fakes an event, in which a finger lands again where it is now. It's marked as an extra one, so
// the tool lets it through to the frame.
//
// This is why the page has access to browser.Navigation. Any `dispatch_event` needs that, since a
// faked click could follow a link, but this one navigates nowhere. The frame can't just hear the
// real landing, because it then captures the finger, and pans when it should draw. Nor has it any
// other way to be given a finger.
action land_again(finger: PointerEvent) {
  overlap if running

  surface = window.document.get_element_by_id("plan") else return
  _ = await surface.dispatch_event(
    browser.PointerEvent(
      "pointerdown",
      pointer_id: finger.id,
      pointer_type: "touch",
      is_primary: false,
      client_x: finger.client_x,
      client_y: finger.client_y,
      bubbles: true,
    )
  )
}
