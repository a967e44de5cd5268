// The square that the pointer or the keyboard was last on, and the keys that work from it.
import ../rules/drags { nearest_inside }
import ../rules/grid { Square }
import ../state/document
import ../state/editor
import ../state/selection

pub helper plan_cursor() {
  var last_square: Square? = none

  // A pointer that only trembles mustn't bring back the preview that its click has just ended.
  pub fn follow(square: Square) {
    if @last_square != square { move_to(square) }
  }

  pub fn forget() { @last_square = none }

  fn move_to(square: Square) {
    @last_square = square
    editor.point_at(square)
  }

  // The arrows move the selection. With Shift, or with nothing selected, they move a cursor for
  // which Enter is the mouse's button.
  pub fn hear_key(event: KeyEvent) {
    if event.ctrl or event.alt or event.meta { return }
    hall = document.plan.hall
    cursor = @last_square else Square { x: hall.width / 2, y: hall.depth / 2 }
    if arrow(event.key) is some((dx, dy)) {
      if selection.is_empty or editor.is_holding or event.shift {
        move_to(nearest_inside(hall, cursor.plus(dx, dy)))
      } else {
        selection.nudge(dx, dy)
      }
    } else if event.key == "Enter" {
      if editor.is_holding { editor.release() } else { editor.press(cursor, event.shift) }
    } else {
      return
    }

    event.prevent_default()
    event.stop_propagation()
  }
}

table arrow(key: Str) -> (Int, Int)? {
  "ArrowLeft"  => (-1, 0)
  "ArrowRight" => (1, 0)
  "ArrowUp"    => (0, -1)
  "ArrowDown"  => (0, 1)
  else         => none
}
