// The tool in hand, and what the pointer is doing with it.
import ../rules/blocks { BoothSize }
import ../rules/drags { Drag, Grip }
import ../rules/grid { Square }
import ../rules/rect { Rect }
import ./document
import ./selection

pub table Tool | label: Str   | hint: Str {
  select       | "Select"     | "Drag a booth, an exit or a selected zone to move it. Drag across the floor to select a block."
  booths       | "Booths"     | "Click to place a booth, or drag out a block."
  exit         | "Exit"       | "Drag along a wall. Each meter is one door."
  obstacle     | "Obstacle"   | "Drag out a stage, a pillar or a room."
  aisle        | "Aisle"      | "Drag out an aisle. Booths stay off it, and are fitted along it."
  keep_clear   | "Keep clear" | "Drag out floor where no booth may stand."
  pan          | "Pan"        | "Zoom in, and then drag to look around."
}

pub var tool = Tool.select
pub var booth_size = BoothSize.standard
pub var pointer: Square? = none

// What was taken hold of, and where, for as long as the button is down.
var held: (Grip, Square)? = none

pub live is_holding = @held is not none

// A pointer that only hovers shows what a click would draw.
pub live drag = drag_to(@pointer, @held, drawing_grip(@tool, @booth_size))

fn drag_to(square: Square?, hold: (Grip, Square)?, hovering: Grip?) -> Drag? {
  to = try square
  (grip, from) = hold else (try hovering, to)
  Drag { grip, from, to }
}

fn drawing_grip(chosen: Tool, size: BoothSize) -> Grip? {
  match chosen {
    :booths => :new_booths(size)
    :exit => :new_exit
    :obstacle => :new_obstacle
    :aisle => :new_zone(:aisle)
    :keep_clear => :new_zone(:keep_clear)
    :select | :pan => none
  }
}

pub fn pick_tool(chosen: Tool) {
  @tool = chosen
  @held = none
  if chosen is not :select | :pan { selection.clear() }
}

pub fn pick_booth_size(size: BoothSize) {
  @booth_size = size
  pick_tool(:booths)
}

pub fn point_at(square: Square) { @pointer = square }

pub fn press(square: Square, extends: Bool) {
  @pointer = square
  grip = if @tool == :select {
    selection.grab(square, extends)
  } else {
    drawing_grip(@tool, @booth_size)
  }

  @held = grip.map(it => (it, square))
}

pub fn release() {
  if @held is none { return }
  finished = copy @drag else return

  // Without a pointer there's no preview, so what was just done stays in view until it next moves.
  cancel()
  if finished.change(document.plan.hall) is some(change) { document.make(change) }
  if finished.grip is :lasso | :zone(_) and finished.from == finished.to {
    selection.click_floor(finished.to)
  } else if finished.grip == :lasso {
    selection.add_within(Rect.between(finished.from, finished.to))
  }
}

pub fn cancel() {
  @held = none
  @pointer = none
}

// Cancels a drag, and also takes back what its press selected.
pub fn abandon() {
  if @is_holding and @tool == :select { selection.undo_grab() }
  cancel()
}
