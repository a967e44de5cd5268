// The tool in hand, and what the pointer is doing with it.
import ../rules/blocks { BoothSize }
import ../rules/drags { Drag, Grip }
import ../rules/grid { Square }
import ./document

pub table Tool | label: Str | hint: Str {
  booths       | "Booths"   | "Click to place a booth, or drag out a block."
  exit         | "Exit"     | "Drag along a wall. Each meter is one door."
  obstacle     | "Obstacle" | "Drag out a stage, a pillar or a room."
}

pub var tool = Tool.booths
pub var booth_size = BoothSize.standard
pub var pointer: Square? = none

// What was taken hold of, and where, for as long as the button is down.
var held: (Grip, Square)? = none

// A pointer that only hovers shows what a click would draw.
pub live drag = drag_to(@pointer, @held, drawing_grip(@tool, @booth_size))

fn drag_to(square: Square?, hold: (Grip, Square)?, hovering: Grip?) -> Drag? {
  to = try square
  (grip, from) = hold else (try hovering, to)
  Drag { grip, from, to }
}

fn drawing_grip(chosen: Tool, size: BoothSize) -> Grip? {
  match chosen {
    :booths => :new_booths(size)
    :exit => :new_exit
    :obstacle => :new_obstacle
  }
}

pub fn pick_tool(chosen: Tool) {
  @tool = chosen
  @held = none
}

pub fn pick_booth_size(size: BoothSize) {
  @booth_size = size
  pick_tool(:booths)
}

pub fn point_at(square: Square) { @pointer = square }

pub fn press(square: Square) {
  @pointer = square
  @held = (drawing_grip(@tool, @booth_size) else return, square)
}

pub fn release() {
  if @held is none { return }
  finished = copy @drag else return

  // Without a pointer there's no preview, so what was just done stays in view until it next moves.
  cancel()
  if finished.change(document.plan.hall) is some(change) { document.make(change) }
}

pub fn cancel() {
  @held = none
  @pointer = none
}
