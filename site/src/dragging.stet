// Dragging the puppet. A drag can start anywhere on the stage, so a finger needn't cover him.
import ./controls
import ./journey
import ./rules/geometry { Point, cloth_width }
import ./rules/optics { Place }
import ./rules/steering { dragged }

// A press that moves fewer pixels than this is a tap.
const tap_distance = 6.0

// `ridden` is how far the scenery has carried him since he was taken hold of.
data Grip { pointer: Int, x: F64, y: F64, from: Place, ridden: Point = Point { x: 0, y: 0 } }

var grip: Grip? = none

// Where the pointer is asking for him to be. This is none until a press has become a drag.
pub var target: Place? = none

pub fn take_hold(event: PointerEvent) {
  if event.button != 0 or @grip is not none { return }
  @grip = Grip { pointer: event.id, x: event.client_x, y: event.client_y, from: journey.play.place }
}

// This goes by the window's coordinates, since a narrow stage slides along under the pointer.
pub fn follow(event: PointerEvent) {
  held = @grip else return
  if held.pointer != event.id { return }
  (right, down) = (event.client_x - held.x, event.client_y - held.y)
  if @target is none and right.hypot(down) < tap_distance { return }
  wanted = dragged(held.from, in_units(right, event), in_units(down, event))
  @target = wanted.shifted(right: held.ridden.x, down: held.ridden.y)
}

// A drag rides along with him, or a finger that was held still would walk him off the ferry.
pub fn ride(distance: Point) {
  if edit @grip is some(held) {
    held.ridden = Point { x: held.ridden.x + distance.x, y: held.ridden.y + distance.y }
  }

  @target = @target.map(place => place.shifted(right: distance.x, down: distance.y))
}

fn in_units(pixels: F64, event: PointerEvent) -> Int {
  (pixels * F64(cloth_width) / event.width).round().to_int_clamped(-cloth_width, cloth_width)
}

// A tap lifts whatever is in reach.
pub fn end(event: PointerEvent, is_canceled: Bool = false) {
  if @grip?.pointer != event.id { return }
  if @target is none and not is_canceled and journey.play.in_reach() is not none {
    controls.use_hand()
  }

  let_go()
}

pub fn let_go() {
  @grip = none
  @target = none
}
