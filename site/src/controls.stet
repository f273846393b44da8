// Turns whatever is being held into a cue for each tick.
import ./dragging
import ./house
import ./rules/cue { Cue, Pull, Side }
import ./rules/optics { Place }
import ./rules/steering { cue_toward }

pub type Direction = left | right | toward_lamp | toward_cloth

// Keys go by their place on the keyboard, so W, A, S and D work in any layout.
table direction_of(code: Str) -> Direction? {
  "ArrowLeft" or "KeyA"  => :left
  "ArrowRight" or "KeyD" => :right
  "ArrowDown" or "KeyS"  => :toward_lamp
  "ArrowUp" or "KeyW"    => :toward_cloth
  else                   => none
}

// What each held key or button asks for. Two can ask for the same thing, and be let go separately.
var held = Map<Text, Direction>()
var wants_hand = false

pub fn is_held(direction: Direction) -> Bool { @held.any((_, it) => it == direction) }

// Moving him takes the focus from any button, and keeps it until he's let go. Otherwise, after a
// stray Tab, the Space that was meant to lift would press that button.
pub fn press_key(event: KeyEvent) {
  if event.ctrl or event.meta or event.alt { return }
  if direction_of(event.code) is some(direction) {
    hold(event.code, direction)
    house.free_the_keys()
  } else if event.code == "Space" {
    if not event.repeat { use_hand() }
  } else if event.code != "Tab" or @held.is_empty() {
    return
  }

  event.prevent_default()
}

pub fn hold(source: Str, direction: Direction) { @held[source] = direction }

pub fn use_hand() { @wants_hand = true }

pub fn release(source: Str) { _ = @held.swap_remove(source) }

pub fn release_all() {
  @held = Map<Text, Direction>()
  @wants_hand = false
  dragging.let_go()
}

// A key that's let go in another window is never reported.
task release_on_blur {
  loop {
    await Window.wait_for(["blur"])
    release_all()
  }
}

// A key or a button that's held wins over a drag.
pub fn next_cue(place: Place) -> Cue {
  uses_hand = copy @wants_hand
  @wants_hand = false
  if @held.is_empty() and dragging.target is some(target) {
    return Cue { ..cue_toward(place, target), uses_hand }
  }

  Cue { walk: held_side(), pull: held_pull(), uses_hand }
}

fn held_side() -> Side? {
  if is_held(:left) == is_held(:right) { return none }
  if is_held(:left) { :left } else { :right }
}

fn held_pull() -> Pull? {
  if is_held(:toward_lamp) == is_held(:toward_cloth) { return none }
  if is_held(:toward_lamp) { :toward_lamp } else { :toward_cloth }
}
