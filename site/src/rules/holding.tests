// Helpers for the tests that give cues straight to the rules, with no page.
import ./cue { Cue, Event }
import ./play { Play }

pub const idle = Cue {}
pub const left = Cue { walk: :left }
pub const right = Cue { walk: :right }
pub const grow = Cue { pull: :toward_lamp }
pub const shrink = Cue { pull: :toward_cloth }
pub const hand = Cue { uses_hand: true }

pub fn held(cue: Cue, ticks: Int) -> List<Cue> { List.filled(ticks, cue) }

// Steps the cue for so many ticks, and returns what came of it.
pub fn hold(edit play: Play, cue: Cue, ticks: Int) -> List<Event> {
  var events = List<Event>()
  for _ in 0..ticks { events.append(play.step(cue)) }
  events
}
