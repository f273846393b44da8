// A whole performance, written into the part of a link that follows the "#".
import ./reel { Reel, read_acts, write_act }
import ./rules/cue { ticks_a_second }
import ./rules/notation
import ./tale { Chapter }

const prefix = "play="

// Checking a take means playing it, so a stranger's link is held to an hour of movement.
const most_ticks = 60 * 60 * ticks_a_second

// A tick takes two letters at most, and each scene may add a depth and a dot.
const most_letters = most_ticks * 2 + Chapter.all.size * "800.".size

pub type Invitation = absent | damaged | whole(Reel)

// This is none for a performance that's too long for `read` to accept.
pub fn write(reel: Reel) -> Text? {
  if reel.acts.sum(act => act.cues.size) > most_ticks { return none }
  prefix + reel.acts.map(act => write_act(act.chapter, act.first_depth, act.cues)).join(".")
}

pub fn read(fragment: Str) -> Invitation {
  pasted = fragment.strip_prefix(prefix) else return :absent

  // A link that ends a sentence picks up its full stop.
  written = pasted.strip_suffix(".") else pasted
  if written.size > most_letters { return :damaged }
  takes = written.split('.').list().map(part => Text(part))

  // A take that can't be read is never played, so it costs nothing.
  if takes.sum(it => notation.ticks_in(it) else 0) > most_ticks { return :damaged }
  reel = Reel.of(read_acts(takes)) else return :damaged

  // A saved journey may stop part of the way home, but a link that does has lost something.
  if reel.acts.size == takes.size { :whole(reel) } else { :damaged }
}
