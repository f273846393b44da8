// The state of the performance, as the audience watches it.
import ./reel { Reel }
import ./score { notes_between }
import ./sound

pub var reel: Reel? = none
pub var is_paused = false

pub live is_running = not @is_paused and @reel?.is_over() == false

pub fn start(take fresh: Reel) {
  @reel = fresh
  @is_paused = false
}

pub fn tick() {
  if edit @reel is some(reel) {
    before = copy reel.play
    events = reel.advance()
    sound.play(notes_between(before, reel.play, events))
  }
}

pub fn wind_to(position: Int) {
  if edit @reel is some(reel) { reel.wind_to(position) }
}

// A negative number of ticks winds it back.
pub fn wind_by(ticks: Int) {
  if edit @reel is some(reel) { reel.wind_to(reel.position() + ticks) }
}

// Playing a performance that's over starts it again.
pub fn play_or_pause() {
  was_running = copy @is_running
  if @reel?.is_over() == true { wind_to(0) }
  @is_paused = was_running
}
