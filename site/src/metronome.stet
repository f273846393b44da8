// Turns the screen's frames, at whatever rate they come, into the rules' even ticks.
import ./rules/cue { ticks_a_second }

// A hidden tab gets no frames, so a long gap counts as a short one.
const longest_gap_ms = 100.0

// Starting half a tick in keeps a 60 Hz screen's jitter from doubling or skipping a tick.
type Metronome { last_frame: F64, owed: F64 = 0.5 }

// Calls `tick` sixty times a second, for as long as the task that awaits this lasts.
pub fn every_tick(tick: fn()) {
  var metronome = Metronome { last_frame: await Window.next_frame() }
  loop {
    now = await Window.next_frame()
    for _ in 0..metronome.ticks_until(now) { tick() }
  }
}

fn Metronome.ticks_until(edit self, now: F64) -> Int {
  @owed += min(now - @last_frame, longest_gap_ms) * F64(ticks_a_second) / 1000.0
  @last_frame = now
  ticks = @owed.floor()
  @owed -= ticks
  ticks.to_int_clamped(0, ticks_a_second)
}

test "a second is sixty ticks at any frame rate" {
  rate = each(30, 60, 144)
  var metronome = Metronome { last_frame: 0.0 }, ticks = 0
  for frame in 1..=rate {
    ticks += metronome.ticks_until(F64(frame) * 1000.0 / F64(rate))
  }

  expect ticks == 60
}
