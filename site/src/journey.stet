// The state of the journey, as the puppeteer plays it.
import ./controls
import ./metronome { Metronome }
import ./rules/play { Play }
import ./tale { Chapter }

pub var chapter = Chapter.palace
pub var play = Play(Chapter.palace.script().scene)

pub fn open(next: Chapter) {
  @chapter = next
  @play = Play(next.script().scene)
}

task perform {
  var metronome = Metronome(await Window.next_frame())
  loop {
    now = await Window.next_frame()
    for _ in 0..metronome.ticks_until(now) { tick() }
  }
}

fn tick() {
  _ = @play.step(controls.next_cue())
  if @play.errand() is none and @chapter.next() is some(next) { open(next) }
}
