// The state of the journey, as the puppeteer plays it.
import ./controls
import ./metronome { Metronome }
import ./remarks { remark_on }
import ./rules/play { Play }
import ./tale { Chapter }

pub var chapter = Chapter.palace
pub var play = Play(Chapter.palace.script().scene)
pub var remark: Text? = none

live passages = @chapter.script().passages
pub live passage = @passages.get(@play.done)

pub fn open(next: Chapter) {
  @remark = none
  @chapter = next
  @play = Play(next.script().scene)
}

task perform {
  var metronome = Metronome(await Window.next_frame())
  loop {
    now = await Window.next_frame()
    for _ in 0..metronome.ticks_until(now) { tick() }
  }
}

fn tick() {
  for event in @play.step(controls.next_cue()) {
    if remark_on(event) is some(words) { say_briefly(words) } else { @remark = none }
  }

  if @play.errand() is none and @chapter.next() is some(next) { open(next) }
}

action say_briefly(words: Text) {
  restart if running

  @remark = words
  await sleep(3s)
  @remark = none
}
