// The state of the journey, as the puppeteer plays it.
import ./controls
import ./dragging
import ./house
import ./reel { depth_for }
import ./remarks { remark_on }
import ./rules/cue { Cue }
import ./rules/take { Take }
import ./saved
import ./score { notes_between }
import ./sound
import ./tale { Chapter }

pub var chapter = Chapter.palace
pub var remark: Text? = none
pub var is_closing = false

// This counts the scenes that have been opened, so that opening the same one again is a change.
pub var openings = 0

var recording = Take(Chapter.palace.script().scene)

pub live play = @recording.play

live script = @chapter.script()
live done = @play.done
pub live hint = @script.passages.get(@done)?.hint

// On the road home, each errand's hint has to be asked for.
var asked_at: Int? = none
pub live is_hint_hidden = @chapter.is_homeward() and @hint is not none and @asked_at != @done

pub fn ask_for_hint() {
  @asked_at = @done
  house.free_the_keys()
}

live lines = @script.lines()
pub live line = @lines.get(@done) else @lines[@done - 1]

pub fn open(next: Chapter) {
  // Another tab may have cleared what's saved. He can still start this scene again, or go on from
  // it.
  unsaved = if next == @chapter { @recording.opening.place.depth } else { @play.place.depth }
  depth = depth_for(next, saved.acts) else unsaved
  @chapter = next
  @recording = Take(next.script().scene.entered_at(depth))
  @remark = none
  @asked_at = none
  @is_closing = false
  @openings += 1
  dragging.let_go()
  raise_curtain()
}

// He can't be moved while the cloth is still dark, or a key that's held could walk him into a pit.
pub action raise_curtain() {
  restart if running

  await sleep(1s)
}

pub fn tick() {
  cue = controls.next_cue(@play.place)
  if raise_curtain.running { return }
  if @play.errand() is none {
    // These last ticks only let his limbs come to rest. The take has already been kept.
    _ = @recording.step(Cue {})
    return
  }

  before = copy @play
  events = @recording.step(cue)
  sound.play(notes_between(before, @play, events))
  for event in events {
    if event is :rode(distance) {
      dragging.ride(distance)
      continue
    }

    if remark_on(event, @chapter) is some(words) { say_briefly(words) } else { @remark = none }

    // A drag that went on would lead him straight back into the pit.
    if event == :fell { dragging.let_go() }
  }

  if @play.errand() is none { finish() }
}

pub action finish() {
  skip if running

  saved.keep(@chapter, @recording.opening.place.depth, @recording.cues)

  // An epilogue needs time to be read.
  if @script.epilogue is not none { await sleep(6s) }
  @is_closing = true
  await sleep(850ms)

  if not @chapter.leads_to_performance() and @chapter.next() is some(next) {
    open(next)
  } else {
    house.take_a_seat()
  }
}

action say_briefly(words: Text) {
  restart if running

  @remark = words
  await sleep(3s)
  @remark = none
}
