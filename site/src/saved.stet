// What the browser keeps between visits.
import json { Json }
import storage
import ./reel { read_acts, write_take }
import ./rules/cue { Cue }
import ./rules/optics { Depth }
import ./tale { Chapter }

// There's one take for each scene that has been finished, in order.
data Saved { takes: List<Text> = [] }
Saved is Json

live slot = storage.slot("prince-and-lamp", Saved {})

live muting = storage.slot("prince-and-lamp-muted", false)

pub live is_muted = @muting.value

pub fn toggle_sound() { @muting.set(not @is_muted) }

pub live acts = read_acts(@slot.value.takes)

live next_chapter = Chapter.all.get(@acts.size)

// This is none once the way out has been played, and so there's a performance to watch.
pub live first_unplayed = if @next_chapter?.is_homeward() == false { @next_chapter } else { none }

// This is none until then, and again once he's home.
pub live on_offer = if @first_unplayed is none { @next_chapter } else { none }

// A scene that's played again replaces its old take, and leaves the others alone.
pub fn keep(chapter: Chapter, first_depth: Depth, cues: [Cue]) {
  written = write_take(chapter, first_depth, cues)
  @slot.change(it => {
    while it.takes.size <= Int(chapter) { it.takes.push("") }
    it.takes[Int(chapter)] = written
  })
}
