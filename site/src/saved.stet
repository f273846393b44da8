// What the browser keeps between visits.
import json { Json }
import storage
import ./reel { read_acts, write_act }
import ./rules/cue { Cue }
import ./rules/optics { Depth }
import ./tale { Chapter }

// There's one take for each scene that has been finished, in order.
data Saved { takes: List<Text> = [] }
Saved is Json

live slot = storage.slot("prince-and-lamp", Saved {})

live muting = storage.slot("prince-and-lamp-muted", false)

pub live is_muted = @muting.value

pub fn toggle_sound() { @muting.set(not @is_muted) }

pub live acts = read_acts(@slot.value.takes)

// How far the journey has got. `next` is the first scene that hasn't been finished.
pub type Progress = on_the_way_out(next: Chapter) | on_the_road_home(next: Chapter) | home

fn progress_after(scenes: Int) -> Progress {
  next = Chapter.all.get(scenes) else return :home
  if next.is_homeward() { :on_the_road_home(next) } else { :on_the_way_out(next) }
}

expect [0, 6, 7, 9, 10].map(progress_after) == [
  :on_the_way_out(:palace),
  :on_the_way_out(:summit),
  :on_the_road_home(:river),
  :on_the_road_home(:home),
  :home,
]

pub live progress = progress_after(@acts.size)

// From then on there's a performance to watch, and the road home is open.
pub live is_way_out_finished = @progress is not :on_the_way_out(_)

// A scene that's played again replaces its old take, and leaves the others alone.
pub fn keep(chapter: Chapter, first_depth: Depth, cues: [Cue]) {
  written = write_act(chapter, first_depth, cues)
  @slot.change(it => {
    while it.takes.size <= Int(chapter) { it.takes.push("") }
    it.takes[Int(chapter)] = written
  })
}
