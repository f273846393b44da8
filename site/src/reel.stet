// The finished takes, joined into one performance that can be played or wound to any moment.
import ./rules/cue { Cue, Event }
import ./rules/notation
import ./rules/optics { Depth }
import ./rules/play { Play }
import ./rules/take { replayed }
import ./tale { Chapter, outward_scenes }

// Each act waits this long for its title to fade, and ends with this long for the curtain.
const overture_ticks = 96
const curtain_ticks = 50
const reading_ticks_a_letter = 3

// One scene as the audience sees it. `line_starts` has the tick at which each line is spoken.
pub type Act {
  pub readonly chapter: Chapter,
  pub readonly first_depth: Depth,
  pub readonly cues: List<Cue>,
  last_depth: Depth,
  line_starts: List<Int>,
  length: Int,
}
  // He goes off at just the depth that these cues leave him at.
  claim @last_depth == replayed(opening_at(@chapter, @first_depth), @cues).place.depth

fn opening_at(chapter: Chapter, depth: Depth) -> Play {
  claim result.place.depth == depth

  Play(chapter.script().scene.entered_at(depth))
}

// This is none unless the cues finish the scene, with the last of them.
pub fn Act.of(chapter: Chapter, first_depth: Depth, cues: [Cue]) -> Act? {
  claim if result is some(act) {
    act.chapter == chapter and act.first_depth == first_depth and act.cues == cues
  }

  script = chapter.script()
  var play = opening_at(chapter, first_depth), turning_points: List<Int> = [0]
  for tick, cue in cues {
    invariant identical(play, replayed(opening_at(chapter, first_depth), cues[..tick]))

    if play.errand() is none { return none }
    if play.step(cue).has(:errand_done) { turning_points.push(overture_ticks + tick + 1) }
  }

  if play.errand() is not none { return none }

  // A line waits for its moment in the story, and for the line before it to have been read.
  var line_starts = List<Int>(), read_by = overture_ticks
  for i, line in script.lines() {
    start = max(turning_points[i], read_by)
    line_starts.push(start)
    read_by = start + line.char_count() * reading_ticks_a_letter
  }

  length = max(read_by, overture_ticks + cues.size) + curtain_ticks
  Act { chapter, first_depth, cues, last_depth: play.place.depth, line_starts, length }
}

fn Act.opening(self) -> Play { opening_at(@chapter, @first_depth) }

// Each take has its own depth, so that it still plays when the scene before it is played again. The
// default depth goes unsaid, as it did before there was any other.
pub fn write_act(chapter: Chapter, first_depth: Depth, cues: [Cue]) -> Text {
  notation.write_take(if first_depth == chapter.default_depth() { none } else { first_depth }, cues)
}

// Reads a take for each scene in order, and stops at the first that's missing or damaged.
pub fn read_acts(takes: [Text]) -> List<Act> {
  claim every i, act in result { Int(act.chapter) == i }

  var acts = List<Act>()
  for i, chapter in Chapter.all {
    written = takes.get(i) else break
    (depth, cues) = notation.read_take(written) else break
    if chapter == :palace and depth is not none { break }
    acts.push(Act.of(chapter, depth else chapter.default_depth(), cues) else break)
  }

  acts
}

// How far from the lamp he comes on backstage. This is none if the scene before isn't among `acts`.
pub fn depth_for(chapter: Chapter, acts: [Act]) -> Depth? {
  claim every i, act in acts {
    if Int(chapter) == i + 1 {
      result == replayed(opening_at(act.chapter, act.first_depth), act.cues).place.depth
    }
  }

  if chapter == :palace { chapter.default_depth() } else { acts.get(Int(chapter) - 1)?.last_depth }
}

pub type Reel {
  pub readonly acts: Frozen<List<Act>>,
  act_number: Int = 0,
  tick: Int = 0,
  pub readonly play: Play,
}

// There's no performance until the way out has been played. The road home joins it only when whole.
pub fn Reel.of(acts: [Act]) -> Reel? {
  if acts.size < outward_scenes { return none }
  var all = List<Act>()
  all.extend(if acts.size == Chapter.all.size { acts } else { acts[..outward_scenes] })
  Reel { acts: Frozen.of(all), play: acts[0].opening() }
}

fn Reel.act(self) -> read Act { @acts[@act_number] }

fn Reel.next_chapter(self) -> Chapter? { @acts.get(@act_number + 1)?.chapter }

pub fn Reel.chapter(self) -> Chapter { @act().chapter }
pub fn Reel.length(self) -> Int { @acts.sum(act => act.length) }
pub fn Reel.start_of(self, chapter: Chapter) -> Int { @acts[..Int(chapter)].sum(act => act.length) }
pub fn Reel.position(self) -> Int { @start_of(@chapter()) + @tick }
pub fn Reel.is_over(self) -> Bool { @position() >= @length() }

pub fn Reel.is_opening(self) -> Bool { @tick < overture_ticks }

// The last scene stays in view when it's over.
pub fn Reel.is_closing(self) -> Bool {
  @next_chapter() is not none and @tick >= @act().length - curtain_ticks
}

pub fn Reel.line_number(self) -> Int? {
  @act().line_starts.find_last_where(start => start <= @tick)
}

pub fn Reel.advance(edit self) -> List<Event> {
  if @is_over() { return [] }
  cue = copy @act().cues.get(@tick - overture_ticks) else Cue {}
  events = if @tick < overture_ticks { List<Event>() } else { @play.step(cue) }
  @tick += 1
  if @tick >= @act().length and @next_chapter() is some(next) { @open(next) }
  events
}

pub fn Reel.wind_to(edit self, position: Int) {
  chapters = @acts.map(act => act.chapter)
  @open(chapters.last_where(chapter => @start_of(chapter) <= position) else :palace)
  for _ in 0..min(position, @length()) - @position() { _ = @advance() }
}

fn Reel.open(edit self, chapter: Chapter) {
  @act_number = Int(chapter)
  @tick = 0
  @play = @act().opening()
}
