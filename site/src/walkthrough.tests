// A way through each scene, and ways to stray from it, for the tests of the tale and of the page.
import random
import ./reel { write_act }
import ./rules/cue { Cue }
import ./rules/holding { grow, hand, held, idle, left, right, shrink }
import ./rules/notation
import ./rules/optics { Depth }
import ./rules/play { Play }
import ./tale { Chapter }

// He walks until his feet have passed a point, or changes until his shadow has passed a height. Or
// he waits until the scene's shuttle is that many ticks into its round trip. To dash is to shrink
// as he walks right.
pub type Move = right(Int) | left(Int) | grow(Int) | shrink(Int) | lift | wait(Int) | dash(Int)

pub fn moves_for(chapter: Chapter) -> List<Move> {
  match chapter {
    :palace => [:shrink(140), :right(740), :grow(330), :right(1130), :shrink(170), :right(1500)]
    :orchard => [:grow(220), :right(380), :lift, :right(770), :shrink(140), :right(1500)]
    :wood => [:grow(340), :right(620), :shrink(135), :right(980), :grow(360), :right(1500)]
    :gorge => [
      :shrink(140), :right(520), :grow(390), :right(1000), :shrink(140), :left(350), :lift,
      :right(1500),
    ]
    :stair => [
      :grow(230), :right(380), :shrink(130), :right(740), :grow(390), :right(1030), :right(1500),
    ]
    :well => [:grow(390), :right(980), :shrink(225), :lift, :left(280), :lift, :right(1500)]
    :summit => [
      :grow(340), :right(710), :shrink(135), :right(1000), :lift, :left(120), :lift, :right(1040),
      :grow(225), :right(1250), :left(1040), :shrink(135), :left(300), :grow(225), :lift,
      :shrink(135), :right(1040), :grow(225), :right(1300),
    ]
    :river => [
      :right(220), :lift, :right(290), :wait(0), :right(500), :lift, :grow(340), :wait(290),
      :shrink(200), :lift, :right(1500),
    ]
    :town => [:left(170), :grow(400), :right(930), :dash(190), :right(1500)]
    :home => [
      :right(560), :lift, :right(980), :wait(0), :right(1170), :lift, :left(1000), :grow(400),
      :left(220), :wait(0), :right(1160), :shrink(180), :lift, :wait(270), :right(1500),
    ]
  }
}

// Makes the move, or as much of it as comes before the scene's end, and returns the cues it took.
pub fn make(edit play: Play, move: Move) -> List<Cue> {
  var cues = List<Cue>()
  while play.errand() is not none and not is_made(move, play, cues.size) {
    if cues.size > 900 { panic("he's stuck at {play.shadow().feet.x}") }
    _ = play.step(cue_for(move))
    cues.push(cue_for(move))
  }

  cues
}

pub fn entering(chapter: Chapter, depth: Depth) -> Play {
  Play(chapter.script().scene.entered_at(depth))
}

// Every cue of the way through a scene, one for each tick, from its default depth or from another.
pub fn cues_for(chapter: Chapter, start: [Cue] = [], depth: Depth? = none) -> List<Cue> {
  var play = entering(chapter, depth else chapter.default_depth()), cues = List<Cue>()
  for cue in start { _ = play.step(cue) }
  for move in moves_for(chapter) { cues.append(make(edit play, move)) }
  cues
}

// Up to thirty random stretches.
pub fn straying(edit chance: random.Rng) -> List<Cue> {
  var cues = List<Cue>()
  for _ in 0..chance.below(30) {
    walk = [left, right, idle][chance.below(3)].walk
    pull = [grow, shrink, idle][chance.below(3)].pull
    cues.append(held(Cue { walk, pull }, chance.below(90)))
    if chance.below(3) == 0 { cues.push(hand) }
  }

  cues
}

// Part of the way through, and then up to thirty random stretches.
pub fn wandering(chapter: Chapter, seed: u32) -> List<Cue> {
  var chance = random.new(seed), cues = cues_for(chapter)
  cues.truncate(chance.below(cues.size))
  cues + straying(edit chance)
}

// The scene as it opens, and then just after each of its errands.
pub fn turning_points(chapter: Chapter) -> List<Play> {
  var play = Play(chapter.script().scene), points: List<Play> = [play]
  for cue in cues_for(chapter) {
    if play.step(cue).has(:errand_done) { points.push(play) }
  }

  points
}

pub const outward = Chapter.all.filter(chapter => not chapter.is_homeward())
pub const homeward = Chapter.all.filter(chapter => chapter.is_homeward())

// One scene of the whole journey, which he comes to at the depth that he left the last one at.
pub data Leg { chapter: Chapter, depth: Depth, cues: List<Cue> }

pub fn legs(scenes: Int = 7) -> List<Leg> {
  var played = List<Leg>(), depth = Chapter.palace.default_depth()
  for chapter in Chapter.all[..scenes] {
    var play = entering(chapter, depth), cues = List<Cue>()
    for move in moves_for(chapter) { cues.append(make(edit play, move)) }
    played.push(Leg { chapter, depth, cues })
    depth = play.place.depth
  }

  played
}

// The journey as it would be saved, after the way out or after some other number of scenes.
pub fn takes(scenes: Int = 7) -> List<Text> {
  legs(scenes).map(leg => write_act(leg.chapter, leg.depth, leg.cues))
}

pub fn shuttle_clock(play: Play) -> Int {
  tracks = play.scene.pieces.filter_map(piece => piece.track)
  tracks.first_where(track => track.drive is :shuttle(_, _))?.clock else panic("there's no shuttle")
}

// What has to be added to the start of a take, for the walkthrough to finish it.
pub fn finishing_from(chapter: Chapter, start: Str) -> Text {
  notation.write(cues_for(chapter, start: notation.read(start) else panic("that isn't a take")))
}

fn is_made(move: Move, play: Play, ticks: Int) -> Bool {
  match move {
    :right(x) => play.shadow().feet.x >= x
    :left(x) => play.shadow().feet.x <= x
    :grow(height) => play.shadow().height >= height
    :shrink(height) | :dash(height) => play.shadow().height <= height
    :lift => ticks > 0
    :wait(clock) => shuttle_clock(play) == clock
  }
}

fn cue_for(move: Move) -> Cue {
  match move {
    :right(_) => right
    :left(_) => left
    :grow(_) => grow
    :shrink(_) => shrink
    :lift => hand
    :wait(_) => idle
    :dash(_) => Cue { walk: :right, pull: :toward_cloth }
  }
}
