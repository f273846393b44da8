// Finds a way to finish a scene from wherever he has got to, by trying movements under the real
// rules. It knows nothing about the scenes, so it works for a new one too.
import random
import ./reel { Act }
import ./rules/cue { Cue, Event }
import ./rules/geometry { Point, Rect }
import ./rules/optics { Depth, Place, Shadow }
import ./rules/play { Play }
import ./rules/scene { Errand, Piece, Scene, Thing }
import ./tale { Chapter }
import ./walkthrough { cues_for, entering, outward }

const left = Cue { walk: :left }
const right = Cue { walk: :right }
const grow = Cue { pull: :toward_lamp }
const shrink = Cue { pull: :toward_cloth }
const hand = Cue { uses_hand: true }

// No key is held for less than a tenth of a second, so what's found is something a person could do.
const gestures: List<List<Cue>> =
  [left, right, grow, shrink, Cue {}].map(it => List.filled(6, it)) + [[hand]]

// Moments that agree in all of this are taken to be the same.
fn roughly(play: Play) -> (Int, Int, Int, Thing?, List<Int>) {
  shadow = play.shadow()
  clocks = play.scene.pieces.filter_map(piece => piece.track.map(track => track.clock / patience))
  (shadow.feet.x / 16, shadow.feet.y / 16, shadow.height / 10, play.props.carried?.thing, clocks)
}

// Where scenery moves, he can also wait for this many ticks.
const patience = 120

data Attempt { play: Play, cues: List<Cue> }

// The cues that get the next errand done, or none if there's no way.
fn next_errand(start: Play) -> Attempt? {
  var seen = Set.of([roughly(start)]), waiting = Deque<Attempt>()
  waiting.push_back(Attempt { play: start, cues: [] })
  while waiting.pop_front() is some(attempt) {
    for gesture in gestures {
      var play = copy attempt.play
      for tick, cue in gesture {
        _ = play.step(cue)
        if play.done > start.done {
          return Attempt { play, cues: attempt.cues + gesture[..tick + 1] }
        }
      }

      if seen.add(roughly(play)) {
        waiting.push_back(Attempt { play, cues: attempt.cues + gesture })
      }
    }
  }

  none
}

fn rescue(take play: Play) -> List<Cue>? {
  var cues = List<Cue>()
  while play.errand() is not none {
    attempt = try next_errand(play)
    cues.extend(attempt.cues)
    play = attempt.play
  }

  cues
}

// The shadows that he casts, as he goes wherever he can before the next errand.
pub fn roaming(start: Play) -> List<Shadow> {
  var seen = Set.of([roughly(start)]), shadows = Set<Shadow>(), waiting: List<Play> = [start]
  waits: List<List<Cue>> = if start.scene.has_moving_pieces() {
    [held(Cue {}, patience)]
  } else {
    []
  }

  while waiting.pop() is some(from) {
    for gesture in gestures + waits {
      var play = copy from
      for cue in gesture {
        _ = play.step(cue)
        if play.done == start.done { shadows.add(play.shadow()) }
      }

      if play.done == start.done and seen.add(roughly(play)) { waiting.push(play) }
    }
  }

  shadows.into_list()
}

// Plays the cues, or as many as come before the scene's end, and expects that the rest of the scene
// can then be played, as a take that the page would keep. It returns what the cues led to.
fn expect_rescue(chapter: Chapter, strayed: [Cue], depth: Depth? = none) -> List<Event> {
  first_depth = depth else chapter.default_depth()
  var play = entering(chapter, first_depth), cues = List<Cue>(), events = List<Event>()
  for cue in strayed {
    if play.errand() is none { break }
    events.append(play.step(cue))
    cues.push(cue)
  }

  rest = rescue(play) else panic("he's stuck at {play.shadow().feet.x}, after {play.done} errands")
  expect Act.of(chapter, first_depth, cues + rest) is not none
  events
}

fn held(cue: Cue, ticks: Int) -> List<Cue> { List.filled(ticks, cue) }

test "every scene can still be finished after a mishap at any second of the way through" {
  set_time_limit(120s)
  (chapter, has_chasm) = each(
    (Chapter.palace, true),
    (Chapter.orchard, true),
    (Chapter.wood, true),
    (Chapter.gorge, true),
    (Chapter.stair, false),
    (Chapter.well, true),
    (Chapter.summit, false),
  )

  mishaps: List<List<Cue>> = [
    [hand],
    held(grow, 120),
    held(shrink, 90) + held(right, 200) + [hand],
    held(shrink, 90) + held(left, 600) + [hand],
    held(grow, 120) + held(left, 200),
    // Only edging forward like this drops him down the ravine that's just past the wood's thorns.
    List.filled(20, held(right, 3) + held(shrink, 30)).flat_map(it => it),
  ]

  way = cues_for(chapter)
  var events = List<Event>()
  for tick in 0..way.size by 60 {
    for mishap in mishaps { events.append(expect_rescue(chapter, way[..tick] + mishap)) }
  }

  // The mishaps have to be real ones.
  has_props = not chapter.script().scene.props.is_empty()
  expect events.has(:fell) == has_chasm
  expect events.any(event => event is :put_down(_)) == has_props
  expect events.any(event => event is :let_slip(_)) == has_props
}

// A list of generated cues is seldom long enough to carry a prop anywhere, so this takes a seed.
test "every scene can still be finished after wandering off from any point of it" (seed: u32) {
  set_time_limit(120s)
  var chance = random.new(seed)
  chapter = outward[chance.below(outward.size)]
  var cues = cues_for(chapter)
  cues.truncate(chance.below(cues.size))
  _ = expect_rescue(chapter, cues + straying(edit chance))
}

test "every scene can still be finished after coming on at any size and wandering off" (
  seed: u32,
  depth: Depth,
) {
  set_time_limit(120s)
  var chance = random.new(seed)
  chapter = outward[chance.below(outward.size)]
  _ = expect_rescue(chapter, straying(edit chance), depth: depth)
}

// Up to thirty random stretches.
pub fn straying(edit chance: random.Rng) -> List<Cue> {
  var cues = List<Cue>()
  for _ in 0..chance.below(30) {
    walk = [left, right, Cue {}][chance.below(3)].walk
    pull = [grow, shrink, Cue {}][chance.below(3)].pull
    cues.append(held(Cue { walk, pull }, chance.below(90)))
    if chance.below(3) == 0 { cues.push(hand) }
  }

  cues
}

test "the search gives up on a chasm that's wider than any stride" {
  (far_bank, can_cross) = each((680, true), (720, false))
  banks = [(0, 500), (far_bank, 1500)].map(((from, to)) => Piece {
    kind: :ground,
    rect: Rect { left: from, top: 540, right: to, bottom: 1000 },
  })

  scene = Scene {
    entrance: Place.behind(Point { x: 200, y: 540 }, 600),
    pieces: banks,
    errands: [Errand { zone: Rect { left: 1400, top: 0, right: 1500, bottom: 540 } }],
  }

  expect (rescue(Play(scene)) is not none) == can_cross
}
