// Tries movements under the real rules, knowing nothing about the scenes. It finds a way to finish
// one only if no piece of it moves, so homing.tests plays the road home.
import ./rules/cue { Cue }
import ./rules/geometry { Point, Rect }
import ./rules/holding { grow, hand, held, idle, left, right, shrink }
import ./rules/optics { Place, Shadow }
import ./rules/play { Play }
import ./rules/scene { Errand, Piece, Scene, Thing }

// No key is held for less than a tenth of a second, so what's found is something a person could do.
const gestures: List<List<Cue>> =
  [left, right, grow, shrink, idle].map(it => held(it, 6)) + [[hand]]

// Moments that agree in all of this are taken to be the same.
fn roughly(play: Play) -> (Int, Int, Int, Thing?, List<Int>) {
  shadow = play.shadow()
  clocks = play.scene.pieces.filter_map(piece => piece.track.map(track => track.clock / patience))
  (shadow.feet.x / 16, shadow.feet.y / 16, shadow.height / 10, play.props.carried?.thing, clocks)
}

// Where scenery moves, he can also wait for this many ticks.
const patience = 120

data Attempt { play: Play, cues: List<Cue> }

// The cues that get the next errand done, or none if there's no way.
fn next_errand(start: Play) -> Attempt? {
  var seen = Set.of([roughly(start)]), waiting = Deque<Attempt>()
  waiting.push_back(Attempt { play: start, cues: [] })
  while waiting.pop_front() is some(attempt) {
    for gesture in gestures {
      var play = copy attempt.play
      for tick, cue in gesture {
        _ = play.step(cue)
        if play.done > start.done {
          return Attempt { play, cues: attempt.cues + gesture[..tick + 1] }
        }
      }

      if seen.add(roughly(play)) {
        waiting.push_back(Attempt { play, cues: attempt.cues + gesture })
      }
    }
  }

  none
}

pub fn search_for_way(take play: Play) -> List<Cue>? {
  var cues = List<Cue>()
  while play.errand() is not none {
    attempt = try next_errand(play)
    cues.extend(attempt.cues)
    play = attempt.play
  }

  cues
}

// The shadows that he casts, as he goes wherever he can before the next errand.
pub fn roaming(start: Play) -> List<Shadow> {
  var seen = Set.of([roughly(start)]), shadows = Set<Shadow>(), waiting: List<Play> = [start]
  waits: List<List<Cue>> = if start.scene.has_moving_pieces() { [held(idle, patience)] } else { [] }

  while waiting.pop() is some(from) {
    for gesture in gestures + waits {
      var play = copy from
      for cue in gesture {
        _ = play.step(cue)
        if play.done == start.done { shadows.add(play.shadow()) }
      }

      if play.done == start.done and seen.add(roughly(play)) { waiting.push(play) }
    }
  }

  shadows.into_list()
}

test "the search gives up on a chasm that's wider than any stride" {
  (far_bank, can_cross) = each((680, true), (720, false))
  banks = [(0, 500), (far_bank, 1500)].map(((from, to)) => Piece {
    kind: :ground,
    rect: Rect { left: from, top: 540, right: to, bottom: 1000 },
  })

  scene = Scene {
    entrance: Place.behind(Point { x: 200, y: 540 }, 600),
    pieces: banks,
    errands: [Errand { zone: Rect { left: 1400, top: 0, right: 1500, bottom: 540 } }],
  }

  expect (search_for_way(Play(scene)) is not none) == can_cross
}
