import ./rules/cue { Cue, Event, Pull }
import ./rules/holding { grow, hold, idle, right }
import ./rules/notation
import ./rules/play { Play }
import ./walkthrough { Move, cues_for, entering, homeward, make, moves_for, shuttle_clock }

fn played(chapter: Chapter, moves: [Move]) -> Play {
  var play = Play(chapter.script().scene)
  for move in moves { _ = make(edit play, move) }
  play
}

test "every scene can be finished without a fall or a dropped prop" {
  chapter = each(Chapter.all)
  var play = Play(chapter.script().scene)
  for cue in cues_for(chapter) {
    expect not play.step(cue).any(event => event is :fell | :let_slip(_))
  }

  expect play.errand() is none
  expect play.props.lying.is_empty() and play.props.carried is none
}

test "every scene can be finished, whatever size he comes on at" {
  set_time_limit(120s)
  chapter = each(Chapter.all)
  for depth in 250..=800 {
    var play = entering(chapter, depth)
    expect play.step(Cue {}).is_empty()
      and play.shadow().feet == chapter.script().scene.entrance.shadow().feet
    for move in [Move.shrink(125)] + moves_for(chapter) { _ = make(edit play, move) }
    expect play.errand() is none
  }
}

test "no scene can be finished by walking right at one size" {
  chapter = each(Chapter.all)
  var play = played(chapter, [each(Move.shrink(125), Move.grow(245), Move.grow(400))])
  _ = hold(edit play, right, 600)
  expect play.errand() is not none
}

test "the key can't be carried over the gorge without the bridge" {
  var play = played(:gorge, [:shrink(140), :right(340), :lift, :right(520), :grow(248)])
  _ = hold(edit play, right, 600)
  expect play.props.carried?.thing == :key
  expect play.shadow().feet.x < 790
}

test "he keeps the key through a fall, though he was blurred when he last stood on firm ground" {
  // He leaves the key on the brink, backs away as a giant, and comes back to lift it.
  var play = played(:gorge, [
    :shrink(140), :right(340), :lift, :right(590), :lift, :grow(300), :left(500), :right(590),
    :shrink(140), :lift, :right(660),
  ])

  expect hold(edit play, idle, 60) == [:fell] and play.props.carried?.thing == :key
  expect play.shadow().feet.x < 620 and play.shadow().feet.y == 540
}

test "a fall puts him back where he stood to lift a thing, if he wouldn't fit where it lay" {
  // He leaves the pomegranate by the tower, goes back over the chasm blurred, returns, lifts it,
  // shrinks and falls in.
  cues = notation.read("d27c52j1c80g34c16j1b20d57b55c54g16j1g33b32a24") else panic("it's no take")
  var play = Play(Chapter.orchard.script().scene), events = List<Event>()
  for cue in cues { events.append(play.step(cue)) }
  expect events.last() == :fell and play.props.carried?.thing == :pomegranate
  expect play.shadow().feet == Point { x: 752, y: 540 } and play.shadow().height == 245
}

test "a fall can put him back astride a narrow chasm, with his middle two units from its edge" {
  var play = played(:orchard, [:grow(215), :right(630), :shrink(150)])
  expect hold(edit play, idle, 60) == [:fell]

  // The chasm is from 590 to 680.
  expect play.shadow().feet == Point { x: 588, y: floor } and play.shadow().height == 215
}

test "the jar can't be carried up the cliff without the drum" {
  var play = played(:well, [:right(260), :lift, :grow(248)])
  _ = hold(edit play, right, 600)
  expect play.props.carried?.thing == :jar
  expect play.shadow().feet.y == 540
}

test "the tiger isn't frightened by a shadow that only just climbed the stair" {
  var play = played(:stair, [:grow(230), :right(380), :shrink(130), :right(740), :grow(300)])
  _ = hold(edit play, right, 600)
  expect play.done == 1 and play.shadow().feet.y == 410
}

test "however he's moved, he never jumps, sticks in the air, or leaves a prop inside scenery" (
  chapter: Chapter,
  stretches: List<(Cue, u8)>,
) {
  var play = Play(chapter.script().scene)
  for (cue, ticks) in stretches {
    for _ in 0..ticks / 4 {
      var before = play.shadow().feet
      events = play.step(cue)
      if events.has(:fell) { continue }
      for event in events {
        :rode(ride) = event else continue
        expect chapter.is_homeward() and ride.x.abs() + ride.y.abs() <= 5
        before = Point { x: before.x + ride.x, y: before.y + ride.y }
      }

      after = play.shadow().feet
      expect (after.x - before.x).abs() <= 12 and (after.y - before.y).abs() <= 18
    }
  }

  // The ferry may take most of a round trip to sweep him off.
  _ = hold(edit play, idle, if chapter == :river { 600 } else { 60 })
  expect not play.scene.has_room(play.place.shifted(down: 1).shadow(), play.done)
  for it in play.props.lying {
    expect not play.scene.is_buried(Point { x: it.at.x, y: it.at.y - 1 }, play.done)
  }
}

test "the great lamp won't take the star before the oil" {
  var play = played(:summit, [
    :grow(340), :right(710), :shrink(135), :right(1000), :lift, :left(300), :grow(225), :lift,
    :shrink(135), :right(1040), :grow(225), :right(1340),
  ])

  expect play.step(Cue {}) == [:not_wanted(:star)] and play.done == 1
}

test "a thing that's put down at the very edge of the cloth stays there" {
  var play = played(:summit, [
    :grow(340), :right(710), :shrink(135), :right(1000), :lift, :left(300), :grow(225), :lift,
    :shrink(135), :right(1040), :grow(225), :right(1340), :shrink(208), :right(1500),
  ])

  expect play.step(Cue { uses_hand: true }) == [:put_down(:star)]
  expect play.props.lying.last()?.at == Point { x: 1500, y: 476 }
}

table chasms(chapter: Chapter) -> List<(Int, Int)> {
  :palace                    => [(870, 1010)]
  :orchard                   => [(590, 680)]
  :wood                      => [(1250, 1400)]
  :gorge                     => [(620, 790)]
  :well                      => [(380, 465)]
  :home                      => []
  :river                     => [(640, 1140)]
  :stair or :summit or :town => []
}

test "wherever his feet can be, there's ground for a thing to land on, except over a chasm" {
  chapter = each(Chapter.all)
  scene = chapter.script().scene
  for x in 0..=cloth_width {
    is_over_chasm = chasms(chapter).any(((from, to)) => from <= x < to)
    expect (scene.resting_point(Point { x, y: floor }, 0) is none) == is_over_chasm
  }
}

fn rect_of(play: Play, kind: Kind) -> Rect {
  play.scene.pieces.first_where(piece => piece.kind == kind)?.rect else panic("it isn't there")
}

// He waits for the ferry, and walks to the middle of its deck with the mirror.
const boarding: List<Move> = [:right(220), :lift, :right(290), :wait(0), :right(500)]

test "misty, he and the mirror ride through the thorns, each on the same spot of the deck" {
  var play = played(:river, boarding + [:lift, :grow(330)])
  (height, aboard) = (play.shadow().height, play.shadow().feet.x - rect_of(play, :ferry).left)
  var has_met_thorns = false
  while rect_of(play, :ferry).right < 1140 {
    _ = play.step(Cue {})
    spot = Point { x: rect_of(play, :ferry).left + aboard, y: floor }
    expect play.shadow().feet == spot and play.shadow().height == height
    expect play.props.lying.map(it => it.at) == [spot]
    has_met_thorns = has_met_thorns or rect_of(play, :thorns).overlaps(play.shadow().body())
  }

  for move in [Move.shrink(240), Move.lift, Move.right(1500)] { _ = make(edit play, move) }
  expect has_met_thorns and play.errand() is none
}

test "at any sharp size the thorns sweep him off the ferry, and he's put back with the mirror" {
  var play = played(:river, boarding + [each(Move.shrink(125), Move.grow(0), Move.grow(248))])
  events = hold(edit play, idle, 400)
  expect events.has(:caught_by_thorns) and events.last() == :fell
  expect play.shadow().body().right < 360 and play.shadow().feet.y == floor
  expect play.props.carried?.thing == :glass
}

test "the mirror crosses without him and comes back, and he can lift it" {
  var play = played(:river, boarding[..4] + [:right(380), :lift, :left(320), :wait(330)])
  x = play.props.lying[0].at.x
  expect 880 <= x < 885 and play.shadow().feet.x <= 320
  for move in [Move.wait(0), Move.right(350)] { _ = make(edit play, move) }
  expect play.props.lying[0].at.x == x - 500
  expect play.step(Cue { uses_hand: true }) == [:lifted(:glass)]
}

test "a shuttle rests for a second at each end, never jerks, and is back within twelve" {
  for piece in each(homeward).script().scene.pieces {
    if piece.track?.drive is not some(:shuttle(_, _)) { continue }
    var play = Play(Scene { entrance: river().scene.entrance, pieces: [ground(0, 200), piece] })
    var places = List<Int>()
    while places.is_empty() or shuttle_clock(play) != 0 {
      _ = play.step(Cue {})
      places.push(rect_of(play, piece.kind).left + rect_of(play, piece.kind).top)
    }

    expect places.size <= 720 and rect_of(play, piece.kind) == piece.rect
    for end in [places.min(), places.max()] { expect places.count(it => it == end) >= 60 }
    for i in 2..places.size {
      expect (places[i] - 2 * places[i - 1] + places[i - 2]).abs() <= 2
    }
  }
}

fn is_shut(play: Play) -> Bool {
  play.scene.pieces.any(it => it.kind == :portcullis and it.track?.home == it.rect)
}

fn time_left(play: Play) -> Int {
  play.scene.pieces.first_where(it => it.kind == :portcullis)?.track?.clock else panic("no gate")
}

test "at the largest sharp size he loses the race, and he goes back and wins it at full size" {
  var play = played(:town, [:left(170), :grow(248), :right(1160), :dash(200)])
  _ = hold(edit play, right, 600)
  expect is_shut(play) and play.shadow().body().right <= 1303
  for move in [Move.left(180), Move.grow(400), Move.right(930), Move.dash(200), Move.right(1500)] {
    _ = make(edit play, move)
  }

  expect play.errand() is none
}

// This tries every cue at every tick. Of the runners that are one size, it keeps the foremost.
test "no shadow that stays sharp gets under the portcullis" {
  set_time_limit(120s)
  (nearest_depth, gets_there) = each((397, false), (350, true))
  scene = town().scene
  var runners = Map<Int, Play>()
  for depth in nearest_depth..=800 {
    // He starts with the portcullis up, and only the last unit of his back on the bell.
    half_width = Place.behind(Point { x: 0, y: floor }, depth).shadow().half_width
    start = Place.behind(Point { x: gate_bell.right - 1 + half_width, y: floor }, depth)
    var play =
      Play(Scene { ..scene, entrance: Place { ..start, across: start.across + depth - 1 } })
    expect hold(edit play, idle, 60).has(:rang)
    runners[depth] = play
  }

  for _ in 0..240 {
    var next = Map<Int, Play>()
    for _, runner in runners {
      for pull in [none, some(Pull.toward_lamp), some(Pull.toward_cloth)] {
        var play = copy runner
        _ = play.step(Cue { walk: :right, pull })
        is_ahead =
          next.get(play.place.depth).map(it => it.place.across < play.place.across) else true
        if is_ahead and play.place.depth >= nearest_depth { next[play.place.depth] = play }
      }
    }

    runners = next
  }

  expect runners.any((_, play) => play.shadow().body().right > 1303) == gets_there
}

test "a giant who shrinks late is under the portcullis with half a second to spare" {
  var play = played(:town, [:left(170), :grow(400), :right(each(750, 900, 1020)), :dash(200)])
  while play.shadow().body().right <= 1303 and not is_shut(play) {
    _ = play.step(Cue { walk: :right })
  }

  expect time_left(play) >= 30
}

test "a giant who shrinks only when the doorway stops him still gets through" {
  var play = played(:town, [:left(170), :grow(400), :right(1190), :shrink(200)])
  _ = hold(edit play, right, 600)
  expect play.errand() is none
}

test "the portcullis comes down as far as his head and waits, and then shuts behind him" {
  var play = played(:town, [:left(170), :grow(400), :right(900), :dash(150), :right(1350)])
  expect hold(edit play, idle, 600).last() == :holding_up(:portcullis)
  expect rect_of(play, :portcullis).bottom == play.shadow().body().top
  _ = make(edit play, :right(1450))
  expect not hold(edit play, idle, 30).has(:holding_up(:portcullis)) and is_shut(play)
}

test "the lift waits when his head meets the roof, where he can't grow, and goes on as he shrinks" {
  var play = played(:home, [:right(960), :wait(0), :grow(each(200, 251, 400)), :right(1170)])
  expect hold(edit play, idle, 600).last() == :too_tall_to_ride(:lift)
  expect play.shadow().body().top == 140 and play.shadow().feet.y == rect_of(play, :lift).top
  before = copy play.place
  _ = hold(edit play, grow, 30)
  expect play.place == before
  for move in [Move.shrink(190), Move.wait(300)] { _ = make(edit play, move) }
  expect play.shadow().feet.y == 330
}

// Each of these leaves one thing out of the way through.
test "home can't be reached without the cat or the bell, at a walk, or after missing the lift" {
  (leaving, racing, arriving) =
    (moves_for(:home)[..7], moves_for(:home)[7..10], moves_for(:home)[10..14])
  var play = played(
    :home,
    each(
      leaving + racing + [:right(1160), :shrink(180), :wait(270)],
      leaving[..5] + [:wait(270)],
      leaving + [:left(170), :wait(460), :right(980), :wait(0)] + arriving,
      leaving + racing + [:wait(300), :right(900), :wait(0)] + arriving,
    ),
  )

  _ = hold(edit play, right, 600)
  expect play.shadow().feet.y == 330 and play.shadow().body().right > 1360 and play.done == 1
}

test "a giant can set off for the lift at any time within a second, and still be in time" {
  rest: List<Move> = [
    :wait(each(510, 0, 30)), :right(1160), :shrink(180), :lift, :wait(270), :right(1500),
  ]
  expect played(:home, moves_for(:home)[..9] + rest).errand() is none
}

test "a giant who walks along the moving ferry goes his own pace and the ferry's" {
  var play = played(:river, [:right(200), :grow(400), :wait(0), :right(470), :wait(205)])
  (feet, deck) = (play.shadow().feet.x, rect_of(play, :ferry).left)
  _ = hold(edit play, right, 10)
  ride = rect_of(play, :ferry).left - deck
  expect ride > 40 and play.shadow().feet.x - feet == 88 + ride
}

test "a well-timed run at the largest sharp size gets home too, with the cat in his hand" {
  play = played(:home, [
    :right(560), :lift, :grow(248), :left(200), :wait(500), :right(1170), :shrink(180), :wait(270),
    :right(1500),
  ])

  expect play.errand() is none
}
