import ./rules/cue { Cue, Event }
import ./rules/play { Play }
import ./walkthrough { Move, cues_for, make }

fn played(chapter: Chapter, moves: [Move]) -> Play {
  var play = Play(chapter.script().scene)
  for move in moves { _ = make(edit play, move) }
  play
}

fn push_right(edit play: Play) {
  for _ in 0..600 { _ = play.step(Cue { walk: :right }) }
}

test "every scene can be finished without a fall or a dropped prop" {
  chapter = each(Chapter.all)
  var play = Play(chapter.script().scene)
  for cue in cues_for(chapter) {
    expect not play.step(cue).any(event => event is :fell | :let_slip(_))
  }

  expect play.errand() is none
  expect play.props.lying.is_empty() and play.props.carried is none
}

test "no scene can be finished by walking right at one size" {
  chapter = each(Chapter.all)
  var play = played(chapter, [each(Move.shrink(125), Move.grow(245), Move.grow(400))])
  push_right(edit play)
  expect play.errand() is not none
}

test "the key can't be carried over the gorge without the bridge" {
  var play = played(:gorge, [:shrink(140), :right(340), :lift, :right(520), :grow(248)])
  push_right(edit play)
  expect play.props.carried?.thing == :key
  expect play.shadow().feet.x < 790
}

test "he keeps the key through a fall, though he was blurred when he last stood on firm ground" {
  // He leaves the key on the brink, backs away as a giant, and comes back to lift it.
  var play = played(:gorge, [
    :shrink(140), :right(340), :lift, :right(590), :lift, :grow(300), :left(500), :right(590),
    :shrink(140), :lift, :right(660),
  ])

  var events = List<Event>()
  for _ in 0..60 { events.append(play.step(Cue {})) }
  expect events == [:fell] and play.props.carried?.thing == :key
  expect play.shadow().feet.x < 620 and play.shadow().feet.y == 540
}

test "the jar can't be carried up the cliff without the drum" {
  var play = played(:well, [:right(260), :lift, :grow(248)])
  push_right(edit play)
  expect play.props.carried?.thing == :jar
  expect play.shadow().feet.y == 540
}

test "the tiger isn't frightened by a shadow that only just climbed the stair" {
  var play = played(:stair, [:grow(230), :right(380), :shrink(130), :right(740), :grow(300)])
  push_right(edit play)
  expect play.done == 1 and play.shadow().feet.y == 410
}

test "however he's moved, he never jumps, sticks in the air, or leaves a prop inside scenery" (
  chapter: Chapter,
  stretches: List<(Cue, u8)>,
) {
  var play = Play(chapter.script().scene)
  for (cue, ticks) in stretches {
    for _ in 0..ticks / 4 {
      before = play.shadow().feet
      if play.step(cue).has(:fell) { continue }
      after = play.shadow().feet
      expect (after.x - before.x).abs() <= 12 and (after.y - before.y).abs() <= 18
    }
  }

  for _ in 0..60 { _ = play.step(Cue {}) }
  expect not play.scene.has_room(play.place.shifted(down: 1).shadow(), play.done)
  for it in play.props.lying {
    expect not play.scene.is_solid_at(Point { x: it.at.x, y: it.at.y - 1 }, play.done)
  }
}

test "the great lamp won't take the star before the oil" {
  var play = played(:summit, [
    :grow(340), :right(710), :shrink(135), :right(1000), :lift, :left(300), :grow(225), :lift,
    :shrink(135), :right(1040), :grow(225), :right(1340),
  ])

  expect play.step(Cue {}) == [:not_wanted(:star)] and play.done == 1
}

test "a thing that's put down at the very edge of the cloth stays there" {
  var play = played(:summit, [
    :grow(340), :right(710), :shrink(135), :right(1000), :lift, :left(300), :grow(225), :lift,
    :shrink(135), :right(1040), :grow(225), :right(1340), :shrink(208), :right(1500),
  ])

  expect play.step(Cue { uses_hand: true }) == [:put_down(:star)]
  expect play.props.lying.last()?.at == Point { x: 1500, y: 476 }
}

table chasms(chapter: Chapter) -> List<(Int, Int)> {
  :palace           => [(870, 1010)]
  :orchard          => [(590, 680)]
  :wood             => [(1250, 1400)]
  :gorge            => [(620, 790)]
  :well             => [(380, 465)]
  :stair or :summit => []
}

test "wherever his feet can be, there's ground for a thing to land on, except over a chasm" {
  chapter = each(Chapter.all)
  scene = chapter.script().scene
  for x in 0..=cloth_width {
    is_over_chasm = chasms(chapter).any(((from, to)) => from <= x < to)
    expect (scene.resting_point(Point { x, y: floor }, 0) is none) == is_over_chasm
  }
}
