// However he strays, the scene can still be finished.
import random
import ./homing { Player }
import ./reel { Act }
import ./rules/cue { Cue, Event }
import ./rules/geometry { Point }
import ./rules/holding { grow, hand, held, idle, left, right, shrink }
import ./rules/optics { Depth }
import ./rules/play { Play }
import ./search { search_for_way }
import ./tale { Chapter }
import ./walkthrough { cues_for, entering, homeward, moves_for, outward, straying, wandering }

// Plays the cues, or as many as come before the scene's end, and expects that the rest of the scene
// can then be played, as a take that the page would keep. It returns what the cues led to.
fn expect_rescue(chapter: Chapter, strayed: [Cue], depth: Depth? = none) -> List<Event> {
  first_depth = depth else chapter.default_depth()
  var player = Player { play: entering(chapter, first_depth) }
  events = player.follow(strayed)
  if chapter.is_homeward() {
    player.finish(chapter)
  } else {
    (x, done) = (player.play.shadow().feet.x, player.play.done)
    rest = search_for_way(player.play) else panic("he's stuck at {x}, after {done} errands")
    player.cues.append(rest)
  }

  expect Act.of(chapter, first_depth, player.cues) is not none
  events
}

test "every scene can still be finished after a mishap at any second of the way through" {
  set_time_limit(120s)
  (chapter, has_chasm) = each(
    (Chapter.palace, true),
    (Chapter.orchard, true),
    (Chapter.wood, true),
    (Chapter.gorge, true),
    (Chapter.stair, false),
    (Chapter.well, true),
    (Chapter.summit, false),
  )

  mishaps: List<List<Cue>> = [
    [hand],
    held(grow, 120),
    held(shrink, 90) + held(right, 200) + [hand],
    held(shrink, 90) + held(left, 600) + [hand],
    held(grow, 120) + held(left, 200),
    // Only edging forward like this drops him down the ravine that's just past the wood's thorns.
    List.filled(20, held(right, 3) + held(shrink, 30)).flat_map(it => it),
  ]

  way = cues_for(chapter)
  var events = List<Event>()
  for tick in 0..way.size by 60 {
    for mishap in mishaps { events.append(expect_rescue(chapter, way[..tick] + mishap)) }
  }

  // The mishaps have to be real ones.
  has_props = not chapter.script().scene.props.is_empty()
  expect events.has(:fell) == has_chasm
  expect events.any(event => event is :put_down(_)) == has_props
  expect events.any(event => event is :let_slip(_)) == has_props
}

// A list of generated cues is seldom long enough to carry a prop anywhere, so this takes a seed.
test "every scene can still be finished after wandering off from any point of it" (seed: u32) {
  set_time_limit(120s)
  chapter = outward[Int(seed) % outward.size]
  _ = expect_rescue(chapter, wandering(chapter, seed))
}

test "every scene can still be finished after coming on at any size and wandering off" (
  seed: u32,
  depth: Depth,
) {
  set_time_limit(120s)
  var chance = random.new(seed)
  chapter = outward[chance.below(outward.size)]
  _ = expect_rescue(chapter, straying(edit chance), depth: depth)
}

test "the road home can still be finished after a mishap at any second of the way through" {
  set_time_limit(120s)
  chapter = each(homeward)
  mishaps: List<List<Cue>> = [
    [hand],
    held(idle, 420),
    held(grow, 120),
    held(shrink, 90) + held(right, 200) + [hand],
    held(shrink, 90) + held(left, 200) + [hand],
    held(grow, 120) + held(right, 200),
  ]

  way = cues_for(chapter)
  var events = List<Event>()
  for tick in 0..way.size by 60 {
    for mishap in mishaps { events.append(expect_rescue(chapter, way[..tick] + mishap)) }
  }

  // The mishaps have to be real ones.
  expect events.has(:fell) == (chapter != :town) and events.has(:barred)
  expect events.any(event => event is :put_down(_)) == (chapter != :town)
  expect events.any(event => event is :let_slip(_)) == (chapter != :town)
}

test "the cat can be got back from under the shut portcullis, or from behind it" {
  var player = Player { play: Play(Chapter.home.script().scene) }
  player.make(moves_for(:home)[..12] + [:shrink(125), :lift, :wait(270), :right(each(1372, 1385))])
  player.make([:lift, :left(1330), :wait(0)])
  expect player.play.scene.is_solid_at(Point { x: player.prop_x() else 0, y: 329 }, 1)
  _ = expect_rescue(:home, player.cues)
}

test "the road home can still be finished after wandering off from any point of it" (seed: u32) {
  set_time_limit(120s)
  chapter = homeward[seed % 3]
  _ = expect_rescue(chapter, wandering(chapter, seed))
}

test "the road home can still be finished after coming on at any size and wandering off" (
  seed: u32,
  depth: Depth,
) {
  set_time_limit(120s)
  var chance = random.new(seed)
  _ = expect_rescue(homeward[seed % 3], straying(edit chance), depth: depth)
}
