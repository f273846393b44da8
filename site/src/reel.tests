import random
import ./walkthrough { entering, finishing_from, legs, outward, takes }
import ./written_down { kept_size, old_journey, old_road_home }

fn whole_reel() -> Reel {
  Reel.of(read_acts(takes(Chapter.all.size))) else panic("a walkthrough doesn't finish")
}

test "the audience sees every movement that the puppeteer made, in order" {
  var reel = whole_reel()
  for leg in legs(Chapter.all.size) {
    reel.wind_to(reel.start_of(leg.chapter) + overture_ticks)
    var play = entering(leg.chapter, leg.depth)
    for cue in leg.cues {
      expect reel.advance() == play.step(cue)
      expect reel.chapter() == leg.chapter and reel.play == play
    }
  }
}

test "at every curtain, the audience sees him come on at the size at which he went off" {
  var reel = whole_reel(), heights = List<Int>()
  while not reel.is_over() {
    (chapter, went_off) = (reel.chapter(), reel.play.shadow())
    _ = reel.advance()
    if reel.chapter() == chapter { continue }
    came_on = reel.play.shadow()
    expect (came_on.height, came_on.blur) == (went_off.height, went_off.blur)
    heights.push(came_on.height)
  }

  expect heights == [170, 139, 362, 139, 390, 224, 226, 200, 189]
}

test "the first scene has only its set size, so a take of it that gives another is damaged" {
  // These cues would finish it from any size, since they begin by making him as small as he goes.
  written = "g99" + finishing_from(:palace, "g99")
  expect read_acts([written]).size == 1 and read_acts(["800" + written]).is_empty()
}

test "winding to a moment gives the same picture as watching up to it" {
  var watched = whole_reel(), wound = whole_reel()
  while not watched.is_over() {
    _ = watched.advance()
    if watched.tick % 400 == 0 or watched.is_over() {
      wound.wind_to(watched.position())
      expect wound == watched
    }
  }

  wound.wind_to(watched.length() + 1000)
  expect wound == watched
  wound.wind_to(-5)
  expect wound == whole_reel()
}

test "every line is spoken in turn, for at least two seconds, and never ahead of the story" {
  var reel = whole_reel(), ticks_spoken = Map<(Chapter, Int), Int>()
  while not reel.is_over() {
    _ = reel.advance()
    line = reel.line_number() else continue
    expect line <= reel.play.done
    ticks_spoken.get_or_insert((reel.chapter(), line), 0) += 1
  }

  expect ticks_spoken.size == 28
  expect ticks_spoken.all((_, ticks) => ticks >= 120)
}

test "a damaged take loses its scene and those after it, and leaves no performance" {
  var damaged = takes()
  damaged[2] = each("", "nonsense", "c99", takes()[2] + "c1", takes()[1])
  expect read_acts(damaged).map(act => act.chapter) == [:palace, :orchard]
  expect Reel.of(read_acts(damaged)) is none
}

test "a journey that an earlier version saved still plays to its end" {
  acts = read_acts(old_journey)
  expect acts.map(act => act.chapter) == outward
}

test "a road home that was written down, with its near misses, plays and winds to the same moments" {
  written = old_journey + old_road_home
  var watched = Reel.of(read_acts(written)) else panic("the journey isn't whole")
  expect watched.acts.map(act => act.chapter) == Chapter.all
  watched.wind_to(watched.start_of(:river))
  var wound = copy watched, events = List<Event>()
  while not watched.is_over() {
    events.append(watched.advance())
    if watched.tick % 97 != 0 { continue }
    wound.wind_to(watched.position())
    expect wound == watched
  }

  for miss in [
    Event.fell,
    Event.caught_by_thorns,
    Event.holding_up(:portcullis),
    Event.too_tall_to_ride(:lift),
  ] {
    expect events.has(miss)
  }
}

test "a journey that was written down with its sizes still plays, each scene from the last one's" {
  acts = read_acts(kept_size)
  expect acts.map(act => act.chapter) == Chapter.all
  for act in acts { expect depth_for(act.chapter, acts) == act.first_depth }
}

// Stirs all that can be seen of a tick into one number.
fn stirred(sum: Int, play: Play, events: [Event]) -> Int {
  lying = play.props.lying.sum(it => it.at.x * 3 + it.at.y)
  seen = [play.place.across, play.place.up, play.place.depth, play.done, lying, events.size]
  var result = sum
  for number in seen { result = (result * 31 + number).floor_mod(1_000_000_007) }
  result
}

// These sums were written down before any scenery could move.
test "an earlier version's journey, and wandering off from it, play tick for tick as they did" {
  set_time_limit(120s)
  acts = read_acts(old_journey)
  var reel = Reel.of(acts) else panic("the old journey isn't whole")
  var chance = random.new(1), watched = 0, wandered = 0
  while not reel.is_over() {
    events = reel.advance()
    watched = stirred(watched, reel.play, events)
    if reel.position() % 50 != 0 { continue }
    var play = copy reel.play
    for _ in 0..12 {
      held = notation.read("{Char(u8('a' + chance.below(9)))}{1 + chance.below(60)}j1")
      for cue in held else panic("that isn't a take") {
        strayed = play.step(cue)
        wandered = stirred(wandered, play, strayed)
      }
    }
  }

  expect (reel.length(), watched, wandered) == (11_698, 677750017, 276587650)
}
