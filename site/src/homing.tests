// Finishes a scene of the road home from wherever he has got to. Time and a riding prop make too
// many moments for the search in rescue.tests, so this does what a patient player would.
import random
import ./reel { Act, Reel, read_acts }
import ./rescue { straying }
import ./rules/cue { Cue, Event }
import ./rules/geometry { Point }
import ./rules/notation
import ./rules/optics { Depth }
import ./rules/play { Play }
import ./rules/take { Take }
import ./tale { Chapter }
import ./walkthrough { Move, cues_for, entering, homeward, make, moves_for, takes }

type Player { play: Play, cues: List<Cue> = [] }

fn Player.x(self) -> Int { @play.shadow().feet.x }
fn Player.prop_x(self) -> Int? { @play.props.lying.first()?.at.x }

fn Player.make(edit self, moves: [Move]) {
  for move in moves { @cues.append(make(edit @play, move)) }
}

fn Player.hold(edit self, cues: [Cue]) -> List<Event> {
  var events = List<Event>()
  for cue in cues {
    if @play.errand() is none { break }
    events.append(@play.step(cue))
    @cues.push(cue)
  }

  events
}

// He walks until the prop is in reach, and lifts it.
fn Player.fetch(edit self) {
  for _ in 0..900 {
    there = @prop_x() else return
    is_near = @play.in_reach() is not none
    walk = if there < @x() { left } else { right }
    _ = @hold([if is_near { hand } else { walk }])
  }

  panic("he can't get the prop at {@prop_x() else 0}, from {@x()}")
}

fn Player.cross_river(edit self) {
  put_down: List<Move> = if @play.props.carried is none { [] } else { [:lift] }
  if @x() < 750 {
    @make([:left(300), :right(290), :wait(0), :right(500)] + put_down + [:grow(340), :wait(300)])
    @make([Move.shrink(200)] + put_down + [:right(1180)])
  } else {
    @make([:right(1200), :left(1200), :wait(300), :left(1000), :grow(340), :wait(0), :left(260)])
  }
}

fn Player.finish_river(edit self) {
  // If he's afloat, this either lands him or gets him fished out.
  _ = @hold(held(idle, 60))
  if 360 < @x() < 1140 {
    @make([:wait(0)])
    while @x() > 300 and not @hold([left]).has(:fell) {}
  }

  @make([:shrink(200)])
  while @prop_x() is some(there) {
    is_near_bank = @x() < 750
    if 360 <= there < 1140 {
      @make(if is_near_bank { [:right(290), :wait(0)] } else { [:left(1200), :wait(300)] })
      @fetch()
      @make([if is_near_bank { :left(300) } else { :right(1180) }])
    } else if (there < 750) == is_near_bank {
      @fetch()
    } else {
      @cross_river()
      @make([:shrink(200)])
    }
  }

  if @x() < 750 and @play.errand() is not none { @cross_river() }
  @make([:right(1500)])
}

fn Player.finish_town(edit self) {
  @make(if @x() > 1383 { [:right(1500)] } else { [Move.shrink(150)] + moves_for(:town) })
}

fn Player.finish_home(edit self) {
  @make([:shrink(170)])
  for _ in 0..3 {
    @make([:left(1000)])
    _ = @hold(held(idle, 40))
  }

  @make([:shrink(170), :right(1000)])
  if (@prop_x() else 0) < 1060 {
    @fetch()
    @make([:right(980), :left(1000), :wait(0), :right(1170), :lift, :left(1000)])
  }

  @make([:grow(400), :left(220), :wait(0), :right(1160), :shrink(180)])
  if (@prop_x() else 0) >= 1280 { @make([:wait(270)]) }
  @fetch()
  if @x() < 1200 { @make([:right(1170), :wait(270)]) }
  @make([:right(1500)])
}

// As in rescue.tests, this returns what the stray cues led to.
fn expect_rescue(chapter: Chapter, strayed: [Cue], depth: Depth? = none) -> List<Event> {
  first_depth = depth else chapter.default_depth()
  var player = Player { play: entering(chapter, first_depth) }
  events = player.hold(strayed)
  if player.play.errand() is none { return events }
  match chapter {
    :river => player.finish_river()
    :town => player.finish_town()
    else => player.finish_home()
  }

  expect Act.of(chapter, first_depth, player.cues) is not none
  events
}

const idle = Cue {}
const left = Cue { walk: :left }
const right = Cue { walk: :right }
const grow = Cue { pull: :toward_lamp }
const shrink = Cue { pull: :toward_cloth }
const hand = Cue { uses_hand: true }

fn held(cue: Cue, ticks: Int) -> List<Cue> { List.filled(ticks, cue) }

test "the road home can still be finished after a mishap at any second of the way through" {
  set_time_limit(120s)
  chapter = each(homeward)
  mishaps: List<List<Cue>> = [
    [hand],
    held(idle, 420),
    held(grow, 120),
    held(shrink, 90) + held(right, 200) + [hand],
    held(shrink, 90) + held(left, 200) + [hand],
    held(grow, 120) + held(right, 200),
  ]

  way = cues_for(chapter)
  var events = List<Event>()
  for tick in 0..way.size by 60 {
    for mishap in mishaps { events.append(expect_rescue(chapter, way[..tick] + mishap)) }
  }

  // The mishaps have to be real ones.
  expect events.has(:fell) == (chapter != :town) and events.has(:barred)
  expect events.any(event => event is :put_down(_)) == (chapter != :town)
  expect events.any(event => event is :let_slip(_)) == (chapter != :town)
}

test "the cat can be got back from under the shut portcullis, or from behind it" {
  var player = Player { play: Play(Chapter.home.script().scene) }
  player.make(moves_for(:home)[..12] + [:shrink(125), :lift, :wait(270), :right(each(1372, 1385))])
  player.make([:lift, :left(1330), :wait(0)])
  expect player.play.scene.is_solid_at(Point { x: player.prop_x() else 0, y: 329 }, 1)
  _ = expect_rescue(:home, player.cues)
}

// Part of the way through, and then up to thirty random stretches.
fn wandering(chapter: Chapter, seed: u32) -> List<Cue> {
  var chance = random.new(seed), cues = cues_for(chapter)
  cues.truncate(chance.below(cues.size))
  cues + straying(edit chance)
}

test "the road home can still be finished after wandering off from any point of it" (seed: u32) {
  set_time_limit(120s)
  chapter = homeward[seed % 3]
  _ = expect_rescue(chapter, wandering(chapter, seed))
}

test "the road home can still be finished after coming on at any size and wandering off" (
  seed: u32,
  depth: Depth,
) {
  set_time_limit(120s)
  var chance = random.new(seed)
  _ = expect_rescue(homeward[seed % 3], straying(edit chance), depth: depth)
}

test "however he wanders, a fall puts him back on fixed ground, with what he carries" (seed: u32) {
  set_time_limit(120s)
  chapter = [Chapter.river, Chapter.home][seed % 2]
  var play = Play(chapter.script().scene)
  for cue in wandering(chapter, seed) {
    carried = copy play.props.carried
    events = play.step(cue)
    if not events.has(:fell) { continue }
    expect play.scene.is_buried(play.shadow().feet, play.done)
    expect play.props.carried == carried or cue.uses_hand or events.any(it => it is :let_slip(_))
  }
}

test "wherever he stands idle, the audience sees eighteen seconds at most, and then the same" (
  seed: u32,
) {
  set_time_limit(120s)
  chapter = homeward[seed % 3]
  var recording = Take(chapter.script().scene)
  for cue in wandering(chapter, seed) + [hand] { _ = recording.step(cue) }
  var uncut = copy recording.play
  before = recording.cues.size
  for _ in 0..1500 {
    expect recording.step(idle) == uncut.step(idle)
    expect recording.cues.size - before <= 18 * 60
  }

  var replay = Play(chapter.script().scene)
  for cue in recording.cues { _ = replay.step(cue) }
  expect replay == uncut
}

test "after ten minutes on the bank, the audience sees a short wait and then the same crossing" {
  set_time_limit(120s)
  wait = held(idle, 10 * 60 * 60 + each(0, 479))
  crossing = cues_for(:river, start: wait)
  var recording = Take(Chapter.river.script().scene), played = List<Play>()
  for cue in wait { _ = recording.step(cue) }
  kept = recording.cues.size
  for cue in crossing {
    _ = recording.step(cue)
    played.push(recording.play)
  }

  journey = takes() + [notation.write(recording.cues)] + takes(10)[8..]
  var reel = Reel.of(read_acts(journey)) else panic("the journey isn't whole")

  // The overture is 96 ticks, and he's standing there through that too.
  expect 96 + kept <= 20 * 60
  reel.wind_to(reel.start_of(:river) + 96 + kept)
  for play in played {
    _ = reel.advance()
    expect reel.play == play
  }
}
