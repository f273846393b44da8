// Finishes a scene of the road home from wherever he has got to. Time and a riding prop make too
// many moments for the search in search.tests, so this does what a patient player would.
import ./reel { Reel, read_acts }
import ./rules/cue { Cue, Event }
import ./rules/holding { hand, held, idle, left, right }
import ./rules/notation
import ./rules/play { Play }
import ./rules/take { Take }
import ./tale { Chapter }
import ./walkthrough { Move, cues_for, homeward, make, moves_for, takes, wandering }

// `cues` are those that have led to `play`.
pub data Player { play: Play, cues: List<Cue> = [] }

fn Player.x(self) -> Int { @play.shadow().feet.x }
pub fn Player.prop_x(self) -> Int? { @play.props.lying.first()?.at.x }

pub fn Player.make(edit self, moves: [Move]) {
  for move in moves { @cues.append(make(edit @play, move)) }
}

// Plays the cues, or as many as come before the scene's end, and returns what they led to.
pub fn Player.follow(edit self, cues: [Cue]) -> List<Event> {
  var events = List<Event>()
  for cue in cues {
    if @play.errand() is none { break }
    events.append(@play.step(cue))
    @cues.push(cue)
  }

  events
}

// He walks until the prop is in reach, and lifts it.
fn Player.fetch(edit self) {
  for _ in 0..900 {
    there = @prop_x() else return
    is_near = @play.in_reach() is not none
    walk = if there < @x() { left } else { right }
    _ = @follow([if is_near { hand } else { walk }])
  }

  panic("he can't get the prop at {@prop_x() else 0}, from {@x()}")
}

fn Player.cross_river(edit self) {
  put_down: List<Move> = if @play.props.carried is none { [] } else { [:lift] }
  if @x() < 750 {
    @make([:left(300), :right(290), :wait(0), :right(500)] + put_down + [:grow(340), :wait(300)])
    @make([Move.shrink(200)] + put_down + [:right(1180)])
  } else {
    @make([:right(1200), :left(1200), :wait(300), :left(1000), :grow(340), :wait(0), :left(260)])
  }
}

fn Player.finish_river(edit self) {
  // If he's afloat, this either lands him or gets him fished out.
  _ = @follow(held(idle, 60))
  if 360 < @x() < 1140 {
    @make([:wait(0)])
    while @x() > 300 and not @follow([left]).has(:fell) {}
  }

  @make([:shrink(200)])
  while @prop_x() is some(there) {
    is_near_bank = @x() < 750
    if 360 <= there < 1140 {
      @make(if is_near_bank { [:right(290), :wait(0)] } else { [:left(1200), :wait(300)] })
      @fetch()
      @make([if is_near_bank { :left(300) } else { :right(1180) }])
    } else if (there < 750) == is_near_bank {
      @fetch()
    } else {
      @cross_river()
      @make([:shrink(200)])
    }
  }

  if @x() < 750 and @play.errand() is not none { @cross_river() }
  @make([:right(1500)])
}

fn Player.finish_town(edit self) {
  @make(if @x() > 1383 { [:right(1500)] } else { [Move.shrink(150)] + moves_for(:town) })
}

fn Player.finish_home(edit self) {
  @make([:shrink(170)])
  for _ in 0..3 {
    @make([:left(1000)])
    _ = @follow(held(idle, 40))
  }

  @make([:shrink(170), :right(1000)])
  if (@prop_x() else 0) < 1060 {
    @fetch()
    @make([:right(980), :left(1000), :wait(0), :right(1170), :lift, :left(1000)])
  }

  @make([:grow(400), :left(220), :wait(0), :right(1160), :shrink(180)])
  if (@prop_x() else 0) >= 1280 { @make([:wait(270)]) }
  @fetch()
  if @x() < 1200 { @make([:right(1170), :wait(270)]) }
  @make([:right(1500)])
}

pub fn Player.finish(edit self, chapter: Chapter) {
  if @play.errand() is none { return }
  match chapter {
    :river => @finish_river()
    :town => @finish_town()
    :home => @finish_home()
    else => panic("that scene isn't on the road home")
  }
}

test "however he wanders, a fall puts him back on fixed ground, with what he carries" (seed: u32) {
  set_time_limit(120s)
  chapter = [Chapter.river, Chapter.home][seed % 2]
  var play = Play(chapter.script().scene)
  for cue in wandering(chapter, seed) {
    carried = copy play.props.carried
    events = play.step(cue)
    if not events.has(:fell) { continue }
    expect play.scene.is_buried(play.shadow().feet, play.done)
    expect play.props.carried == carried or cue.uses_hand or events.any(it => it is :let_slip(_))
  }
}

test "wherever he stands idle, the audience sees eighteen seconds at most, and then the same" (
  seed: u32,
) {
  set_time_limit(120s)
  chapter = homeward[seed % 3]
  var recording = Take(chapter.script().scene)
  for cue in wandering(chapter, seed) + [hand] { _ = recording.step(cue) }
  var uncut = copy recording.play
  before = recording.cues.size
  for _ in 0..1500 {
    expect recording.step(idle) == uncut.step(idle)
    expect recording.cues.size - before <= 18 * 60
  }

  var replay = Play(chapter.script().scene)
  for cue in recording.cues { _ = replay.step(cue) }
  expect replay == uncut
}

test "after ten minutes on the bank, the audience sees a short wait and then the same crossing" {
  set_time_limit(120s)
  wait = held(idle, 10 * 60 * 60 + each(0, 479))
  crossing = cues_for(:river, start: wait)
  var recording = Take(Chapter.river.script().scene), played = List<Play>()
  for cue in wait { _ = recording.step(cue) }
  kept = recording.cues.size
  for cue in crossing {
    _ = recording.step(cue)
    played.push(recording.play)
  }

  journey = takes() + [notation.write(recording.cues)] + takes(10)[8..]
  var reel = Reel.of(read_acts(journey)) else panic("the journey isn't whole")

  // The overture is 96 ticks, and he's standing there through that too.
  expect 96 + kept <= 20 * 60
  reel.wind_to(reel.start_of(:river) + 96 + kept)
  for play in played {
    _ = reel.advance()
    expect reel.play == play
  }
}
