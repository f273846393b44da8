// A record of how a scene was played. It holds only the cues, since the rules give the same
// performance again from those.
import ./cue { Cue, Event, ticks_a_second }
import ./play { Play }
import ./scene { Scene }

// The audience sits through no more than this many ticks of any pause.
const longest_pause = 30

// While he only waits and the scenery moves, they sit through this many. With a scene's overture,
// that's still under twenty seconds.
const longest_wait = 18 * ticks_a_second

pub type Take {
  pub readonly opening: Play,
  pub readonly play: Play,
  pub readonly cues: List<Cue> = [],
  still_ticks: Int = 0,
  // He has done nothing since this many of the cues, which had led to `before_wait`.
  wait_start: Size = 0,
  before_wait: Play,
}
  // Playing the cues again ends just where the puppeteer is now, though pauses have been cut.
  claim identical(@play, replayed(@opening, @cues))
  claim @wait_start <= @cues.size
    and identical(@before_wait, replayed(@opening, @cues[..@wait_start]))

pub spec fn replayed(opening: Play, cues: [Cue]) -> Play {
  last = cues.last() else return opening
  stepped(replayed(opening, cues[..cues.size - 1]), last).0
}

fn stepped(take play: Play, cue: Cue) -> (Play, List<Event>) {
  events = play.step(cue)
  (play, events)
}

pub fn Take.new(scene: Scene) -> Take {
  claim identical(result.opening, Play(scene)) and result.cues.is_empty()

  opening = Play(scene)
  Take { opening, play: opening, before_wait: opening }
}

pub fn Take.step(edit self, cue: Cue) -> List<Event> {
  // Recording changes nothing about how a scene plays, so all that Play.step promises holds here.
  claim (@play, result) == stepped(old @play, cue)
  claim identical(@opening, old @opening)

  (next, events) = stepped(@play, cue)
  @still_ticks = if next == @play { min(@still_ticks, longest_pause) + 1 } else { 0 }
  if @still_ticks <= longest_pause {
    is_waiting = cue == Cue {} or is_futile(@play, next)
    @cues.push(cue)
    @play = next
    if not is_waiting {
      @wait_start = @cues.size
      @before_wait = @play
    }
  }

  if @cues.size - @wait_start > longest_wait { @cut_round_trips() }
  events
}

// A key that's held against a wall, or at the end of the arm's reach, leaves him standing idle.
fn is_futile(before: Play, after: Play) -> Bool {
  after.gait.swing == 0
    and after.gait.facing == before.gait.facing
    and after.place.depth == before.place.depth
    and after.props.carried == before.props.carried
    and after.ticks_warned == before.ticks_warned
}

// Goes back to the first moment of this wait at which everything stood just as it does now.
fn Take.cut_round_trips(edit self) {
  claim identical(@play, old @play)

  var play = copy @before_wait
  for tick in @wait_start..@cues.size {
    invariant identical(self, old self) and identical(play, replayed(@opening, @cues[..tick]))

    if play == @play {
      @cues.truncate(tick)
      return
    }

    play = stepped(play, @cues[tick]).0
  }
}
