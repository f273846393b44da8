// A record of how a scene was played. It holds only the cues, since the rules give the same
// performance again from those.
import ./cue { Cue, Event }
import ./play { Play }
import ./scene { Scene }

// The audience sits through no more than this many ticks of any pause.
const longest_pause = 30

pub type Take {
  pub readonly opening: Play,
  pub readonly play: Play,
  pub readonly cues: List<Cue> = [],
  still_ticks: Int = 0,
}
  // Playing the cues again ends just where the puppeteer is now, though pauses have been cut.
  claim identical(@play, replayed(@opening, @cues))

spec fn replayed(opening: Play, cues: [Cue]) -> Play {
  last = cues.last() else return opening
  stepped(replayed(opening, cues[..cues.size - 1]), last).0
}

fn stepped(take play: Play, cue: Cue) -> (Play, List<Event>) {
  events = play.step(cue)
  (play, events)
}

pub fn Take.new(scene: Scene) -> Take {
  opening = Play(scene)
  Take { opening, play: opening }
}

pub fn Take.step(edit self, cue: Cue) -> List<Event> {
  // Recording changes nothing about how a scene plays, so all that Play.step promises holds here.
  claim (@play, result) == stepped(old @play, cue)

  (next, events) = stepped(@play, cue)
  @still_ticks = if next == @play { min(@still_ticks, longest_pause) + 1 } else { 0 }
  if @still_ticks <= longest_pause {
    @cues.push(cue)
    @play = next
  }

  events
}
