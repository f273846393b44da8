// The puppeteer's side of the cloth, while the journey is being played.
import ./backstage { Backstage }
import ./cloth { Cloth }
import ./curtain { Curtain }
import ./desk { Countdown, Desk }
import ./dragging
import ./guides { Guides }
import ./journey
import ./metronome { every_tick }
import ./stage { Line, Stage }

pub view Booth() {
  task perform { await every_tick(() => journey.tick()) }

  <Line words={journey.line}/>
  <Countdown/>
  <Stage
    focus={journey.play.shadow().feet.x}
    class="draggable"
    class.whole={journey.chapter == :home}
    on.pointerdown={dragging.take_hold(event)}
    on.pointermove={dragging.follow(event)}
    on.pointerup={dragging.end(event)}
    on.pointercancel={dragging.end(event, is_canceled: true)}
  >
    <Cloth chapter={journey.chapter} play={journey.play} key={journey.openings}/>
    <Curtain
      chapter={journey.chapter}
      is_opening={not journey.is_closing}
      is_closing={journey.is_closing}
      key={journey.openings}
    />
    <Backstage play={journey.play}/>
    if not journey.raise_curtain.running { <Guides play={journey.play} target={dragging.target}/> }
  </Stage>
  <Desk/>
}
