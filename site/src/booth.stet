// The puppeteer's side of the cloth, while the journey is being played.
import ./backstage { Backstage }
import ./cloth { Cloth }
import ./curtain { Curtain }
import ./desk { Desk }
import ./journey
import ./metronome { every_tick }
import ./stage { Line, Stage }

pub view Booth() {
  task perform { await every_tick(() => journey.tick()) }

  <Line words={journey.line}/>
  <Stage focus={journey.play.shadow().feet.x}>
    <Cloth chapter={journey.chapter} play={journey.play} key={journey.openings}/>
    <Curtain
      chapter={journey.chapter}
      is_opening={not journey.is_closing}
      is_closing={journey.is_closing}
      key={journey.openings}
    />
    <Backstage play={journey.play}/>
  </Stage>
  <Desk/>
}
