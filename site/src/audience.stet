// The audience's side of the cloth. Nothing from backstage is drawn here, and left and right have
// changed places.
import browser
import icons { Icon }
import ./art/crowd { Crowd, Valance }
import ./cloth { Cloth }
import ./curtain { Curtain }
import ./house
import ./invitation
import ./metronome { every_tick }
import ./offer { Offer }
import ./reel { Reel }
import ./rules/cue { ticks_a_second }
import ./rules/geometry { cloth_width }
import ./show
import ./stage { Line, Stage, stage_height }

pub view Audience(reel: Reel) {
  live chapter = reel.chapter()
  live lines = @chapter.script().lines()

  task project {
    run while show.is_running

    await every_tick(() => show.tick())
  }

  <Line words={reel.line_number().map(number => copy @lines[number]) else ""}/>
  <Stage focus={cloth_width - reel.play.shadow().feet.x}>
    <div class="floor"></div>
    <div class="mirror"><Cloth chapter={@chapter} play={reel.play} key={@chapter}/></div>
    if show.is_running {
      <Curtain chapter={@chapter} is_closing={reel.is_closing()} is_opening={reel.is_opening()}/>
    }
    <svg class="layer moving" viewBox="0 0 {cloth_width} {stage_height}" aria-hidden="true">
      <Valance/>
      <Crowd is_applauding={reel.is_over()}/>
    </svg>
    if reel.is_over() { <p class="the-end">"The End"</p> }
  </Stage>
  <Transport position={reel.position()} length={reel.length()}/>
}

fn clock(ticks: Int) -> Text {
  seconds = ticks / ticks_a_second
  "{seconds / 60}:{(seconds % 60).zero_pad(2)}"
}

expect clock(59) == "0:00" and clock(60 * 125) == "2:05"

const ticks_a_press = 5 * ticks_a_second

// The slider's own step is one tick, which suits a drag, but a running play would outrun a key.
fn wind_by_key(event: KeyEvent) {
  if event.ctrl or event.meta or event.alt { return }
  match event.key {
    "ArrowLeft" => show.wind_by(-ticks_a_press)
    "ArrowRight" => show.wind_by(ticks_a_press)
    else => return
  }

  event.prevent_default()
}

view Transport(position: Int, length: Int) {
  <div class="transport">
    <button class="primary" autofocus on.click={show.play_or_pause()}>
      if show.is_running {
        <Icon name={icons.pause}/>"Pause"
      } else {
        <Icon name={icons.play}/>
        if position >= length { "Watch again" } else { "Play" }
      }
    </button>
    <input
      type="range"
      aria-label="Time"
      aria-valuetext={clock(position)}
      min="0"
      max={length}
      value={position}
      on.input={show.wind_to(value)}
      on.keydown={wind_by_key(event)}
    />
    <span class="clock">"{clock(position)} / {clock(length)}"</span>
    <CopyLink/>
    <button on.click={house.go_on()}>"Go backstage"</button>
    <Offer/>
  </div>
}

view CopyLink() {
  var outcome: Text? = none

  action copy_link() {
    restart if running

    reel = show.reel else return
    if invitation.write(reel) is some(fragment) {
      link = "{window.location.origin}{window.location.pathname}#{fragment}"
      @outcome = if await Clipboard.write(link) { "Copied" } else { "Couldn’t copy" }
    } else {
      @outcome = "Too long for a link"
    }

    await sleep(2s)
    @outcome = none
  }

  <button class="copy" aria-live="polite" on.click={copy_link()}>
    <Icon name={icons.link}/>
    {@outcome else "Copy link"}
  </button>
}
