// What the puppeteer has to hand in the dark corners of the booth: advice, a gauge and buttons.
import icons { Icon }
import ./controls { Direction }
import ./journey
import ./remarks { power_of }
import ./rules/cue { ticks_a_second }
import ./rules/optics { Focus, Shadow, least_blur, misty_limit, most_blur, sharp_limit }

pub view Desk() {
  <div class="desk">
    <div class="advice">
      <p class="remark" role="status">{journey.remark else ""}</p>
      <p class="hint" aria-live="polite">
        if journey.is_hint_hidden { <HintButton/> } else { {journey.hint else ""} }
      </p>
    </div>
    <div class="tools">
      <Gauge shadow={journey.play.shadow()}/>
      <Pad/>
    </div>
  </div>
}

// This hangs in the window and not on the stage, since a phone shows only a part of that.
pub view Countdown() {
  <div class="perch">
    for i, piece in journey.play.scene.pieces key i {
      track = piece.track else continue
      :bell(_, time) = track.drive else continue
      if track.clock == 0 or not piece.is_on_stage(journey.play.done) { continue }
      tenths = (track.clock * 10).ceil_div(ticks_a_second)

      <p class="countdown" role="timer" style.--left="{track.clock * 100 / time}%">
        "The portcullis drops in {tenths / 10}.{tenths % 10} s"
      </p>
    }
  </div>
}

// Space presses this once it has been tabbed to, and doesn't also reach the prince.
view HintButton() {
  <button
    class="plain ask"
    on.click={journey.ask_for_hint()}
    on.keydown={if event.code == "Space" { event.stop_propagation() }}
  >
    <Icon name={icons.lightbulb}/>
    "Show a hint"
  </button>
}

fn percent_along(blur: Int) -> Int { (blur - least_blur) * 100 / (most_blur - least_blur) }

view Gauge(shadow: Shadow) {
  live focus = shadow.focus()

  <div class="gauge">
    <p class="power">
      if journey.play.props.carried is some(prop) {
        "He’s carrying {prop.thing.label}."
      } else {
        {power_of(@focus)}
      }
    </p>
    <div
      class="scale"
      role="meter"
      aria-label="Blur"
      aria-valuenow={percent_along(shadow.blur)}
      aria-valuetext={@focus.name}
      style.--sharp="{percent_along(sharp_limit)}%"
      style.--misty="{100 - percent_along(misty_limit)}%"
    >
      for band in Focus.all { <span class.current={band == @focus}>{band.name}</span> }
      <i class="needle" style.left="{percent_along(shadow.blur)}%"></i>
    </div>
  </div>
}

// These buttons show which keys to press, and stand in for them on a touch screen.
view Pad() {
  live is_carrying = journey.play.props.carried is not none
  live can_reach = journey.play.in_reach() is not none

  <div class="pad" on.contextmenu.prevent={}>
    <div class="walking">
      <HoldButton direction={:left} label="Left"><Icon name={icons.arrow_left}/></HoldButton>
      <HoldButton direction={:right} label="Right"><Icon name={icons.arrow_right}/></HoldButton>
    </div>
    <div class="reaching">
      <HoldButton direction={:toward_cloth} label="To cloth">
        <Icon name={icons.arrow_up}/>
      </HoldButton>
      <HoldButton direction={:toward_lamp} label="To lamp">
        <Icon name={icons.arrow_down}/>
      </HoldButton>
      <button class="plain" tabindex="-1" on.pointerdown={controls.use_hand()}>
        <Icon name={icons.space}/>
        if @is_carrying and not @can_reach { "Put down" } else { "Lift" }
      </button>
    </div>
  </div>
}

// With a handler for moves, the button keeps hearing a pointer that slides off it.
view HoldButton(direction: Direction, label: Str, children: view()) {
  <button
    class="plain"
    class.held={controls.is_held(direction)}
    tabindex="-1"
    on.pointerdown={if event.button == 0 { controls.hold(label, direction) }}
    on.pointermove={}
    on.pointerup={controls.release(label)}
    on.pointercancel={controls.release(label)}
  >
    children()
    {label}
  </button>
}
