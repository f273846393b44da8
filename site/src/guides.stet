// Marks that show the puppeteer where to go. The audience never sees them.
import ./art/lace { xy }
import ./backstage { feet_of }
import ./rules/geometry { cloth_width }
import ./rules/optics { Place }
import ./rules/play { Play }
import ./rules/scene { Errand }
import ./stage { stage_height }

pub view Guides(play: Play, target: Place?) {
  <svg class="layer moving" viewBox="0 0 {cloth_width} {stage_height}" aria-hidden="true">
    if play.errand() is some(errand) { <Goal errand={errand} play={play}/> }
    if play.in_reach() is some(near) and play.shadow().focus() == :sharp {
      <LiftPrompt x={near.at.x} y={min(near.at.y - 50, play.shadow().body().top) - 6}/>
    }
    if target is some(place) {
      (x, y) = feet_of(place)
      <path class="tether" d="M{xy(feet_of(play.place))}L{xy((x, y))}"/>
      <circle class="grip" cx={x} cy={y} r="9"/>
    }
  </svg>
}

// This points at the thing that's needed until he has it, and then at where it's wanted.
view Goal(errand: Errand, play: Play) {
  zone = errand.zone
  wanted = play.props.lying.first_where(it => it.prop.thing == errand.needs)

  if wanted is some(it) {
    if play.in_reach() != it or play.shadow().focus() != :sharp {
      <Pointer x={it.at.x} y={it.at.y - 62}/>
    }
  } else if errand.needs is not none {
    <Pointer x={(zone.left + zone.right) / 2} y={zone.bottom - 150}/>
  } else if zone.right > cloth_width {
    <Pointer x={cloth_width - 24} y={330} turn={-90}/>
  }
}

view Pointer(x: Int, y: Int, turn: Int = 0) {
  <g class="pointer" transform="translate({x} {y}) rotate({turn})">
    <path d="M0 0L-15-24Q0-16 15-24Z"/>
  </g>
}

view LiftPrompt(x: Int, y: Int) {
  <g class="prompt" transform="translate({x} {y})" style.--x="{x}px" style.--y="{y}px">
    <path d="M0 0L8-8H66q8 0 8-8V-32q0-8-8-8H-66q-8 0-8 8V-16q0 8 8 8H-8Z"/>
    <text y="-17">"Space to lift"</text>
  </g>
}
