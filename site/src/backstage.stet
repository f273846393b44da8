// What only the puppeteer sees: the lamp, the painted puppet and the hand that holds it.
//
// This looks straight at the cloth from behind, so the puppet is drawn at his true place, and the
// line from the flame through him really does end at his shadow.
import ./art/lace { Spot, curve, xy }
import ./art/prince { Pose, Prince, drawn_height }
import ./rules/geometry { cloth_width }
import ./rules/optics { Place, cloth_depth, flame, puppet_height }
import ./rules/play { Play }
import ./stage { stage_height }

const puppet_scale = F64(puppet_height) / drawn_height

pub fn feet_of(place: Place) -> Spot {
  (
    F64(flame.x) + F64(place.across) / F64(cloth_depth),
    F64(flame.y) - F64(place.up) / F64(cloth_depth),
  )
}

pub view Backstage(play: Play) {
  live feet = feet_of(play.place)
  live facing = F64(play.gait.facing.sign)
  live pose = Pose(play.gait, play.props.carried is not none)

  <svg class="layer moving" viewBox="0 0 {cloth_width} {stage_height}" aria-hidden="true">
    <Beam play={play}/>
    <Hand
      feet={@feet}
      wrist={@pose.hand_at(@feet, puppet_scale, @facing)}
      depth={play.place.depth}
    />
    <g class="puppet" transform="translate({xy(@feet)})">
      <g transform="scale({puppet_scale * @facing} {puppet_scale})"><Prince pose={@pose}/></g>
    </g>
  </svg>
  <Lamp/>
}

// The wedge of light that passes the puppet on its way to his shadow's feet.
view Beam(play: Play) {
  live body = play.shadow().body()

  <radialGradient id="beam" gradientUnits="userSpaceOnUse" cx={flame.x} cy={flame.y} r="820">
    <stop offset="0" stop-color="#ffd98a" stop-opacity="0.42"/>
    <stop offset="1" stop-color="#ffb454" stop-opacity="0.04"/>
  </radialGradient>
  <path
    class="beam"
    fill="url(#beam)"
    d="M{flame.x} {flame.y}L{@body.left} {@body.bottom}H{@body.right}Z"
  />
}

// The hand stays below the hem, and the rods run up from it to his back and his wrist.
view Hand(feet: Spot, wrist: Spot, depth: Int) {
  live grip = (feet.0, max(feet.1 + 42.0, F64(flame.y) + 42.0 - F64(depth) * 0.29))

  <linearGradient id="sleeve" x2="0" y2="1">
    <stop offset="0" stop-color="#7c2a22"/>
    <stop offset="1" stop-color="#3a120f" stop-opacity="0"/>
  </linearGradient>
  <path class="rod" d="M{xy((feet.0, feet.1 - 60.0))}V{(@grip.1 + 34.0).round_to(1)}"/>
  <path class="rod thin" d="M{xy(wrist)}L{xy((@grip.0 + 2.0, @grip.1 + 12.0))}"/>
  <g class="hand" transform="translate({xy(@grip)})">
    <path
      class="skin"
      d="M-9-6C2-14 15-10 22 0C28 9 30 20 40 36L18 50C12 38 6 30-6 26C-14 20-15 2-9-6Z"
    />
    <path class="creases" d="M-12 3Q-3 0 5 3M-12 11Q-3 8 6 11M-10 19Q-2 16 6 19M0-9Q10-5 11 4"/>
    <path fill="url(#sleeve)" d="M13 49L43 30L122 150L62 176Z"/>
    <path class="cuff" d="M13 49L43 30L48 38L17 57Z"/>
  </g>
}

const bowl = "M-62 14Q0 26 62 14Q54 30 40 36Q16 44 12 50H-12Q-16 44-40 36Q-54 30-62 14Z"
const chasing = curve((-38.0, 27.0), (0.0, 38.0), (38.0, 27.0)).dots(9, 2.0)

view Lamp() {
  <div class="halo"></div>
  <svg class="lamp" viewBox="-75 -70 150 120" aria-hidden="true">
    <path class="brass" fill-rule="evenodd" d={bowl + chasing}/>
    <ellipse class="oil" cy="15" rx="60" ry="6"/>
    <g class="flame">
      <path fill="#ff9d2e" d="M0-58C6-36 20-22 19-3C18 10 8 16 0 16S-18 10-19-3C-20-22-4-34 0-58Z"/>
      <path fill="#ffe28c" d="M0-38C4-24 13-14 12-1C11 9 5 14 0 14S-11 9-12-1C-13-14-3-24 0-38Z"/>
      <path fill="#fffdf2" d="M0-16C3-8 6-4 6 3C6 9 3 12 0 12S-6 9-6 3C-6-4-2-8 0-16Z"/>
    </g>
  </svg>
}
