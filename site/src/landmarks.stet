// The bells and the great lamp, which aren't solid but answer to what he does. They're brass, since
// whatever is black would stop him.
import math { tau }
import ./art/lace { curve, dot, leaf, rosette, toward }
import ./rules/geometry { Rect }
import ./tale { Chapter }

pub view Landmarks(chapter: Chapter, done: Int) {
  <g class="brass">
    if chapter == :gorge { <Bell is_rung={done >= 1}/> }
    if chapter == :summit { <GreatLamp has_oil={done >= 2} is_lit={done >= 3}/> }
  </g>
}

// A bell's outline, but for where its rope begins.
const cup = "H2V104C26 108 24 150 38 172V178H9A9 9 0 0 1-9 178H-38V172C-24 150-26 108-2 104Z"
  + rosette((0.0, 138.0), 15.0)
  + curve((-26.0, 168.0), (0.0, 168.0), (26.0, 168.0)).dots(7, 2.2)

view Bell(is_rung: Bool) {
  <g transform="translate(1000 0)"><path class="bell" class.rung={is_rung} d="M-2 0{cup}"/></g>
}

const swing_ticks = 120

// This bell hangs low enough for any shadow. It swings by the scene's own time, and has come to
// rest before its portcullis drops.
pub view GateBell(zone: Rect, ticks_since: Int) {
  fading = F64(max(swing_ticks - ticks_since, 0)) / F64(swing_ticks)
  angle = 16.0 * fading * (F64(ticks_since) * tau / 44.0).cos()
  crown = zone.bottom - 84

  <g class="brass gate-bell" transform="translate({(zone.left + zone.right) / 2} 0)">
    <path d="M-2 0H2V{crown}H-2Z"/>
    <path
      d="M-2 100{cup}"
      transform="translate(0 {crown}) rotate({angle.to_fixed(1)}) translate(0 -103)"
    />
  </g>
}

const stand =
  "M-52 0Q-48-18-14-24L-8-44L-20-54L-8-66V-84C-40-88-62-100-70-122H70C62-100 40-88 8-84V-66"
    + "L20-54L8-44L14-24Q48-18 52 0Z"
    + curve((-44.0, -110.0), (0.0, -94.0), (44.0, -110.0)).rosettes(5, 8.0)
    + curve((-32.0, -8.0), (0.0, -16.0), (32.0, -8.0)).dots(7, 2.2)
    + dot((0.0, -54.0), 5.0)

fn sun_wheel() -> Text {
  var path = dot((0.0, 0.0), 72.0) + dot((0.0, 0.0), 54.0)
  for ray in 0..24 {
    angle = tau * F64(ray) / 24.0
    path.add(dot(toward((0.0, 0.0), angle, 63.0), 3.5))
    path.add(leaf(toward((0.0, 0.0), angle, 72.0), angle, F64(44 - ray % 2 * 18), plumpness: 0.22))
  }

  path
}

view GreatLamp(has_oil: Bool, is_lit: Bool) {
  <g class="great-lamp" class.lit={is_lit} transform="translate(1340 476)">
    <g transform="translate(0 -205)">
      <g class="sun">
        <circle class="disc" r="56"/>
        <path d={sun_wheel()}/>
        <path class="heart" d={rosette((0.0, 0.0), 50.0, petals: 12)}/>
      </g>
    </g>
    if has_oil { <ellipse class="oil" cy="-122" rx="62" ry="9"/> }
    <path d={stand}/>
  </g>
}
