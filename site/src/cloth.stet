// The lit cloth, and everything whose shadow falls on it.
import ./art/prince { Pose, Prince, drawn_height }
import ./rules/geometry { cloth_height, cloth_width }
import ./rules/optics { Shadow }
import ./rules/play { Play }
import ./scenery { Scenery }
import ./tale { Chapter }

const whole_cloth = "0 0 {cloth_width} {cloth_height}"

pub view Cloth(chapter: Chapter, play: Play) {
  live pieces = chapter.script().scene.pieces

  <div class="cloth {chapter.name}">
    <svg class="layer ink" viewBox={whole_cloth} aria-hidden="true" key={chapter}>
      <Scenery pieces={@pieces} done={play.done}/>
    </svg>
    <PrinceShadow play={play}/>
  </div>
}

// Squaring the blur keeps his lace readable for as long as he's sharp.
fn softness(shadow: Shadow) -> F64 { (F64(shadow.blur) / 42.0).powi(2) }

// He has a layer of his own, so that the scenery isn't painted again whenever he moves.
view PrinceShadow(play: Play) {
  live shadow = play.shadow()
  live scale = F64(@shadow.height) / drawn_height
  live pose = Pose(play.gait, play.props.carried is not none)

  <svg class="layer ink moving" viewBox={whole_cloth} aria-hidden="true">
    <filter id="penumbra" x="-30%" y="-10%" width="160%" height="120%">
      <feGaussianBlur stdDeviation={softness(@shadow).to_fixed(2)}/>
    </filter>
    <g
      class="shadow"
      filter="url(#penumbra)"
      opacity={(1.0 - softness(@shadow) * 0.05).to_fixed(2)}
      transform="translate({@shadow.feet.x} {@shadow.feet.y})"
    >
      <g class="figure" transform="scale({@scale * F64(play.gait.facing.sign)} {@scale})">
        <Prince pose={@pose}/>
      </g>
    </g>
  </svg>
}
