// The lit cloth, and everything whose shadow falls on it.
import ./art/lace { xy }
import ./art/prince { Pose, Prince, drawn_height }
import ./art/things { ThingShape }
import ./backdrop { Backdrop }
import ./landmarks { Landmarks }
import ./rules/geometry { cloth_height, cloth_width }
import ./rules/optics { Shadow }
import ./rules/play { Play }
import ./scenery { Machinery, Scenery }
import ./tale { Chapter }

const whole_cloth = "0 0 {cloth_width} {cloth_height}"

pub view Cloth(chapter: Chapter, play: Play) {
  live pieces = chapter.script().scene.pieces

  <div
    class="cloth {chapter.name}"
    class.homeward={chapter.is_homeward()}
    role="img"
    aria-label="The prince’s shadow, in {chapter.title}"
  >
    <svg class="layer dyed" viewBox={whole_cloth} aria-hidden="true">
      <Backdrop chapter={chapter}/>
    </svg>
    <svg class="layer ink" viewBox={whole_cloth} aria-hidden="true">
      <Scenery pieces={@pieces} done={play.done}/>
      <Landmarks chapter={chapter} done={play.done}/>
    </svg>
    // Whatever can move has a layer of its own, so that the rest isn't painted again when it does.
    <svg class="layer ink moving" viewBox={whole_cloth} aria-hidden="true">
      <Machinery pieces={play.scene.pieces} done={play.done}/>
      for it in play.props.lying key it.prop.thing {
        <g class="lying" transform="translate({it.at.x} {it.at.y})">
          <ThingShape thing={it.prop.thing}/>
        </g>
      }
      <PrinceShadow play={play}/>
    </svg>
  </div>
}

// Squaring the blur keeps his lace readable for as long as he's sharp.
fn softness(shadow: Shadow) -> F64 { (F64(shadow.blur) / 42.0).powi(2) }

view PrinceShadow(play: Play) {
  live shadow = play.shadow()
  live scale = F64(@shadow.height) / drawn_height
  live pose = Pose(play.gait, play.props.carried is not none)
  live facing = F64(play.gait.facing.sign)
  live hand = @pose.hand_at((F64(@shadow.feet.x), F64(@shadow.feet.y)), @scale, @facing)

  <filter id="penumbra" x="-30%" y="-10%" width="160%" height="120%">
    <feGaussianBlur stdDeviation={softness(@shadow).to_fixed(2)}/>
  </filter>
  <g
    class="shadow"
    filter="url(#penumbra)"
    opacity={(1.0 - softness(@shadow) * 0.05).to_fixed(2)}
    transform="translate({@shadow.feet.x} {@shadow.feet.y})"
  >
    <g class="figure" transform="scale({@scale * @facing} {@scale})">
      <Prince pose={@pose}/>
    </g>
  </g>
  if play.props.carried is some(prop) {
    <g class="carried" transform="translate({xy(@hand)})"><ThingShape thing={prop.thing}/></g>
  }
}
