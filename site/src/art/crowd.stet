// The audience, seen from behind, and the valance that hangs on their side of the cloth.
import ../rules/geometry { cloth_width }
import ./lace { dot, rosette }

// Each head is drawn around the origin.
const shoulders =
  "M-17 26C-18 48-30 52-52 60C-76 70-82 110-84 320H84C82 110 76 70 52 60C30 52 18 48 17 26Z"

const heads: List<Text> = [
  "M0-40C24-40 33-20 32-2L37 0L33 14L29 14C24 40-24 40-29 14L-33 14L-37 0L-32-2C-33-20-24-40 0-40Z",
  "M-9-37C-26-52-12-68 0-68S26-52 9-37C40-28 40 34 0 36S-40-28-9-37Z",
  "M-29 8C-48-8-40-44-8-50L2-64L10-50C42-44 48-8 29 8C26 42-26 42-29 8Z",
  "M0-42C36-42 40 0 42 24C44 44 52 54 60 66H-60C-52 54-44 44-42 24C-40 0-36-42 0-42Z",
  "M0-36C16-36 26-28 29-18C46-34 62-10 52 12C48-2 42-6 31-4C32 44-32 44-31-4C-42-6-48-2-52 12"
    + "C-62-10-46-34-29-18C-26-28-16-36 0-36Z",
  "M-30-14L-25-52H25L30-14C36 44-36 44-30-14Z",
]

pub view Crowd(is_applauding: Bool) {
  <g class="crowd" class.applauding={is_applauding}>
    if is_applauding { <Flowers/> }
    <g class="front-row">
      for seat in 0..13 {
        <Person seat={seat} x={40 + seat * 118} y={672 + seat * 7 % 4 * 9} scale={0.72}/>
      }
    </g>
    <g class="back-row">
      for seat in 0..8 {
        <Person seat={seat * 5 + 2} x={90 + seat * 190} y={756 + seat * 5 % 3 * 12} scale={1.15}/>
      }
    </g>
  </g>
}

view Person(seat: Int, x: Int, y: Int, scale: F64) {
  <g transform="translate({x} {y}) scale({scale})" style.--delay="{seat * 137 % 500}ms">
    <g class="person">
      <path d={shoulders}/>
      <path transform="rotate({seat * 11 % 15 - 7})" d={heads[seat.floor_mod(heads.size)]}/>
    </g>
  </g>
}

// The audience throws these at the end.
view Flowers() {
  for i in 0..36 {
    <g transform="translate({30 + i * 41} 780)" style.--delay="{i * 731 % 2600}ms">
      <path
        class="flower"
        class.pale={i % 3 == 0}
        style.--height="{-280 - i * 97 % 320}px"
        d={rosette((0.0, 0.0), 17.0, petals: 8)}
      />
    </g>
  }
}

pub view Valance() {
  <g class="valance">
    for x in 0..cloth_width by 60 {
      <path class="scallop" d="M{x} -4V8a30 24 0 0 0 60 0V-4Z"/>
      <path class="trim" d={rosette((F64(x) + 30.0, 13.0), 12.0) + dot((F64(x), 26.0), 4.0)}/>
    }
  </g>
}
