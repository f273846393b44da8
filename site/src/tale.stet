// The ten scenes of the tale, with their words.
//
// The sizes that the puzzles turn on are these. The shadow is 125 to 400 high, and half as wide.
// It's sharp up to 251, and misty from 320. It climbs a third of its height.
import ./rules/geometry { Point, Rect, cloth_width }
import ./rules/optics { Depth, Place }
import ./rules/scene { Errand, Kind, Piece, Prop, Scene, Stay, Thing }
import ./rules/track { Drive, Track, Way }

pub table Chapter | title: Str {
  palace          | "The Little Door"
  orchard         | "The Elephant’s Toll"
  wood            | "The Thorn Wood"
  gorge           | "The Bell and the Bridge"
  stair           | "The Tiger’s Stair"
  well            | "The Heron’s Well"
  summit          | "The Lamp of Morning"
  river           | "The Ferry"
  town            | "The Portcullis"
  home            | "Home"
}

// The way out is a play in itself. Any scenes after these are the road home.
pub const outward_scenes = 7

// Scenes are counted from 1 wherever they're shown.
pub fn Chapter.number(self) -> Int { Int(self) + 1 }

pub fn Chapter.is_homeward(self) -> Bool { Int(self) >= outward_scenes }

pub fn Chapter.next(self) -> Chapter? { Chapter.all.get(Int(self) + 1) }

// The performance follows the last scene of the way out, and the last of the road home.
pub fn Chapter.leads_to_performance(self) -> Bool {
  @number() == outward_scenes or @number() == Chapter.all.size
}

// How far from the lamp he comes on in the first scene, and in a take that doesn't say. It gives
// him what README.md calls the scene's set size.
pub fn Chapter.default_depth(self) -> Depth { @script().scene.entrance.depth }

// The storyteller's line and the puppeteer's hint for one errand.
pub data Passage { line: Text, hint: Text }

// There's a passage for each of the scene's errands, in the same order.
pub data Script { scene: Scene, passages: List<Passage>, epilogue: Text? = none }

// The line at each position is spoken once that many errands are done.
pub fn Script.lines(self) -> List<Text> {
  var lines = @passages.map(passage => passage.line)
  if @epilogue is some(epilogue) { lines.push(epilogue) }
  lines
}

pub fn Chapter.script(self) -> Script {
  match self {
    :palace => palace()
    :orchard => orchard()
    :wood => wood()
    :gorge => gorge()
    :stair => stair()
    :well => well()
    :summit => summit()
    :river => river()
    :town => town()
    :home => home()
  }
}

fn palace() -> Script {
  var script = opening(230, depth: 420, pieces: [
    ground(0, 870),
    ground(1010, wings),
    piece(:tower, 450, 190, 610, 390),
    piece(:tower, 1250, 230, 1360, 350),
  ])

  script.add(
    touch(zone(640, 660)),
    "One day the sun did not rise. “It is only a lamp,” said the old nurse, “and someone has let it go out.”",
    "Press ↑ to move him toward the cloth, until his shadow fits the door. Then walk him right.",
  )
  script.add(
    touch(zone(1110, 1130)),
    "So Prince Ilan crept out by the cat’s door, and found the drawbridge rotted away.",
    "Press ↓ to draw him toward the lamp, until his stride is wider than the moat.",
  )
  script.add(
    way_out(),
    "He had always been told that he was small. Nobody had said that it depended on where he stood.",
    "Make him small enough for the last gate, and walk on.",
  )
  script
}

fn orchard() -> Script {
  var script = opening(130, depth: 650, props: [prop(:pomegranate, 400, 335)], pieces: [
    ground(0, 590),
    ground(680, wings),
    piece(:tower, 860, 270, 950, 385),
    piece(:elephant, 1130, 320, 1400, floor, stay: :until(1)),
  ])

  script.add(
    bring(:pomegranate, zone(1090, 1130)),
    "An elephant stood in the road. “No sun, no breakfast,” she said. “No breakfast, no road.”",
    "Bring the elephant the pomegranate. Grow just enough to reach it, and lift it with Space.",
  )
  script.add(
    way_out(),
    "She ate it seed by seed, and told him the way: east, and up, and do not mind the thorns.",
    "The road is clear.",
  )
  script
}

fn wood() -> Script {
  var script = opening(130, depth: 600, pieces: [
    ground(0, 1250),
    ground(1400, wings),
    piece(:thorns, 300, 110, 500, floor),
    piece(:crag, 740, 0, 870, 395),
    piece(:thorns, 1090, 110, 1240, floor),
  ])

  script.add(
    touch(zone(680, 700)),
    "The thorns had caught every prince who ever came that way. But no thorn can catch a mist.",
    "Draw him close to the lamp. When he’s misty, he can slip through thorns.",
  )
  script.add(
    way_out(),
    "He gathered himself to go under the rock, and let himself go again on the other side.",
    "Small for the rock, and then huge for the thorns and the ravine.",
  )
  script
}

fn gorge() -> Script {
  var script = opening(110, depth: 600, props: [prop(:key, 345)], pieces: [
    ground(0, 620),
    ground(790, wings),
    piece(:tower, 280, 290, 410, 385),
    piece(:bridge, 620, floor, 790, floor + 18, stay: :after(1)),
    piece(:tower, 1230, 190, 1370, 340),
    piece(:gate, 1245, 340, 1355, floor, stay: :until(2)),
  ])

  script.add(
    touch(Rect { left: 965, top: 110, right: 1035, bottom: 190 }),
    "A giant could cross the gorge, but could not hold the key. A child could hold it, but not cross.",
    "Leave the key for now. Cross as a giant, and ring the bell with his crown.",
  )
  script.add(
    bring(:key, zone(1205, 1245)),
    "The bell woke the bridge, which had been asleep for a hundred years.",
    "Go back for the key, and carry it to the gate.",
  )
  script.add(way_out(), "Beyond the gate, the road began to climb.", "The gate is open.")
  script
}

fn stair() -> Script {
  var script = opening(110, y: 575, depth: 700, pieces: [
    ground(0, 290, top: 575),
    ground(290, 860, top: 505),
    ground(860, wings, top: 410),
    piece(:crag, 490, 0, 620, 362),
    piece(:tiger, 1150, 260, 1420, 410, stay: :until(2)),
  ])

  script.add(
    touch(Rect { left: 960, top: 0, right: 980, bottom: 410 }),
    "The stair had been cut for giants, and the tunnel for mice. He took each as it came.",
    "He can climb a step that comes up to a third of his height.",
  )
  script.add(
    touch(Rect { left: 1080, top: 0, right: 1150, bottom: 50 }),
    "At the top was a tiger, who had never met anything larger than himself.",
    "Go right up to the tiger, and loom as large as you can.",
  )
  script.add(
    way_out(),
    "The tiger remembered that he was wanted somewhere else.",
    "The way is clear.",
  )
  script
}

fn well() -> Script {
  var script = opening(90, depth: 650, props: [prop(:jar, 270), prop(:drum, 1010, 420)], pieces: [
    ground(0, 380),
    ground(465, 780),
    ground(780, wings, top: 420),
    piece(:step, 700, 480, 780, floor, stay: :after(1)),
    piece(:heron, 1230, 170, 1360, 420, stay: :until(2)),
  ])

  script.add(
    bring(:drum, Rect { left: 620, top: 480, right: 780, bottom: floor }),
    "The heron who kept the pass was thirsty, and her well was at the foot of the cliff.",
    "No sharp shadow can climb that cliff. Fetch the drum from the top, and set it below as a step.",
  )
  script.add(
    bring(:jar, Rect { left: 1190, top: 170, right: 1230, bottom: 420 }),
    "A drum is a poor stair, but it was the only one he had.",
    "Now carry the water jar up to the heron.",
  )
  script.add(
    way_out(),
    "“Oil first,” said the heron, “and then fire.” And she flew off to wake the other birds.",
    "The pass is open.",
  )
  script
}

fn summit() -> Script {
  props = [prop(:oil, 110), prop(:star, 300, 330), prop(:sickle, 1010)]
  lamp = Rect { left: 1290, top: 200, right: 1390, bottom: 476 }
  var script = opening(210, depth: 650, props: props, pieces: [
    ground(0, 1140),
    ground(1140, wings, top: 476),
    piece(:thorns, 440, 110, 590, floor, stay: :until(1)),
    piece(:crag, 830, 0, 930, 390),
  ])

  script.add(
    bring(:sickle, zone(590, 615)),
    "At the top of the world stood the sun, cold and dry, behind one last hedge.",
    "Nothing can be carried through thorns. Slip through, and bring the sickle back to cut them.",
  )
  script.add(
    bring(:oil, lamp),
    "He had two things to carry and one hand that worked, so he took them in turn.",
    "Carry the oil to the great lamp.",
  )
  script.add(
    bring(:star, lamp),
    "Then he picked the lowest star, which nobody would miss, and held it to the wick.",
    "Pick the low star, and light the lamp with it.",
  )
  script.epilogue =
    "And that was morning. If your shadow is long at dawn, it is only remembering him."
  script
}

fn river() -> Script {
  deck = piece(:ferry, 360, floor, 640, floor + 52)
  var script = opening(110, props: [prop(:glass, 235)], pieces: [
    ground(0, 360),
    ground(1140, wings),
    piece(:thorns, 680, 0, 820, 525),
    moving(deck, :rightward, 500, :shuttle(rest: 120, crossing: 180)),
    piece(:peacock, 1262, 310, 1490, floor, stay: :until(1)),
  ])

  script.add(
    bring(:glass, Rect { left: 1228, top: 310, right: 1262, bottom: floor }),
    "Across the river a peacock was weeping. Here was light at last, and he could not see himself.",
    "Put the mirror down on the ferry’s deck, and grow misty for the thorns. Lift it again beyond them.",
  )
  script.add(
    way_out(),
    "What cannot be held may still be brought along. The peacock was too busy to thank him.",
    "The road is clear.",
  )
  script
}

fn town() -> Script {
  grating = piece(:portcullis, 1303, 340, 1383, floor)
  var script = opening(330, depth: 700, pieces: [
    ground(0, wings),
    piece(:tower, 1298, 130, 1388, 340),
    moving(grating, :upward, 200, :bell(zone: gate_bell, time: 186)),
  ])

  script.add(
    touch(gate_bell),
    "The town gate opened to anyone who rang. But the porter had hung the bell as far off as he could.",
    "Touch the bell, and watch the portcullis.",
  )
  script.add(
    touch(zone(1440, 1460)),
    "It stayed up for as long as the porter could hold his breath, and he was not a young man.",
    "Grow to full size at the bell, and run. Keep running as you shrink him, just before the doorway.",
  )
  script.add(
    way_out(),
    "So the prince came up the road a giant, and went in at the gate a boy.",
    "He’s through. Walk on.",
  )
  script
}

// There's no room to stand between the portcullis and the nurse, so he can't be shut in.
fn home() -> Script {
  landing = 330
  platform = piece(:lift, 1060, floor, 1280, floor + 38)
  grating = piece(:portcullis, 1372, 140, 1412, landing, stay: :until(2))
  var script = opening(300, props: [prop(:cat, 580)], pieces: [
    ground(0, 1060),
    ground(1280, wings, top: landing),
    piece(:roof, 1000, 0, wings, 140),
    piece(:nurse, 1436, 178, 1497, landing),
    moving(platform, :upward, floor - landing, :shuttle(rest: 120, crossing: 150)),
    moving(grating, :upward, 190, :bell(zone: gate_bell, time: 360)),
  ])

  script.add(
    touch(zone(1020, 1040)),
    "In the palace garden sat the cat, who had lent him her door and been shut out ever since.",
    "Carry the cat to the lift. The nurse is waiting for you both, at the top.",
  )
  script.add(
    bring(:cat, Rect { left: 1420, top: 180, right: 1436, bottom: landing }),
    "The nurse’s gate was at the top of the lift, and its bell was at the bottom of the garden.",
    "Leave the cat on the lift. Wait at the bell as a giant, and run as the lift lands. Shrink, and take her in.",
  )
  script.epilogue = "“There you both are,” said the nurse. “And how you have grown!” “Now and then,” said the prince."
  script
}

const gate_bell = Rect { left: 85, top: 365, right: 145, bottom: 445 }

const floor = 540

// Ground runs on past the hem, so that a chasm has walls all the way down.
const bedrock = 1000

// His feet can be on the cloth's very edge, and a piece stops just short of its own right side.
const wings = cloth_width + 1

fn opening(
  x: Int,
  y: Int = floor,
  depth: Depth = 600,
  take props: List<Prop> = [],
  take pieces: List<Piece> = [],
) -> Script {
  entrance = Place.behind(Point { x, y }, depth)
  Script { scene: Scene { entrance, pieces, props }, passages: [] }
}

fn Script.add(edit self, errand: Errand, line: Str, hint: Str) {
  @scene.errands.push(errand)
  @passages.push(Passage { line, hint })
}

fn piece(
  kind: Kind,
  left: Int,
  top: Int,
  right: Int,
  bottom: Int,
  stay: Stay = :throughout,
) -> Piece {
  Piece { kind, rect: Rect { left, top, right, bottom }, stay }
}

fn moving(still: Piece, way: Way, length: Int, drive: Drive) -> Piece {
  Piece { ..still, track: Track { home: still.rect, way, length, drive } }
}

fn ground(from: Int, to: Int, top: Int = floor) -> Piece { piece(:ground, from, top, to, bedrock) }

fn prop(thing: Thing, x: Int, y: Int = floor) -> Prop { Prop { thing, home: Point { x, y } } }

fn zone(from: Int, to: Int) -> Rect { Rect { left: from, top: 0, right: to, bottom: floor } }

fn touch(rect: Rect) -> Errand { Errand { zone: rect } }

fn bring(thing: Thing, rect: Rect) -> Errand { Errand { zone: rect, needs: thing } }

fn way_out() -> Errand { touch(zone(cloth_width - 10, cloth_width + 200)) }
