// Distant things for the backdrops, as SVG path data.
import math { pi, tau }
import ../rules/geometry { cloth_height, cloth_width }
import ./lace { Spot, curve, dot, leaf, rosette, toward, xy }
import ./masonry { arch, dome }

// A range of hills across the whole cloth, with a line of stitches below its crest.
pub fn hills(level: F64, height: F64, span: F64, phase: F64) -> Text {
  var outline = "M0 {cloth_height}", stitches = ""
  for step in 0..=cloth_width by 15 {
    x = F64(step)
    wave = x / span * pi + phase
    y = level - height * (0.7 * wave.sin().abs() + 0.3 * (wave * 0.43 + 1.0).sin())
    outline.add("L{xy((x, y))}")
    stitches.add(dot((x, y + 16.0), 2.2))
  }

  outline + "V{cloth_height}Z" + stitches
}

pub fn mountain(summit: Spot, half_width: F64) -> Text {
  (x, y) = summit
  left = (x - half_width, F64(cloth_height))
  right = (x + half_width, F64(cloth_height))
  shoulder = y + (F64(cloth_height) - y) * 0.6
  "M{xy(left)}Q{xy((x - half_width * 0.3, shoulder))} {xy(summit)}"
    + "Q{xy((x + half_width * 0.3, shoulder))} {xy(right)}Z"
    + curve((x - 20.0, y + 90.0), (x, y + 110.0), (x + 20.0, y + 90.0)).leaves(4, 34.0, 1.95, 1.2)
    + curve((x - 48.0, y + 150.0), (x, y + 185.0), (x + 48.0, y + 150.0)).dots(9, 2.6)
}

pub fn minaret(x: F64, top: F64, half_width: F64) -> Text {
  var path = "M{x - half_width} {cloth_height}V{top}H{x + half_width}V{cloth_height}Z"
  path.add(dome((x, top), half_width))
  for storey in 1..=4 {
    for side in [-0.45, 0.45] {
      path.add(arch((x + half_width * side, top + F64(storey) * 62.0), half_width * 0.2, 40.0))
    }
  }

  path
}

pub fn cloud(at: Spot) -> Text {
  (x, y) = at
  "M{xy(at)}m-120 0q34-2 48-12a24 24 0 0 1 38-22a36 36 0 0 1 68-4a24 24 0 0 1 38 22q20 14 60 12"
    + "q-40 14-130 10t-122-6Z"
    + rosette((x, y - 26.0), 17.0)
    + rosette((x - 46.0, y - 15.0), 11.0)
    + rosette((x + 46.0, y - 18.0), 11.0)
}

pub fn moon(at: Spot) -> Text {
  (x, y) = at
  "M{xy(at)}m10-50a51 51 0 1 0 36 74a42 42 0 0 1-36-74Z"
    + curve((x - 22.0, y - 28.0), (x - 48.0, y + 38.0), (x + 16.0, y + 39.0)).dots(7, 3.0)
}

pub fn star(center: Spot, radius: F64) -> Text {
  corners = List.filled_by(16, i => {
    reach = if i % 2 == 1 { 0.4 } else if i % 4 == 0 { 1.0 } else { 0.72 }
    xy(toward(center, tau * F64(i) / 16.0, radius * reach))
  })

  "M" + corners.join("L") + "Z"
}

// Stars that are scattered evenly, but without a pattern, over the top of the cloth.
pub fn stars(count: Int) -> Text {
  List
    .filled_by(max(count, 0), i => {
      x = (F64(i) + 0.5) * F64(cloth_width) / F64(count)
      star((x, 28.0 + (F64(i) * 0.618).floor_mod(1.0) * 190.0), 6.0 + F64(i * 7 % 4) * 2.0)
    })
    .join("")
}

pub fn reeds(root: Spot) -> Text {
  [-0.55, -0.25, 0.05, 0.3, 0.6]
    .map(lean => leaf(root, lean - pi / 2.0, 96.0 - lean.abs() * 70.0, plumpness: 0.09))
    .join("")
}

pub fn sun(center: Spot) -> Text {
  var path = dot(center, 44.0) + rosette(center, 36.0, petals: 12)
  for ray in 0..20 {
    angle = tau * F64(ray) / 20.0
    path.add(leaf(toward(center, angle, 49.0), angle, F64(36 - ray % 2 * 14), plumpness: 0.22))
  }

  path
}

// Water from one bank to the other, with a hole under the crest of each wave.
pub fn river(from: Int, to: Int, level: F64) -> Text {
  var outline = "M{from} {cloth_height}V{level}", foam = ""
  for x in from..to by 39 {
    outline.add("q14 0 26-16q0 16 13 16")
    foam.add(dot((F64(x) + 23.0, level + 4.0), 3.0))
  }

  outline + "V{cloth_height}Z" + foam
}

// A town's wall, with battlements and a row of loopholes.
pub fn rampart(from: Int, to: Int, top: F64) -> Text {
  var outline = "M{from} {cloth_height}V{top}", holes = ""
  for x in from..to by 50 {
    outline.add("h10v-14l15-16l15 16v14h10")
    holes.add(arch((F64(x) + 25.0, top + 52.0), 6.0, 32.0) + dot((F64(x) + 25.0, top - 9.0), 4.0))
  }

  outline + "V{cloth_height}Z" + holes
}
