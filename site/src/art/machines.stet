// Cut-outs of the pieces that move, each where its track begins, and of the dyed rigging that goes
// along with them.
import math { pi }
import ../rules/geometry { Rect }
import ./lace { curve, leaf, rosette, xy }
import ./masonry { Edges, arch, edges_of }

pub fn ferry(rect: Rect) -> Text {
  edges = edges_of(rect)
  Edges { left, top, right, bottom } = edges
  "M{left} {top}H{right}v12Q{right - 16.0} {bottom} {right - 70.0} {bottom}"
    + "H{left + 70.0}Q{left + 16.0} {bottom} {left} {top + 12.0}Z"
    + curve((left + 14.0, top + 9.0), (edges.middle(), top + 9.0), (right - 14.0, top + 9.0))
      .dots(22, 2.0)
    + curve((left + 62.0, top + 30.0), (edges.middle(), top + 34.0), (right - 62.0, top + 30.0))
      .rosettes(6, 13.0)
    + leaf((left + 20.0, top + 20.0), 0.4, 24.0)
    + leaf((right - 20.0, top + 20.0), pi - 0.4, 24.0)
}

// A mast, a sail and a pennant, with a swan's neck at each end of the deck.
pub fn sail(rect: Rect) -> Text {
  edges = edges_of(rect)
  (x, y) = (edges.middle(), edges.top)
  var path = "M{xy((x - 3.0, y))}v-262l44 12l-38 12V{y}Z"
    + "M{xy((x + 8.0, y - 228.0))}q96 62 100 168q-52-16-100 0Z"
    + "M{xy((x - 8.0, y - 200.0))}q-56 60-78 140q40-12 78 0Z"
    + rosette((x + 48.0, y - 118.0), 29.0, petals: 10)
    + curve((x + 18.0, y - 74.0), (x + 56.0, y - 86.0), (x + 96.0, y - 74.0)).dots(8, 2.4)
    + curve((x - 22.0, y - 150.0), (x - 26.0, y - 110.0), (x - 44.0, y - 84.0)).rosettes(3, 11.0)
  for (end, out) in [(edges.left, -1.0), (edges.right, 1.0)] {
    path.add(
      "M{xy((end, y))}c{out * 12.0}-26 {out * -14.0}-44 {out * -8.0}-60l{out * 22.0} 2"
        + "c{out * -8.0}-22 {out * -38.0}-20 {out * -34.0} 4c0 20 {out * 12.0} 40 {out * -22.0} 54Z"
    )
  }

  path
}

// A grating whose bars end in spikes.
pub fn portcullis(rect: Rect) -> Text {
  edges = edges_of(rect)
  Edges { left, top, right, bottom } = edges
  bays = edges.columns(20.0)
  half = (right - left) / F64(bays.size) / 2.0
  var path = "M{right} {bottom - 18.0}V{top}H{left}V{bottom - 18.0}"
  for x in bays {
    path.add("L{xy((x, bottom))}L{xy((x + half, bottom - 18.0))}")
  }

  path.add("Z")
  for y in (rect.top + 28)..(rect.bottom - 20) by 28 {
    for x in bays { path.add(arch((x, F64(y)), half - 4.0, 21.0)) }
  }

  path
}

pub fn lift(rect: Rect) -> Text {
  edges = edges_of(rect)
  Edges { left, top, right, bottom } = edges
  bays = edges.columns(22.0)
  half = (right - left) / F64(bays.size) / 2.0
  var path = "M{right} {bottom - 12.0}V{top}H{left}V{bottom - 12.0}"
  for x in bays {
    path.add("Q{xy((x, bottom + 12.0))} {xy((x + half, bottom - 12.0))}")
  }

  path + "Z" + bays.map(x => rosette((x, top + 17.0), 10.0)).join("")
}

// Two slender posts, and the arch that the lift hangs by.
pub fn cage(rect: Rect) -> Text {
  edges = edges_of(rect)
  Edges { left, top, right, .. } = edges
  (middle, spring) = (edges.middle(), top - 118.0)
  "M{left + 4.0} {top}V{spring}Q{left + 4.0} {top - 170.0} {middle} {top - 188.0}"
    + "Q{right - 4.0} {top - 170.0} {right - 4.0} {spring}V{top}H{right - 11.0}V{spring}"
    + "Q{right - 16.0} {top - 140.0} {middle} {top - 152.0}Q{left + 16.0} {top - 140.0} {left + 11.0} {spring}V{top}Z"
    + curve((left + 36.0, top - 147.0), (middle, top - 188.0), (right - 36.0, top - 147.0))
      .rosettes(7, 7.5)
}
