// Cut-outs of earth, rock and buildings. Each is cut to fit the rectangle that the rules use, and
// strays outside it only where the prince can't get, or with trimmings too small to mislead.
import math { pi }
import ../rules/geometry { Rect, cloth_height }
import ./lace { Spot, curve, dot, leaf, rosette, xy }

pub data Edges { left: F64, top: F64, right: F64, bottom: F64 }

pub fn edges_of(rect: Rect) -> Edges {
  Edges {
    left: F64(rect.left),
    top: F64(rect.top),
    right: F64(rect.right),
    bottom: F64(rect.bottom),
  }
}

fn Edges.width(self) -> F64 { @right - @left }
pub fn Edges.middle(self) -> F64 { (@left + @right) / 2.0 }
fn Edges.outline(self) -> Text { "M{@left} {@top}H{@right}V{@bottom}H{@left}Z" }

// The middles of as many even columns as fit, each about `spacing` wide.
pub fn Edges.columns(self, spacing: F64) -> List<F64> {
  count = (@width() / spacing).round().to_int_clamped(1, 1000)
  List.filled_by(count, i => @left + @width() * (F64(i) + 0.5) / F64(count))
}

fn Edges.beading(self, y: F64) -> Text { @columns(12.0).map(x => dot((x, y), 2.0)).join("") }

pub fn ground(rect: Rect) -> Text {
  edges = edges_of(rect)
  var path = edges.outline() + edges.beading(edges.top + 14.0)
  for y in (rect.top + 44)..cloth_height by 52 {
    for i, x in edges.columns(30.0) {
      is_flower = (i + (y - rect.top) / 52) % 2 == 0
      path.add(if is_flower { rosette((x, F64(y)), 15.0) } else { diamond((x, F64(y)), 6.0) })
    }
  }

  path
}

fn diamond(center: Spot, size: F64) -> Text {
  "M{xy((center.0, center.1 - size))}l{size / 2.0} {size}l{-size / 2.0} {size}l{-size / 2.0} {-size}Z"
}

// A pointed arch that stands on `base`.
pub fn arch(base: Spot, half_width: F64, height: F64) -> Text {
  (x, y) = base
  spring = y - height + half_width * 1.5
  "M{xy((x - half_width, y))}V{spring}Q{xy((x - half_width, spring - half_width))} {xy((x, y - height))}"
    + "Q{xy((x + half_width, spring - half_width))} {xy((x + half_width, spring))}V{y}Z"
}

pub fn dome(base: Spot, radius: F64) -> Text {
  (x, y) = base
  tip = (x, y - radius * 2.1)
  "M{xy((x - radius * 0.8, y))}C{xy((x - radius * 1.6, y - radius))} {xy((x - radius * 0.1, y - radius * 1.3))} {xy(tip)}"
    + "C{xy((x + radius * 0.1, y - radius * 1.3))} {xy((x + radius * 1.6, y - radius))} {xy((x + radius * 0.8, y))}Z"
    + rosette((x, y - radius * 0.62), radius * 0.45, petals: 8)
    + leaf((x, tip.1), -pi / 2.0, radius * 0.4)
}

pub fn tower(rect: Rect) -> Text {
  edges = edges_of(rect)
  var path = edges.outline() + dome((edges.middle(), edges.top), edges.width() * 0.36)
  path.add(edges.beading(edges.top + 11.0) + edges.beading(edges.bottom - 11.0))
  storeys = max((rect.height() - 40) / 50, 1)
  storey = F64(rect.height() - 40) / F64(storeys)
  for floor in 1..=storeys {
    sill = edges.top + 15.0 + storey * F64(floor)
    for x in edges.columns(32.0) { path.add(arch((x, sill), 7.0, min(storey - 14.0, 44.0))) }
  }

  for x in [edges.left + 6.0, edges.right - 6.0] { path.add(arch((x, edges.top), 6.0, 20.0)) }
  path
}

// The far wall of the passage under a tower or a crag, which he walks in front of.
pub fn doorway(rect: Rect) -> Text {
  edges = Edges { ..edges_of(rect), top: F64(rect.bottom - 12), bottom: F64(cloth_height) }
  edges.outline()
    + arch((edges.middle(), edges.bottom), edges.width() * 0.36, edges.bottom - edges.top - 18.0)
}

// A rock that hangs from the top of the cloth. It spreads out at the top, but only thinly on the
// right, where a giant can step off the tiger's stair and brush against it.
pub fn crag(rect: Rect) -> Text {
  edges = edges_of(rect)
  Edges { left, right, bottom, .. } = edges
  var path = "M{left - 110.0} 0l38 34l30 8l14 36l24 18"
  for i, y in ledges(bottom) { path.add("L{left + F64(i % 2 * 12) - 5.0} {y}") }
  for i, x in edges.columns(18.0) { path.add("L{xy((x, bottom - F64(i % 2 * 14)))}") }
  for i, y in ledges(bottom).reversed() { path.add("L{right - F64(i % 2 * 12) + 5.0} {y}") }
  path.add("L{right - 6.0} 96l11-34l-4-30l14-14l30-5l40-13Z")
  for y in 40..rect.bottom - 40 by 46 {
    level = F64(y)
    stratum =
      curve((left + 22.0, level), (edges.middle(), level + 22.0), (right - 22.0, level - 4.0))
    path.add(if y / 46 % 2 == 0 { stratum.dots(7, 2.2) } else { stratum.leaves(4, 17.0, 1.9, 1.2) })
  }

  path
}

fn ledges(bottom: F64) -> List<F64> {
  List.filled_by(7, i => (128.0 + (bottom - 140.0) * F64(i) / 6.0).round())
}

pub fn gate(rect: Rect) -> Text {
  edges = edges_of(rect)
  var path = edges.outline()
  for y in (rect.top + 18)..rect.bottom by 27 {
    for x in edges.columns(22.0) { path.add(diamond((x, F64(y)), 12.0)) }
  }

  path
}

pub fn bridge(rect: Rect) -> Text {
  edges = edges_of(rect)
  var path = edges.outline() + edges.beading(edges.top + 9.0)
  for x in edges.columns(17.0) { path.add(leaf((x, edges.bottom), pi / 2.0, 18.0)) }
  path
}

pub fn drum(rect: Rect) -> Text {
  edges = edges_of(rect)
  Edges { left, top, right, bottom } = edges
  waist = (top + bottom) / 2.0
  "M{left} {top}H{right}v7h-4Q{right + 6.0} {waist} {right - 4.0} {bottom - 7.0}h4v7"
    + "H{left}v-7h4Q{left - 6.0} {waist} {left + 4.0} {top + 7.0}h-4Z"
    + edges.columns(16.0).map(x => diamond((x, waist), (bottom - top) * 0.22)).join("")
}

// The palace's top storey, with eaves that sweep out to the left.
pub fn roof(rect: Rect) -> Text {
  edges = edges_of(rect)
  Edges { left, top, right, bottom } = edges
  storey = Edges { ..edges, left: left + 90.0 }
  var path =
    "M{left} {bottom - 34.0}q8 14 26 12Q{left + 76.0} {bottom - 30.0} {storey.left} {bottom - 66.0}"
      + "V{top + 30.0}q-22 0-36-16q30 6 48-14H{right}V{bottom}H{left + 24.0}q-24-6-24-34Z"
  path.add(Edges { ..edges, left: left + 26.0 }.beading(bottom - 11.0) + storey.beading(top + 16.0))
  for x in storey.columns(39.0) {
    path.add(arch((x, bottom - 58.0), 10.0, 52.0) + rosette((x, bottom - 37.0), 14.0))
  }

  path
}
