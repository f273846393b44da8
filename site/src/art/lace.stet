// The punches and chisels that everything is cut with. Each returns SVG path data. Added to an
// outline that's filled by the even-odd rule, a shape becomes a hole in it.
import math { tau }

pub type Spot = (F64, F64)

// A quadratic curve, along which to punch a row of holes.
pub data Curve { from: Spot, bend: Spot, to: Spot }

pub fn curve(from: Spot, bend: Spot, to: Spot) -> Curve { Curve { from, bend, to } }

pub fn Curve.at(self, t: F64) -> Spot {
  between(between(@from, @bend, t), between(@bend, @to, t), t)
}

fn between(a: Spot, b: Spot, t: F64) -> Spot { (a.0 + (b.0 - a.0) * t, a.1 + (b.1 - a.1) * t) }

// Angles are in radians, clockwise from the right.
pub fn toward(spot: Spot, angle: F64, distance: F64) -> Spot {
  (spot.0 + angle.cos() * distance, spot.1 + angle.sin() * distance)
}

pub fn xy(spot: Spot) -> Text { "{spot.0.round_to(1)} {spot.1.round_to(1)}" }

pub fn dot(center: Spot, radius: F64) -> Text {
  arc = "a{radius} {radius} 0 1 0"
  "M{xy((center.0 - radius, center.1))}{arc} {radius * 2.0} 0{arc} {-radius * 2.0} 0Z"
}

pub fn leaf(base: Spot, angle: F64, length: F64, plumpness: F64 = 0.36) -> Text {
  middle = toward(base, angle, length * 0.5)
  one_side = toward(middle, angle + tau / 4.0, length * plumpness)
  other_side = toward(middle, angle - tau / 4.0, length * plumpness)
  "M{xy(base)}Q{xy(one_side)} {xy(toward(base, angle, length))}Q{xy(other_side)} {xy(base)}Z"
}

pub fn rosette(center: Spot, radius: F64, petals: Int = 6) -> Text {
  var path = dot(center, (radius * 0.14).round_to(1))
  for i in 0..petals {
    angle = tau * (F64(i) / F64(petals) - 0.25)
    path.add(leaf(toward(center, angle, radius * 0.28), angle, radius * 0.72))
  }

  path
}

// Evenly spaced fractions from 0 to 1.
pub fn fractions(count: Int) -> List<F64> {
  List.filled_by(max(count, 0), i => if count == 1 { 0.5 } else { F64(i) / F64(count - 1) })
}

pub fn Curve.dots(self, count: Int, radius: F64) -> Text {
  fractions(count).map(t => dot(@at(t), radius)).join("")
}

pub fn Curve.rosettes(self, count: Int, radius: F64) -> Text {
  fractions(count).map(t => rosette(@at(t), radius)).join("")
}

// A row of leaves that fan out from one angle to another.
pub fn Curve.leaves(self, count: Int, length: F64, first: F64, last: F64) -> Text {
  fractions(count)
    .map(t => leaf(@at(t), first + (last - first) * t, length, plumpness: 0.25))
    .join("")
}
