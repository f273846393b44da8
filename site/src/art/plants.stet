// Trees and thorns, which are grown from a seed so that they come out the same each time.
import math { pi }
import random
import ../rules/geometry { Rect }
import ./lace { Spot, leaf, toward, xy }

// A number between `-size` and `size`.
fn wobble(edit chance: random.Rng, size: F64) -> F64 { (chance.float() * 2.0 - 1.0) * size }

// Wood is kept apart from leaves, since their outlines overlap.
pub data Tree { wood: Text = "", leaves: Text = "" }

pub fn tree(root: Spot, height: F64, seed: Int) -> Tree {
  var chance = random.new(seed), grown = Tree {}
  grown.branch(edit chance, root, -pi / 2.0, height * 0.3, forks: 5)
  grown
}

fn Tree.branch(
  edit self,
  edit chance: random.Rng,
  base: Spot,
  angle: F64,
  length: F64,
  forks: Int = 0,
) {
  tip = toward(base, angle, length)
  @wood.add(bough(base, tip, angle, 0.7 * 1.7.powi(forks), wobble(edit chance, length * 0.16)))
  if forks <= 2 {
    for along in [0.35, 0.7] {
      for side in [-0.9, 0.9] {
        @leaves.add(leaf(toward(base, angle, length * along), angle + side, 19.0))
      }
    }
  }

  if forks <= 0 {
    @leaves.add(leaf(tip, angle, 24.0))
    return
  }

  for side in [-0.46, 0.46] {
    turn = side + wobble(edit chance, 0.2)
    shrink = 0.74 + wobble(edit chance, 0.08)
    @branch(edit chance, tip, angle + turn, length * shrink, forks: forks - 1)
  }
}

fn bough(base: Spot, tip: Spot, angle: F64, girth: F64, bend: F64) -> Text {
  across = angle + pi / 2.0
  middle = toward(((base.0 + tip.0) / 2.0, (base.1 + tip.1) / 2.0), across, bend)
  "M{xy(toward(base, across, girth))}"
    + "Q{xy(toward(middle, across, girth * 0.7))} {xy(toward(tip, across, girth * 0.6))}"
    + "L{xy(toward(tip, across, -girth * 0.6))}"
    + "Q{xy(toward(middle, across, -girth * 0.7))} {xy(toward(base, across, -girth))}Z"
}

// The stems are lines to stroke, and the spines are shapes to fill.
pub data Briar { stems: Text = "", spines: Text = "" }

// The stems end at heights that differ by up to twice `raggedness`.
pub fn briar(rect: Rect, raggedness: F64 = 70.0, headroom: F64 = 75.0) -> Briar {
  var chance = random.new(rect.left), grown = Briar {}
  for x in (rect.left + 28)..=(rect.right - 28) by 13 {
    top = F64(rect.top) + headroom + wobble(edit chance, raggedness)
    twist = 0.026 + wobble(edit chance, 0.01)
    grown.climb(F64(x), F64(rect.bottom), top, F64(x) * 0.185, twist)
  }

  grown
}

// One stem weaves up from the ground and ends in a curl.
fn Briar.climb(edit self, x: F64, bottom: F64, top: F64, phase: F64, twist: F64) {
  var spot = (x + 24.0 * phase.sin(), bottom), angle = 0.0, joints = 0
  @stems.add("M{xy(spot)}")
  while spot.1 > top {
    y = spot.1 - 12.0
    next = (x + 24.0 * (phase + (bottom - y) * twist).sin(), y)
    angle = (next.1 - spot.1).atan2(next.0 - spot.0)
    spot = next
    joints += 1
    @extend(spot, angle, joints)
  }

  for turn in 0..12 {
    angle += 0.5 * phase.cos().sign()
    spot = toward(spot, angle, 11.0 - F64(turn) * 0.7)
    @extend(spot, angle, turn * 2)
  }
}

// Every other joint has a spine, on alternate sides.
fn Briar.extend(edit self, spot: Spot, angle: F64, joint: Int) {
  @stems.add("L{xy(spot)}")
  if joint % 2 == 1 { return }
  point = toward(spot, angle + (if joint % 4 == 0 { 1.2 } else { -1.2 }), 15.0)
  @spines.add("M{xy(toward(spot, angle, -4.0))}L{xy(point)}L{xy(toward(spot, angle, 4.0))}Z")
}
