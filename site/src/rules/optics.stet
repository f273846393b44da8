// How the lamp throws the prince's shadow. Nothing stores a shadow: each one is worked out here,
// from the puppet's place.
import ./geometry { Point, Rect }
import ./promises { stance_of }

// The flame is centered behind the cloth and below its hem. These are the cloth's coordinates.
pub const flame = Point { x: 750, y: 850 }

// A depth is a distance from the flame, in thousandths of the way to the cloth.
pub const cloth_depth = 1000
pub const nearest = 250
pub const farthest = 800
pub type Depth = Int where nearest <= it <= farthest

pub const puppet_height = 100
const puppet_half_width = 25

// A flame isn't a point, so its shadows have soft edges. Blur is in the same units as this.
const flame_width = 40
pub const sharp_limit = 60
pub const misty_limit = 88
pub const least_blur = flame_width * (cloth_depth - farthest) / farthest
pub const most_blur = flame_width * (cloth_depth - nearest) / nearest

// Where the puppet's feet are held. `across` and `up` are measured from the flame, in thousandths
// of the cloth's unit, so that the hand can put the shadow on any point of the cloth.
pub data Place { across: Int, up: Int, depth: Depth }

// A sharp shadow can carry things, a misty one slips through thorns, and a soft one does neither.
pub type Focus = sharp | soft | misty

pub type Shadow {
  pub readonly feet: Point,
  pub readonly height: Int,
  pub readonly half_width: Int,
  pub readonly blur: Int,
}

pub fn Place.shadow(self) -> Shadow {
  // The flame, the puppet and the shadow make similar triangles, to within one unit.
  claim is_magnified(result.height, puppet_height * cloth_depth, @depth)
  claim is_magnified(result.half_width, puppet_half_width * cloth_depth, @depth)
  claim is_magnified(result.feet.x - flame.x, @across, @depth)
  claim is_magnified(flame.y - result.feet.y, @up, @depth)
  claim is_magnified(result.blur, flame_width * (cloth_depth - @depth), @depth)

  Shadow {
    feet: Point { x: flame.x + @across.floor_div(@depth), y: flame.y - @up.floor_div(@depth) },
    height: puppet_height * cloth_depth / @depth,
    half_width: puppet_half_width * cloth_depth / @depth,
    blur: flame_width * (cloth_depth - @depth) / @depth,
  }
}

spec fn is_magnified(on_cloth: Int, thousandths: Int, depth: Int) -> Bool {
  on_cloth * depth <= thousandths < (on_cloth + 1) * depth
}

// The place at this depth that's on the ray from the flame to `feet`.
pub fn Place.behind(feet: Point, depth: Depth) -> Place {
  claim result.shadow().feet == feet and result.depth == depth

  Place { across: (feet.x - flame.x) * depth, up: (flame.y - feet.y) * depth, depth }
}

// Slides the puppet along its ray, so that the shadow changes size where it stands.
pub fn Place.at_depth(self, depth: Depth) -> Place {
  claim result.shadow().feet == @shadow().feet and result.depth == depth

  // Rounding to a whole unit at every tick would make him drift to the left as he walks.
  fraction = min(@across.floor_mod(@depth), depth - 1)
  on_ray = Place.behind(@shadow().feet, depth)
  Place { ..on_ray, across: on_ray.across + fraction }
}

// Moves the puppet just enough to move its shadow by this much.
pub fn Place.shifted(self, right: Int = 0, down: Int = 0) -> Place {
  claim stance_of(result) == stance_of(self).moved(right, down)

  Place { across: @across + right * @depth, up: @up - down * @depth, depth: @depth }
}

// The part of the cloth that the shadow takes up. Its width is also the length of his stride.
pub fn Shadow.body(self) -> Rect {
  claim result.bottom - result.top == @height and result.right - result.left == 2 * @half_width
  claim result.bottom == @feet.y and result.left + result.right == 2 * @feet.x

  Rect {
    left: @feet.x - @half_width,
    top: @feet.y - @height,
    right: @feet.x + @half_width,
    bottom: @feet.y,
  }
}

pub fn Shadow.focus(self) -> Focus {
  if @blur <= sharp_limit { :sharp } else if @blur < misty_limit { :soft } else { :misty }
}

pub proof fn nearer_is_larger_and_softer(near: Place, far: Place) {
  require near.depth <= far.depth
  claim near.shadow().height >= far.shadow().height
  claim near.shadow().half_width >= far.shadow().half_width
  claim near.shadow().blur >= far.shadow().blur
}

// The same movement of the hand carries the shadow at least as far when he's nearer the lamp, apart
// from a unit of rounding.
pub proof fn nearer_is_faster(near: Place, far: Place, movement: Size) {
  require near.depth <= far.depth
  claim travel(near, movement) + 1 >= travel(far, movement)
}

spec fn travel(place: Place, movement: Size) -> Int {
  claim movement / place.depth <= result <= movement / place.depth + 1

  (place.across + movement).floor_div(place.depth) - place.across.floor_div(place.depth)
}

// This says what the two limits of blur come to, as distances from the flame.
pub proof fn focus_follows_depth(place: Place) {
  claim (place.shadow().focus() == :sharp) == (place.depth >= 397)
  claim (place.shadow().focus() == :misty) == (place.depth <= 312)
}
