// What stands on the cloth in one scene, what the prince has to do there, and where a shadow has
// room. Much of this depends on `done`, which is how many of the scene's errands he has finished.
import ./geometry { Point, Rect, cloth_width }
import ./optics { Depth, Place, Shadow, misty_limit }
import ./track { Track }

// Everything but thorns is solid. The other kinds differ only in how they're drawn.
pub type Kind =
  | ground
  | tower
  | crag
  | thorns
  | gate
  | bridge
  | step
  | elephant
  | tiger
  | heron
  | ferry
  | peacock
  | portcullis
  | lift
  | roof
  | nurse

// Finishing an errand can take a piece away or bring one on. Errands are counted from 1.
pub type Stay = throughout | until(errand: Int) | after(errand: Int)

// A piece that has a track moves along it, and its `rect` is where it has got to.
pub data Piece { kind: Kind, rect: Rect, stay: Stay = :throughout, track: Track? = none }

pub table Thing | label: Str {
  pomegranate   | "the pomegranate"
  key           | "the key"
  drum          | "the drum"
  jar           | "the water jar"
  sickle        | "the sickle"
  oil           | "the oil"
  star          | "the star"
  glass         | "the mirror"
  cat           | "the cat"
}

// A prop's point is the middle of its base.
pub data Prop { thing: Thing, home: Point }

// An errand is done when the shadow touches its zone, carrying the thing that it needs, if any.
pub data Errand { zone: Rect, needs: Thing? = none }

// The errands are done in order, and the scene ends with the last.
pub data Scene {
  entrance: Place,
  pieces: List<Piece>,
  props: List<Prop> = [],
  errands: List<Errand> = [],
}

// The same scene, with him coming on this far from the lamp.
pub fn Scene.entered_at(self, depth: Depth) -> Scene {
  claim result.entrance.depth == depth and result.entrance.shadow().feet == @entrance.shadow().feet
  claim identical(result, Scene { ..self, entrance: result.entrance })

  Scene { ..self, entrance: @entrance.at_depth(depth) }
}

pub fn Piece.is_on_stage(self, done: Int) -> Bool {
  match @stay {
    :throughout => true
    :until(errand) => done < errand
    :after(errand) => done >= errand
  }
}

fn Piece.stops(self, shadow: Shadow, done: Int) -> Bool {
  @is_on_stage(done)
    and @rect.overlaps(shadow.body())
    and (@kind != :thorns or shadow.focus() != :misty)
}

fn Piece.is_solid(self, done: Int) -> Bool { @is_on_stage(done) and @kind != :thorns }

pub fn Scene.obstacle(self, shadow: Shadow, done: Int) -> Piece? {
  @pieces.first_where(piece => piece.stops(shadow, done))
}

pub fn Scene.has_room(self, shadow: Shadow, done: Int) -> Bool {
  // Thorns never stop a misty shadow, and nothing stops any shadow without touching it.
  spec is_clear = every piece in @pieces {
    if piece.is_on_stage(done) and piece.rect.overlaps(shadow.body()) {
      piece.kind == :thorns and shadow.blur >= misty_limit
    }
  }

  claim result == (is_clear and 0 <= shadow.feet.x <= cloth_width)

  0 <= shadow.feet.x <= cloth_width and not @pieces.any(piece => piece.stops(shadow, done))
}

// Whether this piece, and no other, is what keeps the shadow from sinking.
pub fn Scene.is_only_support(self, index: Int, place: Place, done: Int) -> Bool {
  sunk = place.shifted(down: 1).shadow()
  for i, piece in @pieces {
    invariant every j in 0..i { @pieces[j].stops(sunk, done) == (j == index) }

    if piece.stops(sunk, done) != (i == index) { return false }
  }

  true
}

pub fn Scene.has_moving_pieces(self) -> Bool { @pieces.any(piece => piece.track is not none) }

pub fn Scene.has_track_in(self, area: Rect) -> Bool {
  @pieces.any(piece => piece.track is some(track) and track.span().overlaps(area))
}

// A moving piece covers a point only until it moves on.
pub fn Scene.is_buried(self, point: Point, done: Int) -> Bool {
  @pieces.any(piece => piece.track is none and piece.is_solid(done) and piece.rect.has(point))
}

pub fn Scene.is_solid_at(self, point: Point, done: Int) -> Bool {
  @pieces.any(piece => piece.is_solid(done) and piece.rect.has(point))
}

// Where a thing that's let go at `point` comes to rest, or none if that's over a chasm. If the
// point is inside a piece, the thing rests on top of it.
pub fn Scene.resting_point(self, point: Point, done: Int) -> Point? {
  beneath = @pieces.filter(
    piece => piece.is_solid(done)
      and piece.rect.left <= point.x < piece.rect.right
      and point.y <= piece.rect.bottom
  )

  Point { x: point.x, y: try beneath.map(piece => piece.rect.top).min() }
}
