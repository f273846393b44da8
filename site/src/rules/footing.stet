// Where a fall puts him back, and at what size. That's where he came on, until one of three things
// changes it: he stands on firm ground, he lifts a thing, or the scenery takes the spot.
import ./geometry { Point }
import ./optics { Place }
import ./scene { Scene }

// How far past each side of his box there has to be ground, and how far from it any piece's track.
const margin = 40

pub type Footing { pub readonly place: Place }

pub fn Footing.new(entrance: Place) -> Footing { Footing { place: entrance } }

// He's standing at `here`, which becomes his footing if it's firm. Only three points are tried,
// under his middle and out on each side. A narrow chasm can lie between two of them, so he may be
// put back astride one, with his middle at its very edge.
pub fn Footing.note_standing(edit self, here: Place, scene: Scene, done: Int) {
  span = here.shadow().half_width + margin
  is_firm =
    [-span, 0, span].all(right => scene.is_solid_at(here.shifted(right: right).shadow().feet, done))

  if is_firm and not is_near_track(here, scene) { @place = here }
}

// He's at `here`, and is lifting a thing. He keeps it through a fall, so a footing where he was too
// blurred to carry gives way to the first of these that will do, at the size that he has now:
// 1. Where the thing lay, if he has room there and no piece moves near it.
// 2. The old footing's spot, if the scene has moving pieces and he has room there.
// 3. Where he's standing.
pub fn Footing.note_lifting(edit self, here: Place, thing_at: Point, scene: Scene, done: Int) {
  claim @place.depth == here.depth or (@place == old @place and @place.shadow().focus() == :sharp)

  if @place.shadow().focus() == :sharp { return }
  at_thing = Place.behind(thing_at, here.depth)
  shrunk = @place.at_depth(here.depth)
  @place = if scene.has_room(at_thing.shadow(), done) and not is_near_track(at_thing, scene) {
    at_thing
  } else if scene.has_moving_pieces() and scene.has_room(shrunk.shadow(), done) {
    // He may be standing on a piece that won't be there after a fall. A scene where nothing moves
    // has no such danger, and the takes that were saved of it depend on its skipping this choice.
    shrunk
  } else {
    here
  }
}

// A piece has moved or come on. If that leaves no room at his footing, `here` takes its place.
pub fn Footing.note_scenery(edit self, here: Place, scene: Scene, done: Int) {
  if not scene.has_room(@place.shadow(), done) { @place = here }
}

fn is_near_track(place: Place, scene: Scene) -> Bool {
  scene.has_track_in(place.shadow().body().widened(margin))
}
