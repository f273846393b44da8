// Where each of a scene's props is. There's room for just one in `carried`.
import ./geometry { Point, Rect }
import ./optics { Shadow }
import ./scene { Prop, Scene }

// He can lift a thing that's this far outside his shadow.
const reach = 24

pub data Lying { prop: Prop, at: Point }

pub type Props {
  pub readonly lying: List<Lying>,
  pub readonly carried: Prop? = none,
  pub readonly given: List<Prop> = [],
}

pub fn Props.new(props: [Prop]) -> Props {
  Props { lying: props.map(prop => Lying { prop, at: prop.home }) }
}

// How many there are of this prop, wherever they may be. Nothing here changes that.
pub spec fn Props.number_of(self, prop: Prop) -> Int {
  @lying.count(it => it.prop == prop)
    + (if @carried == prop { 1 } else { 0 })
    + @given.count(it => it == prop)
}

pub fn Props.in_reach(self, shadow: Shadow) -> Lying? {
  claim if result is some(near) { @lying.has(near) }

  within = shadow.body().widened(reach)
  @lying.filter(it => within.has(it.at)).min_by(it => (it.at.x - shadow.feet.x).abs())
}

// A thing that has nowhere to land has gone down a chasm, and is put back where it began.
pub fn Props.put_down(edit self, landing: Point?) {
  claim @carried is none
  claim every prop: Prop { @number_of(prop) == old @number_of(prop) }

  prop = @carried.take() else return
  @lying.push(Lying { prop, at: landing else prop.home })
}

// Whatever he was carrying is put down at `landing`.
pub fn Props.lift(edit self, near: Lying, landing: Point?) {
  require @lying.has(near)
  claim @carried == near.prop
  claim every prop: Prop { @number_of(prop) == old @number_of(prop) }

  position = @lying.find(near) else panic("the prop isn't lying on the stage")
  _ = @lying.remove(position)
  @put_down(landing)
  @carried = near.prop
}

pub fn Props.give(edit self) {
  claim @carried is none
  claim every prop: Prop { @number_of(prop) == old @number_of(prop) }

  if @carried.take() is some(prop) { @given.push(prop) }
}

// Whatever lies on top of `deck` moves with it.
pub fn Props.ride(edit self, deck: Rect, right: Int, down: Int) {
  claim @carried == old @carried and @given == old @given
  claim every prop: Prop { @number_of(prop) == old @number_of(prop) }

  @lying = @lying.map(it => Lying { prop: it.prop, at: ridden(it.at, deck, right, down) })
}

fn ridden(at: Point, deck: Rect, right: Int, down: Int) -> Point {
  is_aboard = at.y == deck.top and deck.left <= at.x < deck.right
  if is_aboard { Point { x: at.x + right, y: at.y + down } } else { at }
}

// A piece that has just come on may cover a thing, which would then be out of reach for good.
pub fn Props.uncover(edit self, scene: Scene, done: Int) {
  claim @carried == old @carried
  claim every prop: Prop { @number_of(prop) == old @number_of(prop) }

  @lying = @lying.map(it => Lying { prop: it.prop, at: uncovered(it.at, scene, done) })
}

fn uncovered(at: Point, scene: Scene, done: Int) -> Point {
  is_covered = scene.is_buried(Point { x: at.x, y: at.y - 1 }, done)
  if is_covered { scene.resting_point(at, done) else at } else { at }
}
