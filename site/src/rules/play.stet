// One scene as it's being played. Every movement is only a proposal, which `move_to` accepts if the
// shadow has room there. In each tick the scenery moves first, and then he does.
import ./cue { Cue, Event, Pull, Side }
import ./footing { Footing }
import ./gait { Gait }
import ./geometry { Point, cloth_height }
import ./promises {
  brought, growth_is_gradual, handles, has_shifted, is_all_fixed, may_shift, only_carries,
  is_grounded, is_left_lying, leaves_things_be, must_warn, obeys, pace_is_even, runs_errand,
  stance_of,
}
import ./optics { Depth, Place, Shadow, farthest, focus_follows_depth, nearest }
import ./props { Lying, Props }
import ./scene { Errand, Piece, Prop, Scene }

// The hand always moves at this speed, so it's the lamp that makes a large shadow fast.
pub const hand_speed = 2200
const climb_speed = 7
const fastest_fall = 18
const lost_below = cloth_height + 200

// While he's carrying something, a pull rests at the limit of sharpness for this many ticks.
const ticks_of_warning = 30

pub type Play {
  pub readonly scene: Frozen<Scene>,
  pub readonly place: Place,
  pub readonly props: Props,
  pub readonly done: Size = 0,
  pub readonly gait: Gait = Gait {},
  footing: Footing,
  pub readonly ticks_warned: Int where 0 <= it <= ticks_of_warning = 0,
  fall_speed: Int where 0 <= it <= fastest_fall = 0,
}
  // The shadow is never in solid scenery, and it's among thorns only while it's misty.
  claim every piece in @scene.pieces {
    if piece.is_on_stage(@done) and piece.rect.overlaps(@place.shadow().body()) {
      piece.kind == :thorns and @place.shadow().focus() == :misty
    }
  }
  // He carries a thing only while the shadow is sharp.
  claim if @props.carried is not none { @place.shadow().focus() == :sharp }
  // No prop is ever lost or doubled: each is lying somewhere, in his hand, or handed over.
  claim every prop: Prop {
    @props.number_of(prop) == @scene.props.count(it => it == prop)
  }
  // He has room where he is, and there's always somewhere to put him back after a fall.
  claim stance_of(@place).fits(@scene, @done)
  claim stance_of(@footing.place).fits(@scene, @done)
  // He'd be sharp enough there to keep what he's carrying.
  claim if @props.carried is not none { @footing.place.shadow().focus() == :sharp }

pub fn Play.new(take scene: Scene) -> Play {
  require scene.has_room(scene.entrance.shadow(), 0)
  claim result.place == scene.entrance and result.gait.facing == :right
  claim result.props.carried is none and result.done == 0

  place = copy scene.entrance
  props = Props(scene.props)
  Play { scene: Frozen.of(scene), place, props, footing: Footing(place) }
}

pub fn Play.shadow(self) -> Shadow { @place.shadow() }

// The errand that he's on, which is none once the scene is over.
pub fn Play.errand(self) -> Errand? { @scene.errands.get(@done) }

pub fn Play.in_reach(self) -> Lying? {
  spec stance = stance_of(@place)
  claim (result is none) == every it in @props.lying { not stance.reaches(it.at) }
  claim if result is some(near) { @props.lying.has(near) and stance.reaches(near.at) }

  // Of several things, it's the nearest.
  claim if result is some(near) {
    every it in @props.lying {
      if stance.reaches(it.at) { (near.at.x - stance.x).abs() <= (it.at.x - stance.x).abs() }
    }
  }

  @props.in_reach(@shadow())
}

pub fn Play.step(edit self, cue: Cue) -> List<Event> {
  // promises.stet spells these out. The claims on the private steps below lead up to them.
  spec set = with_scenery_moved(old self)
  claim only_carries(old self, set)
  claim if is_all_fixed(old @scene) { identical(set, old self) }
  claim identical(@scene, set.scene)
  claim obeys(set, cue, self)
  claim is_grounded(set, cue, @place)
  claim handles(set, cue, self)
  claim runs_errand(set, self)
  claim leaves_things_be(set, cue, self)

  var events = @move_scenery()
  events.append(@act(cue))
  events
}

// How things stand in the middle of a tick, before he has done anything.
spec fn with_scenery_moved(play: Play) -> Play {
  var set = play
  _ = set.move_scenery()
  set
}

fn Play.move_scenery(edit self) -> List<Event> {
  claim only_carries(old self, self)
  claim if is_all_fixed(old @scene) { identical(self, old self) }

  var events = List<Event>()
  from = @shadow().feet
  for index in 0..copy @scene.pieces.size { @run_piece(index, edit events) }

  to = @shadow().feet
  if to != from {
    events.push(:rode(Point { x: to.x - from.x, y: to.y - from.y }))
  }

  events
}

// A piece goes a unit at a time, so that it comes right up to him before it waits. Its clock waits
// with it, and so it never has to jump to catch up.
fn Play.run_piece(edit self, index: Int, edit events: List<Event>) {
  claim only_carries(old self, self)
  claim if old @scene.pieces[index].track is none { identical(self, old self) }

  piece = copy @scene.pieces[index]
  track = piece.track else return
  if not piece.is_on_stage(@done) { return }
  clock = track.next_clock(@shadow().body())
  if track.drive is :bell(_, _) and clock > track.clock { events.push(:rang) }
  distance = track.distance_due(piece.rect, clock)
  (right, down) = (track.way.right * distance.sign(), track.way.down * distance.sign())
  for _ in 0..distance.abs() {
    if not @nudge(index, right, down) {
      events.push(
        if @rides(index) { :too_tall_to_ride(piece.kind) } else { :holding_up(piece.kind) }
      )
      return
    }
  }

  @set_clock(index, clock)
  if right != 0 and @rides(index) {
    ahead = @place.shifted(right: right).shadow()
    if @scene.obstacle(ahead, @done) is some(obstacle) { events.push(why_stopped(obstacle)) }
  }
}

fn Play.set_clock(edit self, index: Int, clock: Int) {
  claim only_carries(old self, self) and @place == old @place and identical(@props, old @props)
  claim every i, piece in old @scene.pieces { @scene.pieces[i].rect == piece.rect }

  var scene = copy @scene.value
  if edit scene.pieces[index].track is some(track) { track.clock = clock }
  @scene = Frozen.of(scene)
}

fn Play.rides(self, index: Int) -> Bool {
  claim result == stance_of(@place).is_held_up_only_by(index, @scene, @done)

  proof focus_follows_depth(@place.shifted(down: 1))
  @scene.is_only_support(index, @place, @done)
}

// Moves a piece with what lies on it, and with its rider if he has room to go along. It refuses if
// he'd be left without room.
fn Play.nudge(edit self, index: Int, right: Int, down: Int) -> Bool {
  proved require 0 <= index < @scene.pieces.size and @scene.pieces[index].track is not none
  claim only_carries(old self, self)
  claim result == may_shift(old self, index, right, down)
  claim if result {
    has_shifted(old self, index, right, down, self)
  } else {
    identical(self, old self)
  }

  var scene = copy @scene.value
  scene.pieces[index].rect = @scene.pieces[index].rect.moved(right, down)
  along = @place.shifted(right: right, down: down)
  proof focus_follows_depth(@place)
  proof focus_follows_depth(along)
  proof focus_follows_depth(@footing.place)
  place = if @rides(index) and scene.has_room(along.shadow(), @done) { along } else { copy @place }
  if not scene.has_room(place.shadow(), @done) { return false }
  @footing.note_scenery(place, scene, @done)
  @place = place
  @props.ride(@scene.pieces[index].rect, right, down)
  @scene = Frozen.of(scene)
  true
}

fn Play.act(edit self, cue: Cue) -> List<Event> {
  claim identical(@scene, old @scene)
  claim obeys(old self, cue, self)
  claim is_grounded(old self, cue, @place)
  claim handles(old self, cue, self)
  claim runs_errand(old self, self)
  claim leaves_things_be(old self, cue, self)

  var events = List<Event>()
  if cue.uses_hand { events.push(@use_hand()) }
  carried = copy @props.carried
  @steer(cue, edit events)
  if carried is some(prop) and @props.carried is none { events.push(:let_slip(prop.thing)) }
  if @try_errand() is some(event) { events.push(event) }
  events
}

fn Play.steer(edit self, cue: Cue, edit events: List<Event>) {
  claim obeys(old self, cue, self)
  claim is_grounded(old self, cue, @place)
  claim @props.given == old @props.given and is_left_lying(old @props, @props)
  claim if old @props.carried != @props.carried {
    cue.pull == :toward_lamp
      and old @ticks_warned == ticks_of_warning
      and not (stance_of(old @place).is_in_view() and stance_of(@place).is_sharp())
  }

  if cue.pull != :toward_lamp { @ticks_warned = 0 }
  if cue.pull is some(pull) { @pull(pull, edit events) }
  before = copy @place
  if cue.walk is some(side) { @walk(side, edit events) }
  is_moving = @place != before
  is_climbing = @place.up > before.up
  spec from = stance_of(old @place)
  spec walked = stance_of(@place)

  // He has gone a pace at most, and a little more if he was eased away from a wall.
  prove -12 <= walked.x - from.x <= 12

  // Unless he has climbed, he's still at the level where the tick began.
  prove if is_climbing {
    cue.walk is not none and walked.has_climbed_from(from.y, @scene, @done)
  } else {
    walked.y == from.y
  }

  if not is_climbing { @fall(edit events) }
  @gait.advance(cue.walk, is_moving, @fall_speed == 0 and not @is_over_ground())
}

fn Play.has_room(self, place: Place) -> Bool {
  claim result == stance_of(place).fits(@scene, @done)

  proof focus_follows_depth(place)
  @scene.has_room(place.shadow(), @done)
}

fn Play.move_to(edit self, place: Place) -> Bool {
  claim result == old @has_room(place)
  claim if result { @place == place } else { identical(self, old self) }
  claim if place.shadow().focus() == :sharp { identical(@props, old @props) }
  claim @props.given == old @props.given
  claim if place.depth == old @place.depth { @props.carried == old @props.carried }

  if not @has_room(place) { return false }
  if place.shadow().focus() != :sharp { @props.put_down(@landing()) }
  @place = place
  true
}

// Where a thing would land if he let go of it now.
fn Play.landing(self) -> Point? { @scene.resting_point(@shadow().feet, @done) }

// A shadow that grows against a wall is eased away from it. Under a roof it stops growing.
fn Play.pull(edit self, pull: Pull, edit events: List<Event>) {
  spec from = stance_of(old @place)
  spec drawn = from.pulled(pull)
  spec is_resting = old @props.carried is not none and must_warn(old self, pull)
  claim if is_resting or not from.can_be_pulled(pull, @scene, @done) {
    @place == old @place
  } else {
    @place.depth == drawn.depth
  }

  claim if not is_resting and drawn.fits(@scene, @done) { stance_of(@place) == drawn }
  claim stance_of(@place).y == from.y and (stance_of(@place).x - from.x).abs() <= 2
  claim @props.given == old @props.given
  claim if stance_of(@place).is_sharp() or @place == old @place {
    @props.carried == old @props.carried
  }

  claim @ticks_warned == old @ticks_warned + (if is_resting { 1 } else { 0 })

  wanted = @place.at_depth(next_depth(@place.depth, pull))
  proof focus_follows_depth(wanted)
  if @props.carried is some(prop)
      and wanted.shadow().focus() != :sharp
      and @ticks_warned < ticks_of_warning {
    events.push(:about_to_slip(prop.thing))
    @ticks_warned += 1
    return
  }

  growth = wanted.shadow().half_width - @shadow().half_width
  proof growth_is_gradual(@place.depth, pull)
  prove growth == drawn.half_width() - from.half_width() and -2 <= growth <= 2
  prove stance_of(wanted) == drawn
  for tried, right in [0, growth, -growth] {
    invariant identical(self, old self)
    invariant if tried > 0 { not drawn.fits(@scene, @done) }
    invariant if tried > 1 { not drawn.moved(growth, 0).fits(@scene, @done) }
    invariant if tried > 2 { not drawn.moved(-growth, 0).fits(@scene, @done) }

    if @move_to(wanted.shifted(right: right)) { return }
  }

  is_thorns = @scene.obstacle(wanted.shadow(), @done)?.kind == :thorns
  events.push(if pull == :toward_cloth and is_thorns { :held_by_thorns } else { :no_room_to_grow })
}

// The step is in proportion to the depth, so the shadow grows at an even rate.
pub fn next_depth(depth: Depth, pull: Pull) -> Depth {
  claim if pull == :toward_lamp { result < depth or result == depth == nearest }
  claim if pull == :toward_cloth { result > depth or result == depth == farthest }

  match pull {
    :toward_lamp => max(depth - depth / 70, nearest)
    :toward_cloth => min(depth + depth / 70, farthest)
  }
}

fn Play.walk(edit self, side: Side, edit events: List<Event>) {
  // The puppet moves by the same amount at any depth, whenever his shadow has room.
  spec wanted = Place { ..old @place, across: old @place.across + side.sign * hand_speed }
  claim if old @has_room(wanted) { @place == wanted }
  claim stance_of(old @place).walks_to(stance_of(@place).x, side, @scene, @done)
  claim @place.depth == old @place.depth
  claim @props.given == old @props.given and @props.carried == old @props.carried
  claim @place.up == old @place.up
    or stance_of(@place).has_climbed_from(stance_of(old @place).y, @scene, @done)
  claim (@place.up > old @place.up) == (stance_of(@place).y < stance_of(old @place).y)

  ahead = Place { ..@place, across: @place.across + side.sign * hand_speed }
  proof pace_is_even(min(@place.across, ahead.across), @place.depth)
  if @move_to(ahead) or @fall_speed > 0 { return }
  obstacle = @scene.obstacle(ahead.shadow(), @done) else return
  if not @climb(obstacle, ahead) { events.push(why_stopped(obstacle)) }
}

// He can climb a ledge that comes up to a third of his height, if he'd fit on top of it.
fn Play.climb(edit self, ledge: Piece, ahead: Place) -> Bool {
  spec from = stance_of(old @place)
  proved require @scene.pieces.has(ledge) and ledge.is_on_stage(@done)
  proved require ahead.up == @place.up and ahead.depth == @place.depth
  proved require ledge.rect.top < stance_of(@place).y
    and stance_of(ahead).comes_within(ledge.rect, 0)
  proved require (stance_of(ahead).x - stance_of(@place).x).abs() <= 9
  claim @place.depth == from.depth
  claim @props.given == old @props.given and @props.carried == old @props.carried
  claim @place == old @place
    or (@place.up > old @place.up and stance_of(@place).has_climbed_from(from.y, @scene, @done))
  claim stance_of(@place).x == from.x or stance_of(@place).x == stance_of(ahead).x

  rise = @shadow().feet.y - ledge.rect.top
  on_top = ahead.shifted(down: -rise)
  if rise * 3 > @shadow().height or not @has_room(on_top) { return false }
  @move_to(if rise <= climb_speed { on_top } else { @place.shifted(down: -climb_speed) })
}

fn why_stopped(obstacle: Piece) -> Event {
  match obstacle.kind {
    :thorns => :caught_by_thorns
    :tower | :crag | :roof => :too_tall
    :ground | :step | :bridge => :too_short
    :gate | :elephant | :tiger | :heron | :ferry | :peacock | :portcullis | :lift | :nurse =>
      :barred
  }
}

// Any part of his stride will hold him up, so he crosses a chasm that's narrower than he is.
fn Play.fall(edit self, edit events: List<Event>) {
  spec from = stance_of(old @place)
  claim @props.given == old @props.given and @props.carried == old @props.carried
  claim if from.is_in_view() { from.y <= stance_of(@place).y <= from.y + fastest_fall }
  claim if from.is_in_view() {
    (stance_of(@place).y > from.y) == from.moved(0, 1).fits(@scene, @done)
  }

  claim if from.is_in_view() {
    @place.depth == old @place.depth and @place.across == old @place.across
  }

  @fall_speed = min(@fall_speed + 1, fastest_fall)
  for fallen in 0..copy @fall_speed {
    invariant @place.depth == old @place.depth and @place.across == old @place.across
    invariant stance_of(@place).y == from.y + fallen

    if not @move_to(@place.shifted(down: 1)) {
      @fall_speed = 0
      @footing.note_standing(@place, @scene, @done)
      return
    }
  }

  if @shadow().feet.y > lost_below {
    _ = @move_to(copy @footing.place)
    @fall_speed = 0
    events.push(:fell)
  }
}

fn Play.is_over_ground(self) -> Bool { @scene.is_solid_at(@shadow().feet, @done) }

fn Play.use_hand(edit self) -> Event {
  // A sharp shadow always gets a thing that's in reach.
  claim if old @shadow().focus() == :sharp and old @in_reach() is some(near) {
    @props.carried == near.prop
  }

  claim stance_of(@place).lifts(@props.carried, old @props) and @props.given == old @props.given

  in_hand = @props.carried.map(prop => prop.thing)
  near = @in_reach() else {
    @props.put_down(@landing())
    return in_hand.map(thing => Event.put_down(thing)) else :nothing_in_reach
  }

  thing = near.prop.thing
  if @shadow().focus() != :sharp { return :too_blurred_to_lift(thing) }

  @footing.note_lifting(@place, near.at, @scene, @done)
  @props.lift(near, @landing())
  in_hand.map(other => Event.swapped(from: other, to: thing)) else :lifted(thing)
}

// An errand that would bring a piece on where he's standing waits until he has stepped clear.
fn Play.try_errand(edit self) -> Event? {
  claim runs_errand(old self, self) and brought(old @props, @props) == old @props.carried

  errand = copy try @errand()
  if not errand.zone.overlaps(@shadow().body()) { return none }
  if errand.needs is some(wanted) {
    offered = try @props.carried?.thing
    if offered != wanted { return :not_wanted(offered) }
  }

  proof focus_follows_depth(@footing.place)
  if not @scene.has_room(@shadow(), @done + 1) { return :in_the_way }
  @footing.note_scenery(@place, @scene, @done + 1)
  if errand.needs is not none { @props.give() }
  @done += 1
  @props.uncover(@scene, @done)
  :errand_done
}
