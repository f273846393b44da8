// What one tick has to do, for the claims on `Play.step`. The geometry is worked out again here,
// with its own figures, so that a slip in the code can't change what the code is judged by.
import ./cue { Cue, Pull, Side, ticks_a_second }
import ./geometry { Point, Rect, cloth_height, cloth_width }
import ./optics { Depth, Place }
import ./play { Play, hand_speed, next_depth }
import ./props { Props }
import ./scene { Piece, Prop, Scene }

pub spec fn is_all_fixed(scene: Scene) -> Bool {
  every piece in scene.pieces { piece.track is none }
}

// The scenery's move never changes his size, his pose or what he has, and moves no fixed piece. Nor
// does it move him while a fixed piece holds him up.
pub spec fn only_carries(before: Play, after: Play) -> Bool {
  is_ashore = any piece in before.scene.pieces {
    piece.track is none and stance_of(before.place).moved(0, 1).is_stopped_by(piece, before.done)
  }

  after.place.depth == before.place.depth
    and (not is_ashore or stance_of(after.place) == stance_of(before.place))
    and after.gait == before.gait
    and after.ticks_warned == before.ticks_warned
    and after.done == before.done
    and after.props.carried == before.props.carried
    and after.props.given == before.props.given
    and after.scene.errands == before.scene.errands
    and after.scene.pieces.size == before.scene.pieces.size
    and every i in 0..before.scene.pieces.size {
      is_same_piece(before.scene.pieces[i], after.scene.pieces[i])
    }
}

spec fn is_same_piece(before: Piece, after: Piece) -> Bool {
  after.kind == before.kind
    and after.stay == before.stay
    and (after.track is none) == (before.track is none)
    and (before.track is not none or after.rect == before.rect)
}

// A piece waits exactly when its move would leave him without room, whether he stayed where he is
// or, as its rider, went along. So a prop never holds it up.
pub spec fn may_shift(play: Play, index: Int, right: Int, down: Int) -> Bool {
  is_carried(play, index, right, down) or stance_of(play.place).fits_after(play, index, right, down)
}

// He goes along if this piece alone holds him up, unless something stops him.
spec fn is_carried(play: Play, index: Int, right: Int, down: Int) -> Bool {
  from = stance_of(play.place)
  from.is_held_up_only_by(index, play.scene, play.done)
    and from.moved(right, down).fits_after(play, index, right, down)
}

// Just that piece moves, with its rider and with what lies on it. He's never pushed.
pub spec fn has_shifted(before: Play, index: Int, right: Int, down: Int, after: Play) -> Bool {
  (from, deck) = (stance_of(before.place), before.scene.pieces[index].rect)
  is_piece_moved = every i, piece in before.scene.pieces {
    box_of(after.scene.pieces[i].rect, 0, 0)
      == (if i == index { box_of(deck, right, down) } else { box_of(piece.rect, 0, 0) })
  }

  are_props_moved = after.props.lying.size == before.props.lying.size
    and every i, it in before.props.lying {
      is_aboard = it.at.y == deck.top and deck.left <= it.at.x < deck.right
      now = after.props.lying[i]
      now.prop == it.prop
        and (now.at.x - it.at.x, now.at.y - it.at.y)
          == (if is_aboard { (right, down) } else { (0, 0) })
    }

  is_piece_moved
    and are_props_moved
    and stance_of(after.place)
      == (if is_carried(before, index, right, down) { from.moved(right, down) } else { from })
}

spec fn box_of(rect: Rect, right: Int, down: Int) -> (Int, Int, Int, Int) {
  (rect.left + right, rect.top + down, rect.right + right, rect.bottom + down)
}

// A pull changes his size whenever there's room, unless it's resting to warn that a prop will slip.
// Nothing else changes his size. He then walks from there. Letting go starts the warning afresh.
pub spec fn obeys(before: Play, cue: Cue, after: Play) -> Bool {
  (from, to) = (stance_of(before.place), stance_of(after.place))
  if not from.is_in_view() { return true }
  is_resting = (before.props.carried is not none or cue.uses_hand)
    and must_warn(before, cue.pull)
    and after.ticks_warned == before.ticks_warned + 1

  is_pulled = not is_resting and from.can_be_pulled(cue.pull, before.scene, before.done)
  drawn = if is_pulled { from.pulled(cue.pull) } else { from }
  warned = before.ticks_warned + (if is_resting { 1 } else { 0 })

  // Where he doesn't fit at his new size, he's first eased away from the wall.
  to.depth == drawn.depth
    and after.ticks_warned == (if cue.pull == :toward_lamp { warned } else { 0 })
    and (not drawn.fits(before.scene, before.done)
      or drawn.walks_to(to.x, cue.walk, before.scene, before.done))
}

// He never jumps or flies.
pub spec fn is_grounded(before: Play, cue: Cue, place: Place) -> Bool {
  (from, to) = (stance_of(before.place), stance_of(place))
  if not from.is_in_view() { return true }
  to.is_a_step_from(from) and to.is_borne_from(from.y, cue.walk, before.scene, before.done)
}

// His hand lifts a thing that's in reach while he's sharp, and otherwise puts down what he has.
// Without that cue he keeps it, until it's handed over or he blurs, and he's warned before that.
// This holds all through a fall too.
pub spec fn handles(before: Play, cue: Cue, after: Play) -> Bool {
  from = stance_of(before.place)
  if not stance_of(after.place).is_sharp() {
    return cue.uses_hand
      or before.props.carried is none
      or before.ticks_warned == ticks_a_second / 2
  }

  // A pull that has had its rest may blur him in the very tick that he's put back, sharp again.
  if not from.is_in_view()
      and cue.pull == :toward_lamp
      and before.ticks_warned == ticks_a_second / 2 {
    return true
  }

  held = brought(before.props, after.props)
  if cue.uses_hand { from.lifts(held, before.props) } else { held == before.props.carried }
}

// A thing stays where it lies, unless he uses his hand or an errand changes the scenery.
pub spec fn leaves_things_be(before: Play, cue: Cue, after: Play) -> Bool {
  cue.uses_hand or after.done != before.done or is_left_lying(before.props, after.props)
}

pub spec fn is_left_lying(before: Props, after: Props) -> Bool {
  every it in before.lying { after.lying.has(it) }
}

// What he's carrying, or else has just handed over.
pub spec fn brought(before: Props, after: Props) -> Prop? {
  if after.given.size > before.given.size { after.given.last() } else { after.carried }
}

// An errand is done exactly when he touches its zone with what it needs, and is clear of any piece
// that it brings on. It takes that thing from him, and nothing else is ever taken.
pub spec fn runs_errand(before: Play, after: Play) -> Bool {
  is_unchanged = after.done == before.done and after.props.given == before.props.given
  errand = before.scene.errands.get(before.done) else return is_unchanged
  to = stance_of(after.place)
  held = brought(before.props, after.props)
  is_due = to.touches(errand.zone)
    and (errand.needs is none or errand.needs == held?.thing)
    and to.fits(before.scene, before.done + 1)

  if not is_due { return is_unchanged }
  after.done == before.done + 1
    and after.props.given.size
      == before.props.given.size + (if errand.needs is none { 0 } else { 1 })
}

pub spec fn must_warn(play: Play, pull: Pull?) -> Bool {
  pull == :toward_lamp
    and not stance_of(play.place).pulled(pull).is_sharp()
    and play.ticks_warned < ticks_a_second / 2
}

// Where his shadow's feet are, and how far the puppet is from the flame.
pub spec data Stance { x: Int, y: Int, depth: Depth }

pub spec fn stance_of(place: Place) -> Stance {
  Stance {
    x: 750 + place.across.floor_div(place.depth),
    y: 850 - place.up.floor_div(place.depth),
    depth: place.depth,
  }
}

pub spec fn Stance.height(self) -> Int { 100_000 / @depth }
pub spec fn Stance.half_width(self) -> Int { 25_000 / @depth }
pub spec fn Stance.is_sharp(self) -> Bool { @depth >= 397 }
spec fn Stance.is_misty(self) -> Bool { @depth <= 312 }

// Below the hem he's lost down a chasm, and is put back whatever the cue is.
pub spec fn Stance.is_in_view(self) -> Bool { @y <= cloth_height }

pub spec fn Stance.moved(self, right: Int, down: Int) -> Stance {
  Stance { x: @x + right, y: @y + down, depth: @depth }
}

pub spec fn Stance.pulled(self, pull: Pull?) -> Stance {
  Stance { x: @x, y: @y, depth: if pull is some(way) { next_depth(@depth, way) } else { @depth } }
}

pub spec fn Stance.fits(self, scene: Scene, done: Int) -> Bool {
  opaque

  0 <= @x <= cloth_width and every piece in scene.pieces {
    is_beside = piece.rect.right <= @x - @half_width() or @x + @half_width() <= piece.rect.left
    is_over_or_under = @y <= piece.rect.top or piece.rect.bottom <= @y - @height()
    is_beside
      or is_over_or_under
      or not piece.is_on_stage(done)
      or (piece.kind == :thorns and @is_misty())
  }
}

spec fn Stance.is_stopped_by(self, piece: Piece, done: Int) -> Bool {
  piece.is_on_stage(done) and @touches(piece.rect) and not (piece.kind == :thorns and @is_misty())
}

pub spec fn Stance.is_held_up_only_by(self, index: Int, scene: Scene, done: Int) -> Bool {
  every i, piece in scene.pieces { @moved(0, 1).is_stopped_by(piece, done) == (i == index) }
}

// Whether he'd fit here once that piece had moved, which to it is as if he'd moved the other way.
spec fn Stance.fits_after(self, play: Play, index: Int, right: Int, down: Int) -> Bool {
  0 <= @x <= cloth_width and every i, piece in play.scene.pieces {
    not (if i == index { @moved(-right, -down) } else { self }).is_stopped_by(piece, play.done)
  }
}

spec fn Stance.touches(self, rect: Rect) -> Bool {
  rect.left < @x + @half_width()
    and @x - @half_width() < rect.right
    and rect.top < @y
    and @y - @height() < rect.bottom
}

pub spec fn Stance.reaches(self, point: Point) -> Bool {
  -@half_width() - 24 <= point.x - @x < @half_width() + 24 and -@height() - 24 <= point.y - @y < 24
}

// What using his hand leaves in it.
pub spec fn Stance.lifts(self, held: Prop?, props: Props) -> Bool {
  if @is_sharp() and props.lying.any(it => @reaches(it.at)) {
    any it in props.lying { @reaches(it.at) and held == it.prop }
  } else {
    held is none
  }
}

// There's room for a pull if he'd fit with his middle where it is, or else either of his edges.
pub spec fn Stance.can_be_pulled(self, pull: Pull?, scene: Scene, done: Int) -> Bool {
  drawn = @pulled(pull)
  growth = drawn.half_width() - @half_width()
  drawn.fits(scene, done)
    or drawn.moved(growth, 0).fits(scene, done)
    or drawn.moved(-growth, 0).fits(scene, done)
}

// The lamp magnifies the hand's movement, and rounding can add a unit to that.
pub spec fn Stance.pace(self) -> Int { hand_speed / @depth }

// A walk takes him one pace that way whenever there's room, and without one he stays where he is.
pub spec fn Stance.walks_to(self, x: Int, walk: Side?, scene: Scene, done: Int) -> Bool {
  side = walk else return x == @x
  (near, far) = (side.sign * @pace(), side.sign * (@pace() + 1))
  has_room = @moved(near, 0).fits(scene, done) and @moved(far, 0).fits(scene, done)
  x == @x + near or x == @x + far or (x == @x and not has_room)
}

// A movement of the hand comes to a pace on the cloth, or a unit more, wherever it starts.
pub proof fn pace_is_even(across: Int, depth: Depth) {
  spec distance = (across + hand_speed).floor_div(depth) - across.floor_div(depth)
  claim hand_speed / depth <= distance <= hand_speed / depth + 1
}

// His box is at least 62 by 125, so steps this short can't take it across a piece of scenery.
pub spec fn Stance.is_a_step_from(self, from: Stance) -> Bool {
  -12 <= @x - from.x <= 12 and -7 <= @y - from.y <= 18
}

// He sinks exactly when there's nothing under any part of his stride. He only rises by walking
// against a ledge that comes up to a third of his height.
pub spec fn Stance.is_borne_from(self, y: Int, walk: Side?, scene: Scene, done: Int) -> Bool {
  if @y < y {
    return walk is not none and @has_climbed_from(y, scene, done)
  }

  (@y > y) == Stance { x: @x, y: y + 1, depth: @depth }.fits(scene, done)
}

pub spec fn Stance.has_climbed_from(self, y: Int, scene: Scene, done: Int) -> Bool {
  y - 7 <= @y < y and any piece in scene.pieces {
    piece.is_on_stage(done)
      and @comes_within(piece.rect, 9)
      and piece.rect.top <= @y
      and (y - piece.rect.top) * 3 <= @height()
  }
}

pub spec fn Stance.comes_within(self, rect: Rect, gap: Int) -> Bool {
  rect.left < @x + @half_width() + gap and @x - @half_width() - gap < rect.right
}

pub proof fn growth_is_gradual(depth: Depth, pull: Pull) {
  claim -2 <= 25_000 / next_depth(depth, pull) - 25_000 / depth <= 2
}
