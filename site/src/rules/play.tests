import ./geometry { Rect }
import ./holding { grow, hand, hold, idle, right, shrink }
import ./scene { Kind, Prop, Thing }
import ./track { Track, Way }

const floor = 540

fn piece(kind: Kind, left: Int, top: Int, right_edge: Int, bottom: Int) -> Piece {
  Piece { kind, rect: Rect { left, top, right: right_edge, bottom } }
}

fn ground(from: Int, to: Int, top: Int = floor) -> Piece { piece(:ground, from, top, to, 1000) }

fn stage(
  x: Int,
  depth: Depth,
  pieces: [Piece],
  props: [Prop] = [],
  errands: [Errand] = [],
) -> Play {
  Play(Scene { entrance: Place.behind(Point { x, y: floor }, depth), pieces, props, errands })
}

fn prop(thing: Thing, x: Int, y: Int = floor) -> Prop { Prop { thing, home: Point { x, y } } }

fn lying(play: Play) -> List<(Thing, Int, Int)> {
  play.props.lying.map(it => (it.prop.thing, it.at.x, it.at.y))
}

fn zone(from: Int, to: Int) -> Rect { Rect { left: from, top: 0, right: to, bottom: floor } }

test "in a second, a shadow that's twice the size goes twice as far" {
  for (depth, distance) in [(800, 165), (400, 330)] {
    var play = stage(200, depth, [ground(0, 1500)])
    expect hold(edit play, right, 60).is_empty()
    expect play.shadow().feet == Point { x: 200 + distance, y: floor }
  }
}

test "he grows and shrinks where he stands, as far as the arm can reach" {
  var play = stage(300, 500, [ground(0, 1500)])
  _ = hold(edit play, grow, 200)
  expect play.shadow().body() == Rect { left: 200, top: 140, right: 400, bottom: floor }
  _ = hold(edit play, shrink, 200)
  expect play.shadow().body() == Rect { left: 269, top: 415, right: 331, bottom: floor }
}

test "a door stops a tall shadow, lets a small one in, and keeps it small inside" {
  var play = stage(200, 500, [ground(0, 1500), piece(:tower, 400, 0, 600, 390)])
  expect hold(edit play, right, 100).last() == :too_tall
  expect play.shadow().body().right <= 400
  _ = hold(edit play, shrink, 60)
  expect hold(edit play, right, 50).is_empty()
  expect hold(edit play, grow, 100).last() == :no_room_to_grow
  expect 147 <= play.shadow().height <= 150
}

test "growing beside a wall eases him away from it" {
  var play = stage(369, 800, [ground(0, 1500), piece(:tower, 400, 0, 600, floor)])
  expect hold(edit play, grow, 200).is_empty()
  expect play.shadow().body() == Rect { left: 200, top: 140, right: 400, bottom: floor }
}

test "a wide stride crosses a chasm, and a short one falls and is put back" {
  banks = [ground(0, 500), ground(640, 1500)]
  var giant = stage(300, 320, banks)
  expect hold(edit giant, right, 80).is_empty()
  expect giant.shadow().feet == Point { x: 850, y: floor }

  var child = stage(300, 500, banks)
  expect hold(edit child, right, 60).is_empty()
  expect hold(edit child, idle, 60) == [:fell]
  expect child.shadow().feet == Point { x: 405, y: floor }
}

test "shrinking astride a chasm drops him into it" {
  var play = stage(570, 300, [ground(0, 500), ground(640, 1500)])
  expect hold(edit play, shrink, 45).has(:fell)
}

test "he climbs a ledge only if it's within a third of his height" {
  steps = [ground(0, 500), ground(500, 1500, top: 460)]
  var child = stage(400, 420, steps)
  expect hold(edit child, right, 60).last() == :too_short
  expect child.shadow().feet.y == floor

  var youth = stage(400, 416, steps)
  expect hold(edit youth, right, 60).is_empty()
  expect youth.shadow().feet.y == 460
}

test "only a misty shadow gets into thorns, and it can't sharpen until it's out" {
  var play = stage(200, 313, [ground(0, 1500), piece(:thorns, 400, 0, 600, floor)])
  expect hold(edit play, right, 60).last() == :caught_by_thorns
  _ = play.step(grow)
  expect hold(edit play, right, 25).is_empty()
  expect hold(edit play, shrink, 60).last() == :held_by_thorns
  expect play.shadow().focus() == :misty
  _ = hold(edit play, right, 40)
  expect hold(edit play, shrink, 100).is_empty()
  expect play.shadow().height == 125
}

test "he can't be walked off either edge of the cloth" {
  var play = stage(200, 250, [ground(0, 1500)])
  _ = hold(edit play, Cue { walk: :left }, 100)
  expect 0 <= play.shadow().feet.x < 9
  _ = hold(edit play, right, 300)
  expect 1491 < play.shadow().feet.x <= 1500
}

test "he lifts a thing, carries it along and puts it down" {
  var play = stage(200, 800, [ground(0, 1500)], props: [prop(:key, 250)])
  expect play.step(hand) == [:lifted(:key)]
  expect lying(play).is_empty()
  _ = hold(edit play, right, 60)
  expect play.step(hand) == [:put_down(:key)]
  expect lying(play) == [(:key, 365, floor)]
  _ = hold(edit play, right, 60)
  expect play.step(hand) == [:nothing_in_reach]
}

test "a thing that hangs high takes a tall shadow, but not a blurred one" {
  cases: List<(Depth, Event)> = [
    (600, :nothing_in_reach),
    (397, :lifted(:star)),
    (396, :too_blurred_to_lift(:star)),
    (250, :too_blurred_to_lift(:star)),
  ]

  for (depth, outcome) in cases {
    var play = stage(200, depth, [ground(0, 1500)], props: [prop(:star, 200, y: 320)])
    expect play.step(hand) == [outcome]
  }
}

test "a thing slips from his hand as he blurs, after half a second's warning" {
  var play = stage(200, 500, [ground(0, 1500)], props: [prop(:key, 230)])
  _ = play.step(hand)
  expect hold(edit play, grow, 100)
    == List.filled(30, Event.about_to_slip(:key)) + [:let_slip(:key)]
  expect lying(play) == [(:key, 200, floor)]
}

test "lifting a second thing puts down the first" {
  var play = stage(200, 500, [ground(0, 1500)], props: [prop(:oil, 240), prop(:key, 190)])
  expect play.step(hand) == [:lifted(:key)]
  expect play.step(hand) == [:swapped(from: :key, to: :oil)]
  expect lying(play) == [(:key, 200, floor)]
}

test "a thing that's dropped down a chasm is put back where it began" {
  var play = stage(440, 400, [ground(0, 500), ground(600, 1500)], props: [prop(:key, 400)])
  _ = play.step(hand)
  _ = hold(edit play, right, 20)
  expect play.step(hand) == [:put_down(:key)]
  expect lying(play) == [(:key, 400, floor)]
}

test "a thing that he snatches as he falls comes back with him, to where it lay" {
  var play = stage(300, 380, [ground(0, 500), ground(700, 1500)], props: [prop(:key, 495)])
  _ = hold(edit play, right, 40)
  _ = hold(edit play, shrink, 5)
  while play.shadow().feet.y == floor { _ = play.step(right) }
  expect play.step(hand) == [:lifted(:key)]
  expect hold(edit play, idle, 60) == [:fell]
  expect play.props.carried?.thing == :key and play.shadow().feet == Point { x: 495, y: floor }
}

test "a gate opens for its key, and for nothing else" {
  gate = Piece { ..piece(:gate, 600, 0, 640, floor), stay: :until(1) }
  errands = [Errand { zone: zone(580, 600), needs: :key }]
  for (thing, x_after) in [(Thing.oil, 548), (Thing.key, 772)] {
    var play = stage(200, 500, [ground(0, 1500), gate], props: [prop(thing, 200)], errands: errands)
    _ = play.step(hand)
    expect hold(edit play, right, 130).has(:errand_done) == (thing == :key)
    expect (play.shadow().feet.x - x_after).abs() <= 1
    expect (play.props.carried is none) == (thing == :key)
  }
}

test "a step waits for him to stand clear, and a thing that it would cover ends up on top" {
  step = Piece { ..piece(:step, 150, 480, 250, floor), stay: :after(1) }
  errands = [Errand { zone: zone(100, 300) }]
  var play = stage(200, 500, [ground(0, 1500), step], props: [prop(:jar, 200)], errands: errands)
  expect play.step(Cue {}) == [:in_the_way]
  expect hold(edit play, right, 30) == List.filled(22, Event.in_the_way) + [:errand_done]
  expect lying(play) == [(:jar, 200, 480)]
}

test "if a piece comes on where a fall would put him back, he's put back where he was then" {
  // The ground is firm only from 290 to 309, and he's clear of the step from 310.
  step = Piece { ..piece(:step, 200, 480, 260, floor), stay: :after(1) }
  var play = stage(250, 500, [ground(200, 400), step], errands: [Errand { zone: zone(200, 400) }])
  expect hold(edit play, right, 50).has(:errand_done)
  expect hold(edit play, idle, 60) == [:fell] and play.shadow().feet == Point { x: 311, y: floor }
}

// It rests for a second at each end, and takes two to cross.
fn shuttle(left: Int, right_edge: Int, way: Way, length: Int) -> Piece {
  home = Rect { left, top: floor, right: right_edge, bottom: floor + 30 }
  track = Track { home, way, length, drive: :shuttle(rest: 60, crossing: 120) }
  Piece { kind: :bridge, rect: home, track }
}

const raft = shuttle(300, 600, :rightward, 400)
const hoist = shuttle(300, 600, :upward, 200)

// The tests put the moving piece first.
fn corner(play: Play) -> (Int, Int) {
  (play.scene.pieces[0].rect.left, play.scene.pieces[0].rect.top)
}

test "a shuttle rests, crosses, rests and comes back" {
  var play = stage(100, 500, [raft, ground(0, 300)])
  for (ticks, left) in [
    (60, 300), (60, 500), (60, 700), (60, 700), (60, 500), (60, 300), (60, 300),
  ] {
    expect hold(edit play, idle, ticks).is_empty() and corner(play) == (left, floor)
  }
}

test "he rides along, up and down at his own size, and the puppet goes with him" {
  depth: Depth = each(250, 500, 800)
  (piece, right_by, down_by) = each((raft, 400, 0), (hoist, 0, -200))
  var play = stage(450, depth, [piece])
  start = copy play.place
  for _ in 0..360 {
    expect play.step(idle).all(event => event is :rode(_))
    expect play.place == start.shifted(right: corner(play).0 - 300, down: corner(play).1 - floor)
    expect play.gait == Gait {}
  }

  _ = hold(edit play, idle, 180)
  expect play.shadow().feet == Point { x: 450 + right_by, y: floor + down_by }
}

test "a rider can walk and be pulled" {
  var play = stage(350, 800, [raft])
  _ = hold(edit play, idle, 70)
  _ = hold(edit play, right, 40)
  _ = hold(edit play, grow, 100)
  expect play.shadow().feet == Point { x: 350 + 110 + 400, y: floor }
    and play.shadow().height == 400
}

test "with a toe on fixed ground he stays behind" {
  (x, x_after) = each((349, 349), (350, 750))
  var play = stage(x, 500, [raft, ground(0, 300)])
  _ = hold(edit play, idle, 180)
  expect play.shadow().feet == Point { x: x_after, y: floor } and corner(play) == (700, floor)
}

test "a wall stops a rider, and so do thorns unless he's misty, and the piece slides on" {
  (kind, depth, right_edge): (Kind, Depth, Int) =
    each((:tower, 250, 800), (:thorns, 313, 800), (:thorns, 312, 930))
  var play = stage(450, depth, [raft, piece(kind, 800, 0, 900, 520)])
  events = hold(edit play, idle, 180)
  expect play.shadow().body().right == right_edge and corner(play) == (700, floor)
  expect events.has(:caught_by_thorns) == (depth == 313)
    and events.has(:too_tall) == (kind == :tower)
}

test "a piece comes right up to him, waits without pushing, and then goes on without a jump" {
  var play = stage(800, 500, [piece_on_floor(), ground(0, 1500)])
  expect hold(edit play, idle, 500).last() == :holding_up(:bridge)
  expect play.shadow().feet.x == 800 and play.scene.pieces[0].rect.right == 750
  for _ in 0..100 {
    before = corner(play).0
    _ = play.step(right)
    expect 0 <= corner(play).0 - before <= 5
  }

  expect corner(play).0 == 700
}

fn piece_on_floor() -> Piece {
  home = Rect { left: 300, top: 300, right: 600, bottom: floor }
  Piece { ..raft, rect: home, track: raft.track.map(track => Track { ..track, home }) }
}

test "a hoist waits for someone who's only partly on it" {
  var play = stage(349, 500, [hoist, ground(0, 300)])
  expect hold(edit play, idle, 200).last() == :holding_up(:bridge)
  expect corner(play) == (300, floor) and play.shadow().feet == Point { x: 349, y: floor }
}

test "a hoist won't lift him into a roof, or into thorns unless he's misty" {
  (kind, depth, top): (Kind, Depth, Int) =
    each((:tower, 250, 500), (:thorns, 313, 419), (:thorns, 312, 340))
  var play = stage(450, depth, [hoist, piece(kind, 0, 0, 900, 100)])
  expect hold(edit play, idle, 200).has(:too_tall_to_ride(:bridge)) == (top != 340)
  expect corner(play).1 == top and play.shadow().feet.y == top
}

test "a hoist that sinks past a ledge leaves him on it" {
  var play = stage(450, 500, [hoist, ground(600, 1500, top: 440)])
  _ = hold(edit play, idle, 180)
  _ = hold(edit play, right, 25)
  _ = hold(edit play, idle, 155)
  expect corner(play).1 == floor and play.shadow().feet == Point { x: 560, y: 440 }
}

test "a thing rides on a piece, through thorns too, and one on the bank stays there" {
  (piece_under, there) = each((raft, (800, floor)), (hoist, (400, 340)))
  pieces = [piece_under, ground(0, 300), piece(:thorns, 350, 0, 700, 530)]
  var play = stage(100, 500, pieces, props: [prop(:key, 400), prop(:oil, 299)])
  expect hold(edit play, idle, 180).is_empty()
  expect lying(play) == [(:key, there.0, there.1), (:oil, 299, floor)]
  _ = hold(edit play, idle, 180)
  expect lying(play) == [(:key, 400, floor), (:oil, 299, floor)]
}

test "a piece passes over a thing, which stays put even if an errand is done meanwhile" {
  pieces = [piece_on_floor(), ground(0, 1500)]
  errands = [Errand { zone: zone(0, 10) }]
  var play = stage(200, 500, pieces, props: [prop(:key, 800)], errands: errands)
  expect hold(edit play, idle, 180).is_empty() and corner(play).0 == 700
  expect hold(edit play, Cue { walk: :left }, 40) == [:errand_done]
  expect lying(play) == [(:key, 800, floor)]
}

test "after a fall from a piece he's put back on fixed ground, clear of the piece" {
  var play = stage(100, 500, [raft, ground(0, 300)])
  _ = hold(edit play, right, 70)
  _ = hold(edit play, idle, 110)
  expect play.shadow().feet.x > 800
  while not play.step(right).has(:fell) {}
  expect play.shadow().feet == Point { x: 210, y: floor }
}

test "a thing that he lifts from a moving piece comes back with him, to the bank" {
  // He's blurred on the bank, so he can't be put back just as he was.
  var play = stage(160, 250, [raft, ground(0, 300)], props: [prop(:key, 450)])
  _ = hold(edit play, right, 33)
  _ = hold(edit play, shrink, 100)
  expect play.step(hand).has(:lifted(:key))
  while not play.step(right).has(:fell) {}
  expect play.props.carried?.thing == :key
  expect play.shadow().feet == Point { x: 160, y: floor } and play.shadow().height == 125
}

// The bell is at 100 to 150, and holds the shutter up for two seconds.
fn gatehouse(x: Int, depth: Depth) -> Play {
  home = Rect { left: 500, top: 240, right: 540, bottom: floor }
  track = Track { home, way: :upward, length: 300, drive: :bell(zone: zone(100, 150), time: 120) }
  stage(x, depth, [Piece { kind: :gate, rect: home, track }, ground(0, 1500)])
}

fn clearance(play: Play) -> Int { floor - play.scene.pieces[0].rect.bottom }

test "a bell holds its piece up while he touches it, and for its time afterward" {
  var play = gatehouse(199, 500)
  expect hold(edit play, idle, 500) == [:rang] and clearance(play) == 300
  _ = play.step(right)
  expect hold(edit play, idle, 119).is_empty() and clearance(play) == 300
  expect play.step(idle).is_empty() and clearance(play) == 294
  expect hold(edit play, idle, 500).is_empty() and clearance(play) == 0
}

test "touching the bell again restarts its time, even as the piece is coming down" {
  var play = gatehouse(199, 500)
  _ = play.step(right)
  _ = hold(edit play, idle, each(0, 60, 140))
  expect (play.step(Cue { walk: :left }) + play.step(right)) == [:rang]
  _ = hold(edit play, idle, 119)
  expect clearance(play) == 300
  _ = play.step(idle)
  expect clearance(play) == 294
}
