import ./geometry { Point, Rect }
import ./play { Play }
import ./scene { Piece, Scene }

test "on open ground he ends up under the pointer, and then keeps still" (right: i8, down: i8) {
  ground = Piece { kind: :ground, rect: Rect { left: -200, top: 540, right: 1700, bottom: 1000 } }
  var play = Play(Scene { entrance: Place.behind(Point { x: 750, y: 540 }, 500), pieces: [ground] })
  target = dragged(play.place, right, down)
  for _ in 0..300 { _ = play.step(cue_toward(play.place, target)) }
  expect cue_toward(play.place, target) == Cue {}

  // The puppet began 155 above the flame, and his reach is from 77.5 to 248.
  expect (play.place.across / 1000 - right).abs() <= 5
  expect (play.place.up / 1000 - (155 - Int(down)).clamp(77, 248)).abs() <= 4
}
