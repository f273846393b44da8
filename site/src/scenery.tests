// How closely each cut-out keeps to the box that the rules use. README.md gives these figures.
import ./art/lace { Spot }
import ./search { roaming }
import ./tale { Chapter }
import ./tracing { Extent, outline }
import ./walkthrough { turning_points }

// A crag spreads out above this level.
const brow = 110.0

// A doorway is dyed, and he walks in front of it.
// A piece that moves is cut out afresh where it has got to.
pub fn ink_of(piece: Piece) -> List<Spot> {
  outline(Scenery.html([Piece { ..piece, track: none }], 0), except: "doorway")
}

// How far each kind may be drawn past its box: at the sides, above and below.
table trimmings(kind: Kind) -> (F64, F64, F64) {
  :ground or :gate or :ferry or :peacock or :portcullis or :lift or :roof or :nurse => (0.0, 0.0, 0.0)
  :step               => (1.0, 0.0, 0.0)
  :bridge             => (0.0, 0.0, 18.0)
  :tower              => (0.0, 150.0, 0.0)
  :crag               => (5.0, 0.0, 0.0)
  :thorns             => (32.0, 42.0, 0.0)
  :elephant or :heron => (10.0, 0.0, 0.0)
  :tiger              => (0.0, 34.0, 0.0)
}

// This is negative if the spot is outside the box.
fn depth_in(box: Extent, spot: Spot) -> F64 {
  min(min(spot.0 - box.left, box.right - spot.0), min(spot.1 - box.top, box.bottom - spot.1))
}

test "every piece is drawn out to each side of its box, and no farther than its trimmings" {
  for piece in each(Chapter.all).script().scene.pieces {
    (box, ink) = (Extent.of(piece.rect), ink_of(piece))
    whole = Extent.around(ink)
    trunk = Extent.around(ink.filter(spot => piece.kind != :crag or spot.1 >= brow))
    (beside, above, below) = trimmings(piece.kind)
    expect -7.0 <= (box.left - trunk.left).round() <= beside
    expect -7.0 <= (trunk.right - box.right).round() <= beside
    expect -7.0 <= (box.top - whole.top).round() <= above
    expect -7.0 <= (whole.bottom - box.bottom).round() <= below
  }
}

test "wherever he can get to, only a trimming reaches into his box" {
  set_time_limit(120s)
  for play in turning_points(each(Chapter.all)) {
    shadows = roaming(play)
    expect shadows.any(shadow => shadow.height == 400)
    for piece in play.scene.pieces.filter(it => it.is_on_stage(play.done)) {
      // The rules are proved to keep him out of the piece's own box.
      strays = ink_of(piece).filter(spot => depth_in(Extent.of(piece.rect), spot) < 0.0)
      boxes = shadows
        .filter(shadow => piece.kind != :thorns or shadow.focus() != :misty)
        .map(shadow => Extent.of(shadow.body()))

      for spot in strays {
        deepest = boxes.map(box => depth_in(box, spot)).max() else panic("he got nowhere")
        expect deepest <= (if piece.kind == :thorns { 13.0 } else { 6.0 })
      }
    }
  }
}
