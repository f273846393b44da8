// The pieces that the shadow can touch. They're drawn from the same list that the rules read.
import ./art/beasts
import ./art/masonry
import ./art/plants
import ./rules/geometry { Rect }
import ./rules/scene { Piece }

pub view Scenery(pieces: [Piece], done: Int) {
  for i, piece in pieces key i {
    if piece.kind is :tower | :crag { <path class="doorway" d={masonry.doorway(piece.rect)}/> }
  }
  for i, piece in pieces key i {
    <g class="piece {piece.kind.name}" class.off={not piece.is_on_stage(done)}>
      <CutOut piece={piece}/>
    </g>
  }
}

view CutOut(piece: Piece) {
  rect = piece.rect

  match piece.kind {
    :ground => <path d={masonry.ground(rect)}/>
    :tower => <path d={masonry.tower(rect)}/>
    :crag => <path d={masonry.crag(rect)}/>
    :gate => <path d={masonry.gate(rect)}/>
    :bridge => <path d={masonry.bridge(rect)}/>
    :step => <path d={masonry.drum(rect)}/>
    :thorns => <Thorns rect={rect}/>
    :elephant => <g transform={corner_of(rect)}><beasts.Elephant/></g>
    :tiger => <g transform={corner_of(rect)}><beasts.Tiger/></g>
    :heron => <g transform={corner_of(rect)}><beasts.Heron/></g>
  }
}

fn corner_of(rect: Rect) -> Text { "translate({rect.left} {rect.bottom})" }

view Thorns(rect: Rect) {
  briar = plants.briar(rect)

  <path class="stems" d={briar.stems}/>
  <path d={briar.spines}/>
}
