// The pieces that the shadow can touch. They're drawn from the same list that the rules read.
import ./art/masonry
import ./art/plants
import ./rules/geometry { Rect }
import ./rules/scene { Piece }

pub view Scenery(pieces: [Piece], done: Int) {
  for i, piece in pieces key i {
    if piece.kind is :tower | :crag { <path class="doorway" d={masonry.doorway(piece.rect)}/> }
  }
  for i, piece in pieces key i {
    <g class="piece {piece.kind.name}" class.off={not piece.is_on_stage(done)}>
      <CutOut piece={piece}/>
    </g>
  }
}

view CutOut(piece: Piece) {
  rect = piece.rect

  match piece.kind {
    :ground => <path d={masonry.ground(rect)}/>
    :tower => <path d={masonry.tower(rect)}/>
    :crag => <path d={masonry.crag(rect)}/>
    :gate => <path d={masonry.gate(rect)}/>
    :bridge => <path d={masonry.bridge(rect)}/>
    :step => <path d={masonry.drum(rect)}/>
    :thorns => <Thorns rect={rect}/>
    :elephant | :tiger | :heron => <rect
      x={rect.left}
      y={rect.top}
      width={rect.width()}
      height={rect.height()}
    />
  }
}

view Thorns(rect: Rect) {
  briar = plants.briar(rect)

  <path class="stems" d={briar.stems}/>
  <path d={briar.spines}/>
}
