// The pieces that the shadow can touch. They're drawn from the same list that the rules read.
import ./art/beasts
import ./art/machines
import ./art/masonry
import ./art/plants
import ./landmarks { GateBell }
import ./rules/geometry { Rect }
import ./rules/scene { Kind, Piece }

pub view Scenery(pieces: [Piece], done: Int) {
  for i, piece in pieces key i {
    if piece.kind is :tower | :crag { <path class="doorway" d={masonry.doorway(piece.rect)}/> }
  }
  for i, piece in pieces key i {
    if piece.track is none {
      <Standing kind={piece.kind} rect={piece.rect} is_on_stage={piece.is_on_stage(done)}/>
    }
  }
}

// A moving piece is cut out once, where it begins. It's put in its place with no transition, so
// that it's right at whatever moment the play is wound to.
pub view Machinery(pieces: [Piece], done: Int) {
  for i, piece in pieces key i {
    track = piece.track else continue
    (right, down) = (piece.rect.left - track.home.left, piece.rect.top - track.home.top)

    if track.drive is :bell(zone, time) { <GateBell zone={zone} ticks_since={time - track.clock}/> }
    <g class="carriage" transform="translate({right} {down})">
      <Rigging kind={piece.kind} rect={track.home}/>
      <Standing kind={piece.kind} rect={track.home} is_on_stage={piece.is_on_stage(done)}/>
    </g>
  }
}

view Rigging(kind: Kind, rect: Rect) {
  if kind == :ferry { <path class="rigging" d={machines.sail(rect)}/> }
  if kind == :lift { <path class="rigging" d={machines.cage(rect)}/> }
}

view Standing(kind: Kind, rect: Rect, is_on_stage: Bool) {
  <g class="piece {kind.name}" class.off={not is_on_stage}><CutOut kind={kind} rect={rect}/></g>
}

view CutOut(kind: Kind, rect: Rect) {
  match kind {
    :ground => <path d={masonry.ground(rect)}/>
    :tower => <path d={masonry.tower(rect)}/>
    :crag => <path d={masonry.crag(rect)}/>
    :gate => <path d={masonry.gate(rect)}/>
    :bridge => <path d={masonry.bridge(rect)}/>
    :step => <path d={masonry.drum(rect)}/>
    :thorns => if rect.top > 0 {
      <Thorns briar={plants.briar(rect)}/>
    } else {
      <Creeper rect={rect}/>
    }
    :elephant => <g transform={corner_of(rect)}><beasts.Elephant/></g>
    :tiger => <g transform={corner_of(rect)}><beasts.Tiger/></g>
    :heron => <g transform={corner_of(rect)}><beasts.Heron/></g>
    :ferry => <path d={machines.ferry(rect)}/>
    :portcullis => <path d={machines.portcullis(rect)}/>
    :lift => <path d={machines.lift(rect)}/>
    :roof => <path d={masonry.roof(rect)}/>
    :nurse => <g transform={corner_of(rect)}><beasts.Nurse/></g>
    :peacock => <g transform={corner_of(rect)}><beasts.Peacock/></g>
  }
}

fn corner_of(rect: Rect) -> Text { "translate({rect.left} {rect.bottom})" }

// Thorns that hang from the top of the cloth are two briars upside down. All their stems come low,
// so that there's plainly no ducking under.
view Creeper(rect: Rect) {
  inner = Rect { ..rect, left: rect.left + 5, right: rect.right - 5 }
  briar = plants.briar(inner, raggedness: 12.0, headroom: 54.0)

  <g transform="translate(0 {rect.bottom}) scale(1 -1)"><Thorns briar={briar}/></g>
  <g transform="translate({rect.left + rect.right} {rect.bottom}) scale(-1)">
    <Thorns briar={briar}/>
  </g>
}

view Thorns(briar: plants.Briar) {
  <path class="stems" d={briar.stems}/>
  <path d={briar.spines}/>
}
