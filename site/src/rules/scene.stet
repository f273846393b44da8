// What stands on the cloth in one scene, and where a shadow has room among it.
import ./geometry { Point, Rect, cloth_width }
import ./optics { Place, Shadow }

// Everything but thorns is solid. The other kinds differ only in how they're drawn.
pub type Kind = ground | tower | crag | thorns

pub data Piece { kind: Kind, rect: Rect }

pub data Scene { entrance: Place, pieces: List<Piece> }

pub fn Piece.stops(self, shadow: Shadow) -> Bool {
  @rect.overlaps(shadow.body()) and (@kind != :thorns or shadow.focus() != :misty)
}

pub fn Scene.obstacle(self, shadow: Shadow) -> Piece? {
  @pieces.first_where(piece => piece.stops(shadow))
}

pub fn Scene.has_room(self, shadow: Shadow) -> Bool {
  0 <= shadow.feet.x <= cloth_width and not @pieces.any(piece => piece.stops(shadow))
}

pub fn Scene.is_solid_at(self, point: Point) -> Bool {
  @pieces.any(piece => piece.kind != :thorns and piece.rect.has(point))
}
