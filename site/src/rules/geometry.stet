// Points and rectangles on the cloth. As in SVG, x grows to the right and y grows downward.

pub const cloth_width = 1500
pub const cloth_height = 620

pub data Point { x: Int, y: Int }
pub data Rect { left: Int, top: Int, right: Int, bottom: Int }

pub fn Rect.width(self) -> Int { @right - @left }
pub fn Rect.height(self) -> Int { @bottom - @top }

// Rectangles that only share an edge don't overlap, so one can stand on another.
pub fn Rect.overlaps(self, other: Rect) -> Bool {
  @left < other.right and other.left < @right and @top < other.bottom and other.top < @bottom
}

pub fn Rect.has(self, point: Point) -> Bool {
  @left <= point.x < @right and @top <= point.y < @bottom
}

pub fn Rect.moved(self, right: Int, down: Int) -> Rect {
  Rect { left: @left + right, top: @top + down, right: @right + right, bottom: @bottom + down }
}

pub fn Rect.widened(self, margin: Int) -> Rect {
  Rect {
    left: @left - margin,
    top: @top - margin,
    right: @right + margin,
    bottom: @bottom + margin,
  }
}

// The claims about scenery all lean on `overlaps`, so this checks it against its plain meaning.
pub proof fn apart_means_no_shared_point(a: Rect, b: Rect, point: Point) {
  claim if a.has(point) and b.has(point) { a.overlaps(b) }
}
