// Helpers that trace the outlines in a view's SVG, so that a test can ask where the ink really is.
// They panic at anything they can't follow, so no shape is left out unnoticed.
import html
import markup { Html }
import math { tau }
import ./art/lace { Spot }
import ./rules/geometry { Rect }

// The points along a path are no more than about this far apart.
const spacing = 4.0

pub data Extent { left: F64, top: F64, right: F64, bottom: F64 }

pub fn Extent.around(spots: [Spot]) -> Extent {
  (x, y) = spots.first() else panic("nothing is drawn")
  var extent = Extent { left: x, top: y, right: x, bottom: y }
  for spot in spots {
    extent.left = min(extent.left, spot.0)
    extent.top = min(extent.top, spot.1)
    extent.right = max(extent.right, spot.0)
    extent.bottom = max(extent.bottom, spot.1)
  }

  extent
}

pub fn Extent.of(rect: Rect) -> Extent {
  Extent {
    left: F64(rect.left),
    top: F64(rect.top),
    right: F64(rect.right),
    bottom: F64(rect.bottom),
  }
}

pub fn Extent.is_near(self, other: Extent, tolerance: F64) -> Bool {
  @left.is_near(other.left, tolerance)
    and @top.is_near(other.top, tolerance)
    and @right.is_near(other.right, tolerance)
    and @bottom.is_near(other.bottom, tolerance)
}

// Points along the edge of every shape, leaving out any element that has the class `except`.
pub fn outline(picture: Html, except: Str = "") -> List<Spot> {
  var spots = List<Spot>(), open = List<html.Tag>()
  for token in html.tokens(picture.text()) {
    match token {
      :start(tag) => open.push(tag)
      :end(_) => {
        if not open.any(tag => (tag.get("class") else "").words().list().has(except)) {
          spots.append(placed(edge_of(open[open.size - 1]), open))
        }

        _ = open.pop()
      }
      :text(_) | :comment(_) => {}
    }
  }

  spots
}

fn edge_of(tag: html.Tag) -> List<Spot> {
  match tag.name {
    "g" => []
    "path" => along_path(tag.get("d") else "")
    "circle" => around_ellipse(tag, number(tag, "r"), number(tag, "r"))
    "ellipse" => around_ellipse(tag, number(tag, "rx"), number(tag, "ry"))
    else => panic("there's no way to trace a {tag.name}")
  }
}

fn number(tag: html.Tag, name: Str) -> F64 { numbers_in(tag.get(name) else "0")[0] }

fn around_ellipse(tag: html.Tag, across: F64, down: F64) -> List<Spot> {
  List.filled_by(64, i => {
    angle = tau * F64(i) / 64.0
    (number(tag, "cx") + across * angle.cos(), number(tag, "cy") + down * angle.sin())
  })
}

// The innermost transform is applied first.
fn placed(take spots: List<Spot>, tags: [html.Tag]) -> List<Spot> {
  for _, tag in reverse tags {
    for step in (tag.get("transform") else "").split(')').list().reversed() {
      (name, some(arguments)) = step.trim().cut('(') else continue
      spots = match (name, numbers_in(arguments)) {
        ("translate", [x, y]) => spots.map(it => (it.0 + x, it.1 + y))
        ("scale", [x]) => spots.map(it => (it.0 * x, it.1 * x))
        ("scale", [x, y]) => spots.map(it => (it.0 * x, it.1 * y))
        ("rotate", [degrees]) => {
          (sin, cos) = (degrees.to_radians().sin(), degrees.to_radians().cos())
          spots.map(it => (it.0 * cos - it.1 * sin, it.0 * sin + it.1 * cos))
        }
        else => panic("there's no way to trace {step})")
      }
    }
  }

  spots
}

fn numbers_in(text: Str) -> List<F64> {
  text
    .replace("-", " -")
    .replace("e -", "e-")
    .words()
    .list()
    .map(word => word.to_float() else panic("{word} isn't a number"))
}

const commands = ascii_set("MLHVCSQTAZmlhvcsqtaz")

// `handle` is the last control point, which a smooth curve mirrors.
type Pen {
  at: Spot = (0.0, 0.0),
  start: Spot = (0.0, 0.0),
  handle: Spot = (0.0, 0.0),
  spots: List<Spot> = [],
}

fn along_path(path: Str) -> List<Spot> {
  var pen = Pen {}, from = 0
  while from < path.size {
    to = from + 1 + (path.bytes[from + 1..].find_in(commands) else path.size - from - 1)
    pen.follow(path[from], numbers_in(path.bytes[from + 1..to].utf8_lossy()))
    from = to
  }

  pen.spots
}

fn Pen.follow(edit self, command: u8, numbers: [F64]) {
  is_relative = command is 'a'..='z'
  (dx, dy) = if is_relative { copy @at } else { (0.0, 0.0) }
  mirrored = (2.0 * @at.0 - @handle.0, 2.0 * @at.1 - @handle.1)
  match (if is_relative { command - 32 } else { command }, numbers) {
    ('M', [x, y]) => {
      @at = (dx + x, dy + y)
      @start = @at
    }
    ('L', [x, y]) => @curve([(dx + x, dy + y)])
    ('H', [x]) => @curve([(dx + x, @at.1)])
    ('V', [y]) => @curve([(@at.0, dy + y)])
    ('Z', []) => @curve([@start])
    ('Q', [a, b, x, y]) => @curve([(dx + a, dy + b), (dx + x, dy + y)])
    ('T', [x, y]) => @curve([mirrored, (dx + x, dy + y)])
    ('C', [a, b, c, d, x, y]) => @curve([(dx + a, dy + b), (dx + c, dy + d), (dx + x, dy + y)])
    ('S', [c, d, x, y]) => @curve([mirrored, (dx + c, dy + d), (dx + x, dy + y)])
    ('A', [radius, other, _, large, clockwise, x, y]) if radius == other =>
      @arc(radius, large == 1.0, clockwise == 1.0, (dx + x, dy + y))
    else => panic("there's no way to trace {Char(command)} with {numbers.size} numbers")
  }
}

// A Bézier curve of any degree, which with one point is a straight line.
fn Pen.curve(edit self, rest: [Spot]) {
  var controls: List<Spot> = [@at], length = 0.0
  controls.extend(rest)
  for i, spot in rest {
    length += (spot.0 - controls[i].0).hypot(spot.1 - controls[i].1)
  }

  steps = steps_in(length)
  for step in 0..=steps { @spots.push(point_on(controls, F64(step) / F64(steps))) }
  @handle = controls[controls.size - 2]
  @at = controls[controls.size - 1]
}

fn point_on(controls: [Spot], t: F64) -> Spot {
  if controls.size == 1 { return controls[0] }
  (a, b) = (point_on(controls[..controls.size - 1], t), point_on(controls[1..], t))
  (a.0 + (b.0 - a.0) * t, a.1 + (b.1 - a.1) * t)
}

fn Pen.arc(edit self, least_radius: F64, is_large: Bool, is_clockwise: Bool, to: Spot) {
  (right, down) = (to.0 - @at.0, to.1 - @at.1)
  chord = right.hypot(down)
  radius = max(least_radius, chord / 2.0)
  side = if is_large == is_clockwise { -1.0 } else { 1.0 }
  offset = side * max(radius * radius - chord * chord / 4.0, 0.0).sqrt() / chord
  (x, y) = (@at.0 + right / 2.0 - down * offset, @at.1 + down / 2.0 + right * offset)
  first = (@at.1 - y).atan2(@at.0 - x)
  clockwise_turn = ((to.1 - y).atan2(to.0 - x) - first).floor_mod(tau)
  turn = if is_clockwise { clockwise_turn } else { clockwise_turn - tau }
  steps = steps_in(turn.abs() * radius)
  for step in 0..=steps {
    angle = first + turn * F64(step) / F64(steps)
    @spots.push((x + radius * angle.cos(), y + radius * angle.sin()))
  }

  @at = to
}

fn steps_in(length: F64) -> Int { (length / spacing).ceil().to_int_clamped(2, 10_000) }

test "a path is traced along its curves, and not through their control points" {
  (path, left, top, right, bottom) = each(
    ("M10 20h30V-5l-50 1Z", -10.0, -5.0, 40.0, 20.0),
    ("M0 0Q50-100 100 0T200 0", 0.0, -50.0, 200.0, 50.0),
    ("M0 0C0 100 90 100 90 0s60-100 60 0", 0.0, -75.0, 150.0, 75.0),
    ("M0 0a50 50 0 0 1 100 0", 0.0, -50.0, 100.0, 0.0),
    ("M0 0A50 50 0 1 0 60 0", -20.0, 0.0, 80.0, 90.0),
  )

  expect Extent.around(along_path(path)).is_near(Extent { left, top, right, bottom }, 0.2)
}

test "transforms apply from the inside out, and an excepted class is left out" {
  picture: Html = `
    <g transform="translate(100 0) scale(2)">
      <path transform="rotate(90)" d="M0 0H10V5"></path>
      <g class="far away"><circle r="500"></circle></g>
    </g>
    `

  traced = Extent.around(outline(picture, except: "away"))
  expect traced.is_near(Extent { left: 90.0, top: 0.0, right: 100.0, bottom: 20.0 }, 0.01)
}
