// How closely the drawing keeps to the box that the rules use. README.md gives these figures.
import ../rules/geometry { Point }
import ../rules/optics { Place, Shadow, farthest, nearest }
import ../rules/scene { Thing }
import ../tracing { Extent, outline }
import ./things { ThingShape }

// Every way that his limbs can be, however he's moved.
fn every_gait() -> List<Gait> {
  var found = Set.of([Gait {}]), next = 0
  while next < found.size {
    for (is_moving, is_astride) in [(false, false), (false, true), (true, false), (true, true)] {
      var gait = copy found.key_at(next)
      gait.advance(none, is_moving, is_astride)
      found.add(gait)
    }

    next += 1
  }

  found.into_list()
}

fn shadow_at(depth: Int) -> Shadow { Place.behind(Point { x: 0, y: 0 }, depth).shadow() }

// How far he's drawn past each side of his box, as a percentage of his height. He faces right.
fn overhang(pose: Pose) -> Extent {
  shadow = shadow_at(nearest)
  (height, box) = (F64(shadow.height), Extent.of(shadow.body()))
  scale = height / drawn_height
  drawn = Extent.around(outline(Prince.html(pose)))
  Extent {
    left: (box.left - drawn.left * scale) / height * 100.0,
    top: (box.top - drawn.top * scale) / height * 100.0,
    right: (drawn.right * scale - box.right) / height * 100.0,
    bottom: (drawn.bottom * scale - box.bottom) / height * 100.0,
  }
}

test "in every pose he fills his box, and overhangs it by no more than README.md says" {
  is_carrying = each(false, true)
  expect every_gait().size > 1000
  for gait in every_gait() {
    past = overhang(Pose(gait, is_carrying))
    expect -8.0 <= past.top <= 1.0
    expect -1.0 <= past.left <= 2.0
    expect -8.0 <= past.right <= 7.0
    expect -0.1 <= past.bottom <= 5.0
  }
}

test "standing still, he's as tall as his box and his feet are on the ground" {
  past = overhang(Pose(Gait {}, false))
  expect past.top.abs() <= 0.5 and past.bottom.abs() <= 1.5
}

test "a carried prop overhangs his box by at most 28 units in front and 12 above" {
  prop = Extent.around(outline(ThingShape.html(each(Thing.all))))
  poses = every_gait().map(gait => Pose(gait, true))
  for depth in nearest..=farthest {
    shadow = shadow_at(depth)
    if shadow.focus() != :sharp { continue }
    box = Extent.of(shadow.body())
    for pose in poses {
      // A prop doesn't turn round with him, so it has to be tried both ways.
      (ahead, y) = pose.hand_at((0.0, 0.0), F64(shadow.height) / drawn_height, 1.0)
      (behind, _) = pose.hand_at((0.0, 0.0), F64(shadow.height) / drawn_height, -1.0)
      expect box.left <= ahead + prop.left and ahead + prop.right <= box.right + 28.0
      expect box.left - 28.0 <= behind + prop.left and behind + prop.right <= box.right
      expect box.top - 12.0 <= y + prop.top and y + prop.bottom <= box.bottom
    }
  }
}

test "a prop stands on the point where the rules have it" {
  prop = Extent.around(outline(ThingShape.html(each(Thing.all))))
  expect prop.bottom.abs() <= 3.0 and -57.0 <= prop.top <= -40.0
  expect -29.0 <= prop.left <= -12.0 and 12.0 <= prop.right <= 29.0
}
