// A shadow play has no curtain. Between scenes, a leaf-shaped fan is drawn toward the lamp until
// its shadow covers the cloth.
import math { pi }
import ./art/lace { curve, rosette }
import ./art/masonry { arch }
import ./tale { Chapter }

fn fan() -> Text {
  var path = "M0-290C40-190 190-90 190 70C190 140 130 160 120 220H8V330H-8V220H-120"
    + "C-130 160-190 140-190 70C-190-90-40-190 0-290Z"
  path.add(arch((0.0, 200.0), 30.0, 90.0) + rosette((0.0, -190.0), 20.0))
  for side in [-1.0, 1.0] {
    path.add(
      curve((side * 20.0, -220.0), (side * 260.0, 40.0), (side * 106.0, 200.0)).dots(26, 4.0)
    )
    path.add(rosette((side * 70.0, 160.0), 24.0))
    for tier in 0..5 {
      y = 84.0 - F64(tier) * 52.0
      reach = side * (134.0 - F64(tier) * 25.0)
      bough = curve((side * 16.0, y), (reach * 0.7, y + 8.0), (reach, y - 14.0))
      path.add(bough.leaves(6 - tier, 36.0, -pi / 2.0, -pi / 2.0 + side * 0.3))
    }
  }

  path
}

pub view Curtain(chapter: Chapter, is_opening: Bool, is_closing: Bool) {
  <div class="curtain" class.opening={is_opening} class.closing={is_closing} aria-hidden="true">
    <svg class="fan" viewBox="-200 -300 400 630"><path fill-rule="evenodd" d={fan()}/></svg>
    <div class="blackout">
      <small>"Scene {chapter.number()}"</small>
      <strong>{chapter.title}</strong>
    </div>
  </div>
}
