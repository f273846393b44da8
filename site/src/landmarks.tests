import ./search { roaming }
import ./tracing { Extent, outline }
import ./walkthrough { turning_points }

test "the bell and the great lamp are drawn around the places where he has to touch them" {
  (chapter, errand) = each((Chapter.gorge, 0), (Chapter.summit, 1), (Chapter.summit, 2))
  zone = Extent.of(chapter.script().scene.errands[errand].zone)
  drawn = Extent.around(outline(Landmarks.html(chapter, errand)))
  expect 0.0 <= zone.left - drawn.left <= 70.0 and 0.0 <= drawn.right - zone.right <= 70.0
  expect drawn.top <= zone.top and drawn.bottom.is_near(zone.bottom, 3.0)
}

test "a gate's bell is drawn around the place where he has to touch it" {
  for piece in each(Chapter.all).script().scene.pieces {
    some(:bell(zone, time)) = piece.track?.drive else continue
    spots = outline(GateBell.html(zone, time)).filter(spot => spot.1 >= F64(zone.top))
    expect Extent.around(spots).is_near(Extent.of(zone), 8.0)
  }
}

test "the gorge's bell and the great lamp aren't solid, so he can stand in the middle of either at full size" {
  chapter = each(Chapter.gorge, Chapter.summit)
  drawn = Extent.around(outline(Landmarks.html(chapter, 1)))
  expect roaming(turning_points(chapter)[1]).any(
    shadow => shadow.height == 400
      and F64(shadow.feet.x).is_near((drawn.left + drawn.right) / 2.0, 10.0)
      and F64(shadow.body().top) < drawn.bottom
  )
}

test "no other scene has a landmark" {
  drawn = Chapter.all.filter(chapter => not outline(Landmarks.html(chapter, 0)).is_empty())
  expect drawn == [:gorge, :summit]
}
