import ../tale { Chapter }
import ./geometry { Point, Rect }
import ./optics { Place }
import ./scene { Piece }
import ./track { Track }

test "a long pause is cut to half a second, and so is pushing at a wall" {
  var recording = Take(Chapter.palace.script().scene)
  for _ in 0..500 { _ = recording.step(Cue {}) }
  expect recording.cues.size == 30
  for _ in 0..500 { _ = recording.step(Cue { walk: :right }) }

  // He takes 30 ticks to reach the door, and 6 for his legs to come to rest.
  expect recording.cues.size == 30 + 30 + 6 + 30
}

test "recording changes nothing about how a scene plays" (
  chapter: Chapter,
  stretches: List<(Cue, u8)>,
) {
  var recording = Take(chapter.script().scene), plain = Play(chapter.script().scene)
  for (cue, ticks) in stretches {
    for _ in 0..ticks / 4 { expect recording.step(cue) == plain.step(cue) }
  }

  expect recording.play == plain
}

// He stands on a bank at the cloth's left edge, and the raft's round trip is 600 ticks.
fn riverside() -> Scene {
  home = Rect { left: 300, top: 540, right: 600, bottom: 570 }
  track = Track { home, way: :rightward, length: 500, drive: :shuttle(rest: 120, crossing: 180) }
  bank = Piece { kind: :ground, rect: Rect { left: 0, top: 540, right: 300, bottom: 1000 } }
  entrance = Place.behind(Point { x: 0, y: 540 }, 800)
  Scene { entrance, pieces: [bank, Piece { kind: :bridge, rect: home, track }] }
}

test "a wait of up to eighteen seconds is kept whole, and a longer one loses whole round trips" {
  (waited, kept) = each((700, 700), (1080, 1080), (1081, 481), (1680, 1080), (36_000, 600))
  cue = each(Cue {}, Cue { pull: :toward_cloth })
  var recording = Take(riverside())
  for _ in 0..waited { _ = recording.step(cue) }
  expect recording.cues.size == kept
}

test "pacing up and down isn't waiting, and none of it is cut" {
  var recording = Take(riverside())
  for tick in 0..3000 {
    _ = recording.step(Cue { walk: if tick / 30 % 2 == 0 { :right } else { :left } })
  }

  expect recording.cues.size == 3000
}
