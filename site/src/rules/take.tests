import ../tale { Chapter }

test "a long pause is cut to half a second, and so is pushing at a wall" {
  var recording = Take(Chapter.palace.script().scene)
  for _ in 0..500 { _ = recording.step(Cue {}) }
  expect recording.cues.size == 30
  for _ in 0..500 { _ = recording.step(Cue { walk: :right }) }

  // He takes 30 ticks to reach the door, and 6 for his legs to come to rest.
  expect recording.cues.size == 30 + 30 + 6 + 30
}

test "recording changes nothing about how a scene plays" (
  chapter: Chapter,
  stretches: List<(Cue, u8)>,
) {
  var recording = Take(chapter.script().scene), plain = Play(chapter.script().scene)
  for (cue, ticks) in stretches {
    for _ in 0..ticks / 4 { expect recording.step(cue) == plain.step(cue) }
  }

  expect recording.play == plain
}
