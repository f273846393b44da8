import ./rules/cue { Cue }
import ./tale { Chapter }

fn heard(edit play: Play, cue: Cue, ticks: Int) -> List<Note> {
  var notes = List<Note>()
  for _ in 0..ticks {
    before = copy play
    events = play.step(cue)
    notes.append(notes_between(before, play, events))
  }

  notes
}

expect [-5, 0, 2, 5].map(degree => Note { voice: :bar, degree }.frequency().round())
  == [110.0, 220.0, 294.0, 440.0]

test "growing runs down the scale, and standing still or pushing at a wall is silent" {
  var play = Play(Chapter.palace.script().scene)
  expect heard(edit play, Cue {}, 100).is_empty()
  expect heard(edit play, Cue { pull: :toward_lamp }, 100).map(note => note.degree)
    == [3, 2, 1, 0, -1]
  expect heard(edit play, Cue { walk: :right }, 30).size == 1
  expect heard(edit play, Cue { walk: :right }, 100).is_empty()
}
