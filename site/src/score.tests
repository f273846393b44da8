import ./rules/cue { Cue }
import ./tale { Chapter }

fn heard(edit play: Play, cue: Cue, ticks: Int) -> List<Note> {
  var notes = List<Note>()
  for _ in 0..ticks {
    before = copy play
    events = play.step(cue)
    notes.append(notes_between(before, play, events))
  }

  notes
}

expect [-5, 0, 2, 5].map(degree => Note { voice: :bar, degree }.frequency().round())
  == [110.0, 220.0, 294.0, 440.0]

test "growing runs down the scale, and standing still or pushing at a wall is silent" {
  var play = Play(Chapter.palace.script().scene)
  expect heard(edit play, Cue {}, 100).is_empty()
  expect heard(edit play, Cue { pull: :toward_lamp }, 100).map(note => note.degree)
    == [3, 2, 1, 0, -1]
  expect heard(edit play, Cue { walk: :right }, 30).size == 1
  expect heard(edit play, Cue { walk: :right }, 100).is_empty()
}

test "a gate's bell chimes once for each touch, and riding is silent" {
  var play = Play(Chapter.town.script().scene)
  _ = heard(edit play, Cue { walk: :left }, 60)
  expect heard(edit play, Cue {}, 100).all(note => note.voice != :chime)
  _ = heard(edit play, Cue { walk: :right }, 60)
  expect heard(edit play, Cue { walk: :left }, 60).filter(note => note.voice == :chime).size == 3

  var rider = Play(Chapter.river.script().scene)
  _ = heard(edit rider, Cue { walk: :right, pull: :toward_lamp }, 65)
    + heard(edit rider, Cue {}, 10)
  expect heard(edit rider, Cue {}, 300).is_empty() and rider.shadow().feet.x > 900
}
