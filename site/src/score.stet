// The music, which is made by the prince himself. His footsteps play a tune, and the larger his
// shadow is, the lower it sounds.
import ./rules/cue { Event }
import ./rules/gait { ticks_a_stride }
import ./rules/play { Play }

// `degree` counts up a five-note scale, and `delay` is in seconds.
pub data Note { voice: Voice, degree: Int, delay: F64 = 0.0 }

// `overtone` is how many times higher the second partial is. Bronze isn't harmonic.
pub table Voice | volume: F64 | seconds: F64 | overtone: F64 {
  bar           | 0.06        | 0.9          | 2.76
  chime         | 0.09        | 1.6          | 3.01
  gong          | 0.22        | 4.0          | 2.02
  knock         | 0.12        | 0.12         | 1.6
}

const semitones = [0, 2, 5, 7, 9]
const tune = [0, 2, 1, 3, 2, 4, 3, 1]

pub fn Note.frequency(self) -> F64 {
  220.0 * (F64(@degree.floor_div(5)) + F64(semitones[@degree.floor_mod(5)]) / 12.0).exp2()
}

pub fn notes_between(before: Play, after: Play, events: [Event]) -> List<Note> {
  var notes = events.flat_map(flourish)
  if register(after) != register(before) {
    notes.push(Note { voice: :bar, degree: register(after) })
  } else if after.gait.beat % (ticks_a_stride / 2) == ticks_a_stride / 4 {
    step = tune[(after.shadow().feet.x / 45).floor_mod(tune.size)]
    notes.push(Note { voice: :bar, degree: register(after) + step })
  }

  notes
}

// This falls by one degree for each 35 that the shadow grows.
fn register(play: Play) -> Int { 10 - play.shadow().height / 35 }

// Being stopped happens at every tick that a key is held, so it's silent.
fn flourish(event: Event) -> List<Note> {
  match event {
    :errand_done => [Note { voice: :gong, degree: -5 }] + run(:chime, [5, 7, 8, 10])
    :lifted(_) | :swapped(_, _) => run(:chime, [8, 10])
    :put_down(_) | :nothing_in_reach | :too_blurred_to_lift(_) => run(:knock, [0])
    :let_slip(_) => run(:knock, [7, 4, 0])
    :rang => run(:chime, [12, 10, 12])
    :fell => run(:knock, [2, -2])
    :too_tall | :too_short | :barred | :no_room_to_grow | :caught_by_thorns | :held_by_thorns => []
    :about_to_slip(_) | :not_wanted(_) | :in_the_way => []
    :rode(_) | :holding_up(_) | :too_tall_to_ride(_) => []
  }
}

fn run(voice: Voice, degrees: [Int]) -> List<Note> {
  List.filled_by(degrees.size, i => Note { voice, degree: degrees[i], delay: F64(i) * 0.11 })
}
