// Writes cues as short text, to be saved. Each run of one cue is a letter and a count, as in
// "g40b12". A take may begin with the depth that he came on at, as in "250g40b12".
import ./cue { Cue, Pull, Side }
import ./optics { Depth }

// A short limit on a run means that damaged text can't ask for an endless performance.
const longest_run = 99
const letters = "abcdefghijklmnopqr"
const walks: List<Side?> = [none, :left, :right]
const pulls: List<Pull?> = [none, :toward_lamp, :toward_cloth]

// These are in the order of their letters, which saved journeys depend on.
const all_cues = List.filled_by(letters.size, i => Cue {
  walk: walks[i % 3],
  pull: pulls[i / 3 % 3],
  uses_hand: i >= 9,
})

pub fn write(cues: [Cue]) -> Text {
  var text = "", run = 0
  for i, cue in cues {
    run += 1
    if run < longest_run and cues.get(i + 1) == cue { continue }
    position = all_cues.find(cue) else panic("a cue has no letter")
    text.add("{Char(letters[position])}{run}")
    run = 0
  }

  text
}

pub fn read(text: Str) -> List<Cue>? {
  var cues = List<Cue>()
  for (cue, run) in try runs_in(text) { cues.grow_by(run, cue) }
  cues
}

pub fn write_take(depth: Depth?, cues: [Cue]) -> Text {
  if depth is some(number) { "{number}{write(cues)}" } else { write(cues) }
}

pub fn read_take(text: Str) -> (Depth?, List<Cue>)? {
  (depth, runs) = try cut_depth(text)
  (depth, try read(runs))
}

// How many cues `read_take` would give, without the memory that they'd take.
pub fn ticks_in(text: Str) -> Int? {
  (_, runs) = try cut_depth(text)
  (try runs_in(runs)).sum(((_, run)) => run)
}

fn cut_depth(text: Str) -> (Depth?, Str)? {
  end = text.bytes.skip(0, digits)
  if end == 0 { return (none, text) }
  depth = try Depth.of(try (try text.bytes[..end].utf8()).to_int())
  (some(depth), try text.bytes[end..].utf8())
}

fn runs_in(text: Str) -> List<(Cue, Int)>? {
  var runs = List<(Cue, Int)>(), at = 0
  while at < text.size {
    cue = all_cues[try letters.bytes.find(text[at])]
    end = text.bytes.skip(at + 1, digits)
    run = try (try text.bytes[at + 1..end].utf8()).to_int()
    if not (1 <= run <= longest_run) { return none }
    runs.push((cue, run))
    at = end
  }

  runs
}

const digits = ascii_set("0123456789")

expect write([Cue {}, Cue {}, Cue { walk: :right, pull: :toward_lamp }, Cue { uses_hand: true }])
  == "a2f1j1"

expect write(List.filled(200, Cue { walk: :left })) == "b99b99b2"

expect ["a", "a0", "a100", "z1", "1", "a1é", "a99999999999999999999"].all(
  text => read(text) is none
)

test "whatever is written reads back" (cues: List<Cue>) {
  expect read(write(cues)) == cues and ticks_in(write(cues)) == cues.size
}

expect write_take(250, [Cue {}, Cue {}]) == "250a2" and write_take(none, [Cue {}]) == "a1"

expect ["249a1", "801a1", "0a1", "-250a1", "250 a1", "250é", "99999999999999999999a1"].all(
  text => read_take(text) is none and ticks_in(text) is none
)

test "a take reads back with its depth, or with none" (depth: Depth?, cues: List<Cue>) {
  written = write_take(depth, cues)
  expect read_take(written) == (depth, cues) and ticks_in(written) == cues.size
}

test "no text can ask for more than fifty ticks a letter" (text: Text) {
  expect (read(text)?.size else 0) <= text.size * 50
}
