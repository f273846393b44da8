import json { Json }
import ./rules/optics { Focus }

// test/screens.mjs finds room on every phone for these words, so a longer one has to go in this
// file.
const longest_words: [u8] = embed "../../test/longest_words.json"

data Longest { line: Text, hint: Text, remark: Text, power: Text }
Longest is Json

test "no line, hint or remark is longer than those that are tried on phones" (event: Event) {
  longest = json.decode<Longest>(longest_words)
  for chapter in Chapter.all {
    script = chapter.script()
    expect script.lines().all(line => is_no_longer(line, longest.line))
    expect script.passages.all(passage => is_no_longer(passage.hint, longest.hint))
    expect is_no_longer(remark_on(event, chapter) else "", longest.remark)
  }

  expect Focus.all.all(focus => is_no_longer(power_of(focus), longest.power))
}

fn is_no_longer(words: Str, limit: Str) -> Bool { words.char_count() <= limit.char_count() }
