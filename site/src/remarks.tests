import ./rules/optics { Focus }

// test/screens.mjs finds room on a phone for words of these lengths, so longer ones have to go
// there.
test "no line, hint or remark is longer than those that are tried on phones" (event: Event) {
  for chapter in Chapter.all {
    script = chapter.script()
    expect script.lines().all(line => line.char_count() <= 103)
    expect script.passages.all(passage => passage.hint.char_count() <= 107)
    expect (remark_on(event, chapter) else "").char_count() <= 86
  }

  expect Focus.all.all(focus => power_of(focus).char_count() <= 42)
}
