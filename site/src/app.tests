import test_tabs { css, open_tab, role, wait }
import ./puppeteer {
  begin, begin_at, hold, open_quietly, play_moves, play_scene, remark, return_with, shadow_height,
  shadow_x, title,
}
import ./tale { Chapter }
import ./walkthrough { moves_for, takes }

with test_tabs

test "the prince grows and shrinks behind the title, and keys don't move him there" {
  tab = open_tab("/")
  expect title(tab) == "The Prince and the Lamp" and tab.is_focused("Begin")
  hold(tab, "right", 2s)
  expect shadow_height(tab) == 400.0 and shadow_x(tab) == 230.0
  wait(3s)
  expect shadow_height(tab) == 125.0
}

test "he can't be moved until the curtain has lifted" {
  tab = open_quietly()
  tab.press("space")
  hold(tab, "right", 900ms)
  expect title(tab) == "The Little Door" and shadow_x(tab) == 230.0
  hold(tab, "right", 500ms)
  expect shadow_x(tab) > 300.0
}

test "finishing a scene opens the next, and that's remembered after a reload" {
  tab = begin()
  expect tab.is_disabled("Scene 2")
  play_scene(tab, :palace)
  expect title(tab) == "The Elephant’s Toll"
  expect tab.is_enabled("Scene 2") and tab.is_disabled("Scene 3")
  tab.reload()
  tab.click("Go on to scene 2")
  expect title(tab) == "The Elephant’s Toll" and shadow_x(tab) == 130.0
}

test "README.md's example finishes scene 1, though each key is held a little too long or short" {
  error = Duration.from_ms(each(-300, 0, 300))
  tab = begin()
  for (key, time) in [
    ("up", 2s),
    ("right", 3s),
    ("down", 2s),
    ("right", 2s),
    ("up", 2s),
    ("right", 3s),
  ] {
    hold(tab, key, time + error)
    expect not remark(tab).contains("fish him out")
  }

  wait(1s)
  expect title(tab) == "The Elephant’s Toll"
}

test "starting a scene again puts everything back, and Space then lifts as usual" {
  tab = return_with(takes()[..1])
  tab.click("Go on to scene 2")
  for _ in 0..2 {
    wait(1100ms)
    play_moves(tab, :orchard, [:grow(220), :right(380), :lift])
    expect tab.count(css(".carried")) == 1
    tab.click("Start this scene again")
    expect tab.count(css(".carried")) == 0 and shadow_x(tab) == 130.0
  }
}

test "choosing a scene while the curtain is closing isn't undone when it has closed" {
  tab = begin()
  play_moves(tab, :palace, moves_for(:palace))
  hold(tab, "right", 100ms)
  expect tab.count(css(".closing")) == 1
  tab.click("Scene 1")
  wait(2s)
  expect title(tab) == "The Little Door" and tab.count(css(".closing")) == 0
  expect tab.is_enabled("Scene 2")
}

test "playing an early scene again keeps the later ones" {
  tab = return_with(takes()[..4])
  tab.click("Go on to scene 5")
  tab.click("Scene 1")
  wait(1100ms)
  play_scene(tab, :palace)
  tab.click("Back to the title")
  expect tab.is_visible("Go on to scene 5")
}

test "a damaged journey goes on from its last whole scene" {
  tab = return_with([takes()[0], "c5", takes()[2]])
  expect tab.is_visible("Go on to scene 2")
  tab.store(:local, "prince-and-lamp", "not JSON")
  tab.reload()
  expect tab.is_visible("Begin")
}

test "the journey goes on when the browser can't save it" {
  tab = begin()
  tab.set_storage_full(true)
  play_scene(tab, :palace)
  play_scene(tab, :orchard)
  expect title(tab) == "The Thorn Wood" and tab.is_enabled("Scene 3")
}

test "two tabs that finish different scenes both keep their takes" {
  one = return_with(takes()[..1])
  other = open_tab("/")
  one.click("Go on to scene 2")
  other.click("Go on to scene 2")
  other.click("Scene 1")
  wait(1100ms)
  play_scene(one, :orchard)
  play_scene(other, :palace)
  other.reload()
  expect other.is_visible("Go on to scene 3")
}

test "the sound stays off after a reload, and its button doesn't keep the Space key" {
  tab = open_tab("/")
  tab.click("Begin")
  wait(1100ms)
  hold(tab, "down", 500ms)
  expect tab.browser_messages().is_empty()
  tab.click("Turn the sound off")
  tab.press("space")
  wait(100ms)
  expect tab.is_visible("There’s nothing within his reach.")
  tab.reload()
  expect tab.is_visible("Turn the sound on")
}

test "Space presses a button that has been tabbed to" {
  tab = begin()
  tab.press_in("Back to the title", "space")
  expect title(tab) == "The Prince and the Lamp"
}

test "after a stray Tab, he walks on and Space still lifts" {
  tab = begin_at(:well)
  tab.press("tab")
  play_moves(tab, :well, [:shrink(153), :right(260), :lift])
  expect title(tab) == "The Heron’s Well" and tab.count(css(".carried .jar")) == 1
}

test "while he's being moved, Space is his, whichever button has been tabbed to" {
  set_time_limit(120s)
  key = each("left", "d", "up", "s")
  is_held_first = each(false, true)
  tab = return_with(takes())
  tab.click("Perform again")
  wait(1100ms)
  for tabs in 1..=tab.count(css("header button")) {
    if is_held_first { tab.key_down(key) }
    for _ in 0..tabs { tab.press("tab") }
    if not is_held_first { tab.key_down(key) }
    tab.press("space")
    tab.key_up(key)
    wait(50ms)
    expect tab.is_visible("There’s nothing within his reach.") and tab.is_focused(css("main"))
  }
}

test "tabbing to the button that starts a scene again says what it does" {
  tab = begin()
  for _ in 0..3 { tab.press("tab") }
  wait(1s)
  expect tab.is_focused(role(:button, "Start this scene again"))
  expect tab.count(role(:tooltip), showing: "Start this scene again") == 1
}

test "in every room, the keyboard is told all that a resting pointer is" {
  scenes = Chapter.all.map(chapter => Text(chapter.title))
  (way_in, tips): (Text?, List<Text>) = each(
    (none, []),
    ("Watch your play", ["Back to the title"]),
    (
      "Perform again",
      ["Back to the title"] + scenes + ["Start this scene again", "Watch your play"],
    ),
  )

  tab = return_with(takes(Chapter.all.size))
  if way_in is some(label) { tab.click(label) }

  // A browser shows a title to the mouse alone.
  expect tab.count(css("body [title], svg title")) == 0
  expect tab.count(css("header button")) == tips.size + 1
  tab.focus(css("main"))
  for tip in tips + ["Turn the sound on"] {
    tab.press("tab")
    wait(500ms)
    expect tab.texts(role(:tooltip)) == [tip]
  }
}

test "clicking about at random never breaks the page" {
  set_time_limit(120s)
  tab = return_with(takes()[..each(0, 3, 7)])
  tab.run_random_steps(40)
}
