import test_tabs { BrowserTab, css, role, wait }
import ./puppeteer {
  band, begin, begin_at, hold, play_moves, play_scene, remark, shadow_height, shadow_x,
  transform_of,
}
import ./tale { Chapter }
import ./walkthrough { Move, homeward }

with test_tabs

fn gauge(tab: BrowserTab) -> List<Text> {
  reading = tab.attribute(css(".scale"), "aria-valuenow") else panic("the gauge has no reading")
  expect (tab.attribute(css(".needle"), "style") else "").contains("left: {reading}%")
  [reading, band(tab)] + tab.texts(css(".power"))
}

test "the gauge follows the shadow from sharp to misty" {
  tab = begin()
  expect gauge(tab) == ["40", "sharp", "He can lift things."]
  hold(tab, "down", 200ms)
  expect gauge(tab)[1..] == ["soft", "Too blurred to lift, too sharp for thorns."]
  hold(tab, "down", 2s)
  expect gauge(tab) == ["100", "misty", "He can slip through thorns."]
  hold(tab, "up", 2s)
  expect gauge(tab) == ["0", "sharp", "He can lift things."]
}

test "being stopped is explained, and the remark fades" {
  tab = begin()
  hold(tab, "right", 2s)
  expect remark(tab) == "He’s too tall to go under. Move him toward the cloth."
  wait(3100ms)
  expect remark(tab) == ""
}

test "the hint moves on once he's through the door, and a fall is explained" {
  tab = begin()
  expect tab.has_text(css(".hint"), "Press ↑")
  play_moves(tab, :palace, [:shrink(140), :right(920)])
  expect tab.has_text(css(".hint"), "Press ↓") and tab.has_text(css(".line"), "drawbridge")
  wait(1s)
  expect remark(tab) == "His stride was too short. You fish him out."
  expect shadow_x(tab).is_near(795.0, 3.0)
}

test "holding Space lifts once, and the desk says what he has" {
  tab = begin()
  play_scene(tab, :palace)
  play_moves(tab, :orchard, [:grow(220), :right(380)])
  tab.key_down("space")
  wait(100ms)
  tab.key_repeat("space")
  wait(100ms)
  tab.key_up("space")
  expect gauge(tab)[2] == "He’s carrying the pomegranate."
  tab.click("Put down")
  wait(100ms)
  hold(tab, "down", 1s)
  tab.click("Lift")
  wait(100ms)
  expect remark(tab) == "He’s too blurred to lift the pomegranate."
}

test "two fingers work the buttons at once, and an interrupted touch lets go" {
  tab = begin()
  tab.finger_down(role(:button, "To cloth"), 5.0, 5.0)
  tab.finger_down(role(:button, "Right"), 5.0, 5.0, finger: 2)
  wait(1s)
  expect shadow_height(tab) == 125.0 and shadow_x(tab) > 400.0
  tab.cancel_touch()
  stopped_at = shadow_x(tab)
  wait(1s)
  expect shadow_x(tab) == stopped_at
}

test "he's told to step back when he's standing where the drum has to go" {
  tab = begin_at(:well)
  play_moves(tab, :well, [:grow(390), :right(980), :shrink(225), :lift, :left(720)])
  wait(500ms)
  expect remark(tab) == "He’s standing just where it has to go. Walk him clear of it."
  expect tab.count(css(".step.off")) == 1
  hold(tab, "left", 400ms)
  expect remark(tab) == "" and tab.count(css(".step.off")) == 0 and tab.count(css(".step")) == 1
}

test "he's warned before a prop slips, and told when it has" {
  tab = begin_at(:well)
  play_moves(tab, :well, [:shrink(153), :right(260), :lift])
  hold(tab, "down", 800ms)
  expect remark(tab) == "Any nearer the lamp, and he’ll drop the water jar."
  hold(tab, "down", 800ms)
  expect remark(tab) == "He has grown too blurred to hold the water jar."
}

test "he's told that he has left one thing to take another" {
  tab = begin_at(:summit)
  play_moves(tab, :summit, [:left(120), :lift, :grow(225), :right(300), :lift])
  wait(100ms)
  expect remark(tab) == "One thing at a time: he leaves the oil, and takes the star."
  expect transform_of(tab, ".lying:has(.oil)") == transform_of(tab, ".shadow")
  expect gauge(tab)[2] == "He’s carrying the star."
}

fn hint(tab: BrowserTab) -> Text { tab.texts(css(".hint")).join("") }

test "on the road home a hint is hidden until it's asked for, and again when the scene restarts" {
  chapter = each(homeward)
  tab = begin_at(chapter)
  expect hint(tab) == "Show a hint"
  if each(true, false) { tab.click("Show a hint") } else { tab.press_in("Show a hint", "space") }
  wait(100ms)
  expect hint(tab) == chapter.script().passages[0].hint and remark(tab) == ""
  expect tab.is_focused(css("main"))
  tab.click("Start this scene again")
  expect hint(tab) == "Show a hint"
}

test "asking for one hint doesn't give away the next" {
  tab = begin_at(:town)
  tab.click("Show a hint")
  play_moves(tab, :town, [:left(170)])
  expect hint(tab) == "Show a hint"
  tab.click("Show a hint")
  expect hint(tab).starts_with("Grow to full size at the bell")
}

test "backstage counts down from the bell's last touch" {
  tab = begin_at(:town)
  play_moves(tab, :town, [:shrink(142)])
  expect tab.count(role(:timer)) == 0
  for _ in 0..2 {
    hold(tab, "left", 1s)
    expect tab.texts(role(:timer)) == ["The portcullis drops in 3.1 s"]
    tab.key_down("right")
    while shadow_x(tab) < 180.0 { wait(10ms) }
    wait(500ms)
    tab.key_up("right")
    wait(1550ms)
    expect tab.texts(role(:timer)) == ["The portcullis drops in 1.1 s"]
  }

  wait(1100ms)
  expect tab.count(role(:timer)) == 0
}

test "the page says why a piece is waiting, for as long as it waits" {
  (chapter, moves, why): (Chapter, List<Move>, Text) = each(
    (
      :town,
      [:left(170), :grow(400), :right(900), :dash(150), :right(1340)],
      "The portcullis is waiting until he’s clear of it.",
    ),
    (
      :home,
      [:right(960), :wait(0), :right(1060)],
      "The lift is waiting until he’s all the way on it, or clear of it.",
    ),
    (
      :home,
      [:right(960), :wait(0), :grow(240), :right(1170)],
      "The lift is waiting, since his head has met the roof. Move him toward the cloth.",
    ),
  )

  tab = begin_at(chapter)
  play_moves(tab, chapter, moves)
  wait(10s)
  expect remark(tab) == why
}

test "he's told that the thorns have caught him on the ferry, and not that his stride was short" {
  tab = begin_at(:river)
  play_moves(tab, :river, [:right(290), :wait(0), :right(500), :wait(220)])
  expect remark(tab) == "The thorns catch him. Only a misty shadow slips through."
  wait(2s)
  expect remark(tab) == "There was nothing left to stand on. You fish him out."
}
