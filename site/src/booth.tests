import test_tabs { css, wait }
import ./puppeteer {
  begin, begin_at, hold, play_moves, play_scene, shadow_blur, shadow_height, shadow_x, transform_of,
}

with test_tabs

test "the shadow is drawn where the lamp throws it, at both ends of the arm's reach" {
  tab = begin()
  hold(tab, "down", 2s)
  expect transform_of(tab, ".puppet") == (620.0, 772.5)
  expect transform_of(tab, ".shadow") == (230.0, 540.0)
  expect shadow_height(tab) == 400.0 and shadow_blur(tab) == "8.16"

  hold(tab, "up", 2s)
  expect transform_of(tab, ".puppet") == (334.0, 602.0)
  expect transform_of(tab, ".shadow") == (230.0, 540.0)
  expect shadow_height(tab) == 125.0 and shadow_blur(tab) == "0.06"
}

test "he walks while a key is held, faces the way he's going, and stops when it's let go" {
  tab = begin()
  hold(tab, "w", 2s)
  hold(tab, "d", 1s)
  expect shadow_x(tab).is_near(395.0, 3.0)
  hold(tab, "left", 1s)
  wait(1s)
  expect shadow_x(tab).is_near(230.0, 3.0)
  expect transform_of(tab, ".shadow .figure").0 < 0.0
}

test "opposite keys cancel, and two keys for one direction are let go separately" {
  tab = begin()
  tab.key_down("left")
  hold(tab, "right", 1s)
  expect shadow_x(tab) == 230.0
  tab.key_down("a")
  tab.key_up("a")
  wait(200ms)
  expect shadow_x(tab) < 200.0
}

test "he stops when the window loses the focus with a key held" {
  tab = begin()
  tab.key_down("left")
  tab.hide()
  tab.show()
  wait(1s)
  expect shadow_x(tab) == 230.0
}

test "the door that stops him is drawn where it stops him" {
  tab = begin()
  hold(tab, "right", 2s)
  expect (tab.attribute(css(".tower:nth-of-type(3) path"), "d") else "").starts_with(
    "M450 190H610V390H450Z"
  )
  expect 445.0 < shadow_x(tab) + shadow_height(tab) / 4.0 <= 451.0
}

test "the pomegranate leaves its branch for his hand, and falls to the ground when he blurs" {
  tab = begin()
  play_scene(tab, :palace)
  expect transform_of(tab, ".lying") == (400.0, 335.0)
  play_moves(tab, :orchard, [:grow(220), :right(380), :lift])
  expect tab.count(css(".lying")) == 0 and tab.count(css(".carried .pomegranate")) == 1
  hold(tab, "down", 1s)
  expect tab.count(css(".carried")) == 0
  expect transform_of(tab, ".lying") == (shadow_x(tab), 540.0)
}

test "the beam runs from the flame to both ends of his stride" {
  tab = begin()
  hold(tab, "down", 2s)
  expect tab.attribute(css(".beam"), "d") == "M750 850L130 540H330Z"
}

test "what he carries is held out in front of him, whichever way he faces" {
  tab = begin_at(:well)
  play_moves(tab, :well, [:shrink(125), :right(260), :lift])
  for (key, ahead) in [("right", 29.0), ("left", -29.0)] {
    hold(tab, key, 100ms)
    wait(200ms)
    (x, y) = transform_of(tab, ".carried")
    expect (x - shadow_x(tab)).is_near(ahead, 1.0) and y.is_near(460.6, 1.0)
  }
}

test "the bell swings and the bridge comes down when his crown touches it, and not before" {
  (height, is_rung) = each((345, false), (355, true))
  tab = begin_at(:gorge)
  play_moves(tab, :gorge, [
    :shrink(140),
    :right(520),
    :grow(390),
    :right(850),
    :shrink(300),
    :grow(height - 4),
    :right(1000),
  ])
  expect tab.count(css(".rung")) == (if is_rung { 1 } else { 0 })
  expect tab.count(css(".bridge.off")) == (if is_rung { 0 } else { 1 })
}
