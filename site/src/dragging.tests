import test_tabs { BrowserTab, css, wait }
import ./puppeteer { begin, begin_at, hold, play_moves, shadow_height, shadow_x, transform_of }
import ./tale { Chapter }
import ./walkthrough { Move }

with test_tabs

// Puts the pointer at a point that's given in the picture's units.
fn point(tab: BrowserTab, x: F64, y: F64) {
  scale = tab.bounding_box(css(".stage")).width / 1500.0
  tab.point_at(css(".stage"), x * scale, y * scale)
}

test "dragging him toward the flame makes his shadow grow where it stands" {
  tab = begin()
  expect transform_of(tab, ".puppet") == (531.6, 719.8)
  point(tab, 531.6, 719.8)
  tab.pointer_down()
  point(tab, 594.0, 757.0)
  wait(1s)
  expect shadow_height(tab).is_near(333.0, 8.0) and shadow_x(tab).is_near(230.0, 15.0)
}

test "he stops when the pointer is let go, and doesn't follow one that's only hovering" {
  tab = begin()
  point(tab, 700.0, 300.0)
  tab.pointer_down()
  point(tab, 500.0, 300.0)
  wait(200ms)
  tab.pointer_up()
  stopped_at = shadow_x(tab)
  expect stopped_at < 190.0
  point(tab, 900.0, 300.0)
  wait(500ms)
  expect shadow_x(tab) == stopped_at
}

test "a drag that leads him into the moat ends with the fall" {
  tab = begin()
  tab.set_frame_rate(15)
  point(tab, 300.0, 400.0)
  tab.pointer_down()
  point(tab, 900.0, 200.0)
  wait(1s)
  expect tab.count(css(".grip")) == 1
  wait(5s)
  expect tab.count(css(".grip")) == 0 and shadow_x(tab).is_near(797.0, 4.0)
}

test "a tap lifts a thing that's in reach, and a second tap doesn't drop it" {
  tab = begin_at(:well)
  play_moves(tab, :well, [:shrink(153), :right(260)])
  for _ in 0..2 {
    tab.click(css(".stage"))
    wait(100ms)
    expect tab.count(css(".carried .jar")) == 1
  }
}

test "a drag that's held still, or only trembles, leaves a rider on his spot and at his size" {
  set_time_limit(120s)
  (chapter, moves, deck): (Chapter, List<Move>, Text) = each(
    (:river, [:right(250), :grow(340), :wait(0), :right(500)], ".ferry"),
    (:home, [:shrink(166), :right(980), :wait(0), :right(1170)], ".lift"),
  )

  tab = begin_at(chapter)
  tab.set_frame_rate(15)
  play_moves(tab, chapter, moves)
  point(tab, 700.0, 600.0)
  tab.pointer_down()
  point(tab, 710.0, 608.0)
  wait(300ms)
  start = (transform_of(tab, ".shadow"), shadow_height(tab))
  for tremble in [709.0, 710.0] {
    wait(1900ms)
    point(tab, tremble, 608.0)
  }

  wait(300ms)
  (right, down) = transform_of(tab, ".carriage:has({deck})")
  expect (right, down) == (if chapter == :river { (500.0, 0.0) } else { (0.0, -210.0) })
  expect transform_of(tab, ".shadow") == (start.0.0 + right, start.0.1 + down)
  expect shadow_height(tab) == start.1
}

test "a key that's held wins over a drag, which he follows once the key is let go" {
  tab = begin()
  tab.set_frame_rate(15)
  hold(tab, "up", 2s)
  point(tab, 700.0, 300.0)
  tab.pointer_down()
  point(tab, 780.0, 300.0)
  hold(tab, "left", 1s)
  expect shadow_x(tab).is_near(65.0, 12.0)
  wait(2s)

  // At his smallest, the shadow goes a quarter as far again as the puppet.
  expect shadow_x(tab).is_near(330.0, 4.0)
}

test "a touch that's interrupted lifts nothing, and a tap then does" {
  tab = begin_at(:well)
  play_moves(tab, :well, [:shrink(153), :right(260)])
  tab.finger_down(css(".stage"), 50.0, 50.0)
  tab.cancel_touch()
  wait(100ms)
  expect tab.count(css(".carried")) == 0
  tab.tap(css(".stage"))
  wait(100ms)
  expect tab.count(css(".carried .jar")) == 1
}
