// test/screens.mjs holds still pictures of each room to the rules of layout, on touch screens, and
// a new rule of that kind goes there. These try what it doesn't: windows that have a mouse, moments
// that have to be played up to, a finger on the slider, and every scene's title backstage.
import test_tabs { BrowserTab, becomes_true, css, role, wait }
import ./puppeteer { begin_at, hold, on_phone, play_moves, remark, return_with, time }
import ./reel { Reel, read_acts }
import ./tale { Chapter }
import ./walkthrough { moves_for, takes }

with test_tabs

fn expect_in_window(tab: BrowserTab, target: Str, width: Int, height: Int) {
  boxes = tab.bounding_boxes(target)
  expect not boxes.is_empty()
  for box in boxes {
    expect 0.0 <= box.x <= F64(width) - box.width and 0.0 <= box.y <= F64(height) - box.height
  }
}

test "the shadow and every button stay in the window, on a phone or a laptop" {
  set_time_limit(120s)
  (width, height) = each((360, 640), (844, 390), (1366, 650))
  tab = return_with(takes())
  tab.resize(width, height)
  tab.click("Perform again")
  wait(1100ms)
  tab.set_frame_rate(15)
  play_moves(tab, :palace, moves_for(:palace)[..5])
  expect not tab.overflows_horizontally(css("html"))
  expect_in_window(tab, css("button, .shadow"), width, height)
}

test "the offer leaves the title on the cloth and room for the slider, on a phone or a laptop" {
  set_time_limit(120s)
  (width, height) = each((360, 640), (844, 390), (1366, 650))
  tab = return_with(takes())
  tab.resize(width, height)
  tab.set_frame_rate(4)
  expect tab.bounding_box(css("h1")).y >= tab.bounding_box(css(".cloth")).y
  expect_in_window(tab, css("button"), width, height)
  tab.click("Watch your play")
  expect tab.bounding_box(css("input")).width >= 80.0
  expect_in_window(tab, css("button"), width, height)
}

test "on a phone the time left is in the window, it moves no button, and the lift shows from the bell" {
  set_time_limit(120s)
  (width, height) = each((360, 640), (390, 844), (844, 390))
  tab = begin_at(:home)
  tab.resize(width, height)
  tab.set_frame_rate(15)
  buttons = tab.bounding_boxes(css("button"))
  hold(tab, "left", 700ms)
  expect tab.bounding_boxes(css("button")) == buttons
  for target in [css("button"), role(:timer), css(".lift")] {
    expect_in_window(tab, target, width, height)
  }
}

test "on a small phone that's on its side, the reason why the lift waits is clear of the cloth" {
  set_time_limit(120s)
  tab = on_phone(640, 360, takes(9))
  tab.set_frame_rate(15)
  tab.tap("Go on to scene 10")
  wait(1100ms)
  tab.tap("Show a hint")
  play_moves(tab, :home, [:right(960), :wait(0), :grow(240), :right(1170)])
  expect becomes_true(10s, () => remark(tab).contains("his head has met the roof"))
  for box in tab.bounding_boxes(css(".remark, .hint")) {
    expect not box.overlaps(tab.bounding_box(css(".cloth")))
  }
}

test "on a phone that's on its side, the player or a friend can wind it, and the cloth is no smaller" {
  set_time_limit(120s)
  (width, height, least_cloth) = each(
    (568, 320, 336.0),
    (640, 360, 408.0),
    (667, 375, 435.0),
    (844, 340, 440.0),
    (844, 390, 523.0),
  )

  (saved, address, way_in): (List<Text>, Text, Text) =
    each((takes(), "/", "Watch your play"), ([], "/#play={takes().join(".")}", "Watch their play"))

  tab = on_phone(width, height, saved, address)
  tab.tap(way_in)
  tab.tap("Pause")
  expect_room_to_wind(tab, width, height)
  expect tab.bounding_box(css(".cloth")).width >= least_cloth

  slider = tab.bounding_box("Time")
  tab.finger_down("Time", 8.0, slider.height / 2.0)
  tab.finger_move("Time", slider.width / 2.0, slider.height / 2.0)
  tab.finger_up()
  expect ["1:00", "1:01", "1:02"].has(time(tab))

  tab.press_in("Time", "end")
  tab.tap("Copy link")
  wait(100ms)
  expect tab.is_visible("Watch again") and tab.is_visible("Copied")
  expect_room_to_wind(tab, width, height)
}

// A line of the clock is 24 high.
fn expect_room_to_wind(tab: BrowserTab, width: Int, height: Int) {
  expect tab.bounding_box("Time").width >= 80.0 and tab.bounding_box(css(".clock")).height <= 24.0
  expect_in_window(tab, css("button, input, .clock"), width, height)
}

fn expect_title(tab: BrowserTab, chapter: Chapter, width: Int, height: Int) {
  words = css(".opening small, .opening strong")
  expect tab.count(css(".opening strong", text: chapter.title)) == 1 and tab.count(words) == 2
  expect_in_window(tab, words, width, height)
  for box in tab.bounding_boxes(words) {
    expect (box.x + box.width / 2.0).is_near(F64(width) / 2.0, 1.0)
  }
}

test "on an upright phone, each scene's number and title are whole and centered, on both sides" {
  set_time_limit(120s)
  (width, height) = each((360, 740), (390, 844), (412, 915))
  journey = takes(Chapter.all.size)
  tab = on_phone(width, height, journey)
  tab.tap("Perform again")
  for chapter in Chapter.all {
    tab.tap("Scene {Int(chapter) + 1}")
    expect_title(tab, chapter, width, height)
  }

  reel = Reel.of(read_acts(journey)) else panic("a walkthrough doesn't finish")
  tab.tap("Watch your play")
  for chapter in Chapter.all {
    tab.type("Time", "{reel.start_of(chapter)}")
    expect_title(tab, chapter, width, height)
  }
}
