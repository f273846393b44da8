import random
import test_tabs { BrowserTab, css, wait }
import ./puppeteer { return_with, slider_end, time }
import ./walkthrough { takes }

with test_tabs

// The play is running, and the slider has the focus.
fn watching_from(position: Int) -> BrowserTab {
  tab = return_with(takes())
  tab.click("Watch your play")
  tab.type("Time", "{position}")
  tab
}

fn paused_at(position: Int) -> BrowserTab {
  tab = watching_from(position)
  tab.click("Pause")
  tab.focus("Time")
  tab
}

fn position(tab: BrowserTab) -> Int { tab.value("Time").to_int() else panic("that isn't a tick") }

// The scene, his place and size, and the line that's being spoken.
fn picture(tab: BrowserTab) -> List<Text?> {
  [
    tab.attribute(css(".cloth"), "class"),
    tab.attribute(css(".shadow"), "transform"),
    tab.attribute(css(".figure"), "transform"),
    tab.texts(css(".line")).join(""),
  ]
}

test "the arrows wind a paused play by five seconds, to the picture that playing gives" {
  tab = paused_at(3600)
  tab.press("left")
  expect time(tab) == "0:55"
  tab.press("right")
  tab.press("right")
  wait(1s)
  expect time(tab) == "1:05" and tab.is_visible("Play")
  wound = picture(tab)

  tab.type("Time", "3300")
  tab.click("Play")
  wait(9900ms)
  while position(tab) < 3900 { wait(10ms) }
  expect position(tab) == 3900 and picture(tab) == wound
}

test "the arrows stop at the play's two ends" {
  tab = paused_at(180)
  tab.press("left")
  expect time(tab) == "0:00" and position(tab) == 0
  tab.type("Time", "{slider_end(tab) - 120}")
  expect not tab.is_visible("The End")
  tab.press("right")
  expect tab.is_visible("The End") and position(tab) == slider_end(tab)
}

test "the left arrow winds a running play back, and it runs on from there" {
  tab = watching_from(3600)
  for _ in 0..3 {
    tab.press("left")
    wait(200ms)
  }

  expect time(tab) == "0:45" and tab.is_visible("Pause")
  wait(2s)
  expect time(tab) == "0:47"
}

type Step = hold(key: Text, ticks: Int, repeats: Int) | drag_to(Int) | play_or_pause | watch

// Thirty repeats are enough to cross the whole play.
fn random_steps(seed: Int, end: Int) -> List<Step> {
  var chance = random.new(seed)
  List.filled_by(80, _ => {
    repeats = chance.below(if chance.below(4) == 0 { 31 } else { 3 })
    match chance.below(5) {
      0 => :hold("left", -300, repeats)
      1 => :hold("right", 300, repeats)
      2 => :drag_to(chance.below(end + 1))
      3 => :play_or_pause
      else => :watch
    }
  })
}

test "after any keys, drags and pauses, the play is where they put it, and runs unless it's paused" {
  set_time_limit(120s)
  tab = watching_from(3600)
  tab.set_frame_rate(10)
  end = slider_end(tab)
  var expected = 3600, was_paused = false
  for step in random_steps(each(1..=4), end) {
    match step {
      :hold(key, ticks, repeats) => {
        tab.focus("Time")
        tab.key_down(key)
        for _ in 0..repeats { tab.key_repeat(key) }
        tab.key_up(key)
        expected = (expected + ticks * (repeats + 1)).clamp(0, end)
      }
      :drag_to(tick) => {
        tab.type("Time", "{tick}")
        expected = tick
      }
      :play_or_pause => {
        tab.click(css(".transport .primary"))
        was_paused = not was_paused and expected < end
        if expected == end { expected = 0 }
      }
      :watch => {
        // A play that has just been started waits for up to two frames, of six ticks each.
        wait(1s)
        (least, most) = if was_paused { (0, 0) } else { (48, 60) }
        expect min(expected + least, end) <= position(tab) <= min(expected + most, end)
        expected = position(tab)
      }
    }

    expect position(tab) == expected
    expect tab.is_visible("Pause") == (not was_paused and expected < end)
    expect tab.is_visible("The End") == (expected == end)
  }
}
