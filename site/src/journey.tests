// He keeps his size from one scene to the next, however the next is opened.
import test_tabs { BrowserTab, css, open_tab, wait }
import ./puppeteer {
  band, begin, begin_at, choices, copy_link, hold, play_moves, play_scene, puppet_depth,
  return_with, shadow_blur, shadow_height, slider_end, title, transform_of, wind_to_end,
}
import ./walkthrough { Move, moves_for, takes }
import ./written_down { old_journey }

with test_tabs

// Plays the open scene, with one more change of size before its last walk. The next scene's curtain
// hasn't lifted yet when this returns.
fn finish_after(tab: BrowserTab, chapter: Chapter, resize: [Move]) {
  moves = moves_for(chapter)
  play_moves(tab, chapter, moves[..moves.size - 1] + resize + [:right(1500)])
  hold(tab, "right", 100ms)
  wait(900ms)
}

fn expect_entrance(tab: BrowserTab, feet: (F64, F64), height: F64) {
  expect transform_of(tab, ".shadow") == feet and shadow_height(tab) == height
  expect transform_of(tab, ".shadow .figure").0 > 0.0 and tab.count(css(".carried")) == 0
}

test "he finishes scene 1 at his smallest, and comes on so in scene 2, while scene 1 never changes" {
  tab = begin()
  expect_entrance(tab, (230.0, 540.0), 238.0)
  finish_after(tab, :palace, [:shrink(125)])
  expect title(tab) == "The Elephant’s Toll" and band(tab) == "sharp"
  expect_entrance(tab, (130.0, 540.0), 125.0)
  tab.click("Scene 1")
  expect_entrance(tab, (230.0, 540.0), 238.0)
}

test "he finishes scene 3 at full size, and comes on so in scene 4, and when it's started again" {
  tab = begin_at(:wood)
  finish_after(tab, :wood, [:grow(400)])
  for _ in 0..2 {
    expect title(tab) == "The Bell and the Bridge" and band(tab) == "misty"
    expect_entrance(tab, (110.0, 540.0), 400.0)
    expect puppet_depth(tab) == 250 and shadow_blur(tab) == "8.16"
    wait(1100ms)
    play_moves(tab, :gorge, [:shrink(140), :right(340), :lift, :left(320)])
    expect tab.count(css(".carried .key")) == 1
    tab.click("Start this scene again")
  }
}

test "his size is kept through a reload, for the title screen and for the scene's number" {
  tab = begin_at(:stair)
  finish_after(tab, :stair, [:grow(400)])
  tab.reload()
  tab.click("Go on to scene 6")
  expect_entrance(tab, (90.0, 540.0), 400.0)
  tab.click("Scene 2")
  expect_entrance(tab, (130.0, 540.0), 170.0)
  tab.click("Scene 6")
  expect_entrance(tab, (90.0, 540.0), 400.0)
}

test "he takes the road home at the size at which he lit the lamp, and a giant rings no bell early" {
  set_time_limit(120s)
  tab = begin_at(:summit)
  finish_after(tab, :summit, [:grow(240)])
  (depth, height) = (puppet_depth(tab), shadow_height(tab))
  expect tab.count(css(".lit")) == 1 and 240.0 <= height <= 245.0

  // What's pressed during the epilogue doesn't move him.
  hold(tab, "up", 6s)
  expect title(tab) == "From the audience’s side"
  tab.click("Take the road home")
  expect_entrance(tab, (110.0, 540.0), height)
  expect puppet_depth(tab) == depth

  wait(1100ms)
  finish_after(tab, :river, [:right(1300), :grow(400)])
  wait(2s)
  expect title(tab) == "The Portcullis" and tab.count(css(".countdown")) == 0
  expect_entrance(tab, (330.0, 540.0), 400.0)
  expect transform_of(tab, ".carriage") == (0.0, 0.0)
}

test "when a scene is finished again, the next opens at the new size, and the later ones stay saved" {
  tab = return_with(takes(10))
  tab.click("Perform again")
  wait(1100ms)
  finish_after(tab, :palace, [:shrink(125)])
  expect_entrance(tab, (130.0, 540.0), 125.0)
  tab.reload()
  tab.click("Perform again")
  expect tab.count(css("nav button:not(:disabled)")) == 10
  tab.click("Scene 2")
  expect_entrance(tab, (130.0, 540.0), 125.0)

  // The audience sees scene 2 as it was played.
  tab.click("Watch your play")
  expect openings_seen(tab)[..3] == [238.0, 170.0, 139.0]
}

// Winds through the performance, and gives his height as each scene opens. The overture is longer
// than these steps, and he stands still for it.
fn openings_seen(tab: BrowserTab) -> List<F64> {
  tab.click("Pause")
  var heights = List<F64>()
  for position in 0..slider_end(tab) by 90 {
    tab.type("Time", "{position}")
    next = Chapter.all.get(heights.size) else break
    if tab.count(css(".cloth.{next.name}")) == 1 { heights.push(shadow_height(tab)) }
  }

  heights
}

test "the audience sees him keep his size, watching or winding, and so does a friend with the link" {
  set_time_limit(120s)
  tab = begin()
  for chapter in Chapter.all[..7] {
    resize: List<Move> = match chapter {
      :palace => [:shrink(125)]
      :wood => [:grow(400)]
      else => []
    }

    finish_after(tab, chapter, resize)
    wait(1100ms)
  }

  wait(5s)
  tab.set_frame_rate(10)
  for (cloth, height) in [(".orchard", 125.0), (".gorge", 400.0)] {
    while tab.count(css(cloth)) == 0 { wait(500ms) }
    expect shadow_height(tab) == height
  }

  seen = openings_seen(tab)
  expect seen.size == 7 and (seen[0], seen[1], seen[3]) == (238.0, 125.0, 400.0)
  fragment = copy_link(tab)
  for ending in ["", "."] {
    friend = open_tab("/#{fragment}{ending}", browser: "friend{ending.size}")
    friend.click("Turn the sound off")
    friend.click("Watch their play")
    expect openings_seen(friend) == seen
  }
}

test "an earlier version's journey is shown at its set sizes, and goes on at the sizes it ended at" {
  tab = return_with(old_journey)
  tab.click("Watch your play")
  expect openings_seen(tab) == [238.0, 153.0, 166.0, 166.0, 142.0, 153.0, 153.0]

  // The slider's end shows the size at which he lit the lamp.
  wind_to_end(tab)
  height = shadow_height(tab)
  tab.click("Take the road home")
  expect shadow_height(tab) == height and height != 166.0
}

test "a scene is saved as it was played, though another tab has since changed the one before it" {
  one = begin_at(:orchard)
  other = open_tab("/")
  other.click("Go on to scene 2")
  other.click("Scene 1")
  wait(1100ms)
  finish_after(other, :palace, [:shrink(125)])
  expect shadow_height(one) == 170.0
  play_scene(one, :orchard)
  one.reload()
  one.click("Go on to scene 3")
  one.click("Scene 2")
  expect shadow_height(one) == 125.0
}

test "he keeps his size when the browser can't save it, or another tab has cleared what's saved" {
  tab = begin_at(:wood)
  if each(true, false) {
    tab.set_storage_full(true)
  } else {
    open_tab("/").store(:local, "prince-and-lamp", "\{}")
    wait(100ms)
    expect tab.is_disabled("Scene 2")
  }

  finish_after(tab, :wood, [:grow(400)])
  expect_entrance(tab, (110.0, 540.0), 400.0)
  hold(tab, "up", 2s)
  tab.click("Start this scene again")
  expect_entrance(tab, (110.0, 540.0), 400.0)
}

test "if another tab clears what's saved during scene 7, its end leads to the title screen" {
  tab = begin_at(:summit)
  open_tab("/").store(:local, "prince-and-lamp", none)
  play_scene(tab, :summit)
  expect tab.has_text(css(".line"), "And that was morning")
  wait(5s)
  expect title(tab) == "The Prince and the Lamp" and choices(tab) == ["Begin"]
}
