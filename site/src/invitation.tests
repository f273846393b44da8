import test_tabs { css, open_tab, wait }
import ./puppeteer { begin, copy_link, return_with, shadow_height, title }
import ./rules/cue { Cue }
import ./walkthrough { finishing_from, legs, takes }

test "a link of more than an hour is refused, though it's otherwise whole" {
  journey = takes().join(".")
  expect read("play=" + "a99".repeat(2000) + journey) is :whole(_)
  expect read("play=" + "a99".repeat(2200) + journey) is :damaged
}

test "the hour counts a take that begins with a depth, and the depths don't shorten it" {
  set_time_limit(120s)
  ticks = each(216_000, 216_001)
  journey = legs(10)
  spare = ticks - journey.sum(leg => leg.cues.size)

  // Each tick is written by itself, which takes the most letters.
  written = journey.map(leg => {
    depth = if leg.chapter == :palace { "" } else { "{leg.depth}" }
    pause = "a1".repeat(if leg.chapter == :orchard { spare } else { 0 })
    depth + pause + leg.cues.map(cue => notation.write([cue])).join("")
  })

  expect (read("play={written.join(".")}.") is :whole(_)) == (ticks == 216_000)
}

test "a friend sees the performance that was copied, and keeps a journey of their own"
    with test_tabs {
  tab = return_with(["d99" + finishing_from(:palace, "d99")] + takes()[1..])
  tab.click("Watch your play")
  fragment = copy_link(tab)
  expect tab.is_visible("Copied")

  friend = open_tab("/#{fragment}", browser: "friend")
  friend.click("Turn the sound off")
  friend.click("Watch their play")
  wait(3200ms)
  expect shadow_height(friend) == 400.0 and friend.count(css(".puppet")) == 0
  friend.click("Go backstage")
  expect friend.is_disabled("Scene 2")
}

test "a link that was cut short says so, and the game can still be begun" with test_tabs {
  tab = open_tab("/#play={takes()[..5].join(".")}")
  expect tab.has_text(css(".line"), "damaged") and tab.is_visible("Begin")
  expect not tab.is_visible("Watch their play")
}

test "a link that's pasted into a tab where a scene is open offers its play" with test_tabs {
  tab = begin()
  tab.visit("/#play={takes().join(".")}")
  expect tab.is_visible("Watch their play")
}

test "a link opens as it would in a new tab, whatever its own tab was showing" with test_tabs {
  theirs = ["d99" + finishing_from(:palace, "d99")] + takes()[1..]
  (link, is_whole) = each((theirs.join("."), true), (theirs[..5].join("."), false))
  tab = return_with(takes())
  tab.visit("/#play={takes().join(".")}")
  if each(none, some("Perform again"), some("Watch their play")) is some(way_in) {
    tab.click(way_in)
  }

  tab.visit("/#play={link}")
  expect tab.screen() == open_tab("/#play={link}").screen()
  if is_whole {
    tab.click("Watch their play")
    wait(3200ms)
    expect shadow_height(tab) == 400.0
  }
}

test "a change of address that isn't a link leaves the scene open" with test_tabs {
  tab = begin()
  tab.visit("/#elsewhere")
  expect title(tab) == "The Little Door"
}

test "a play of more than an hour isn't copied as a link that nobody could open" with test_tabs {
  set_time_limit(120s)
  tab = return_with(["a99".repeat(2200) + takes()[0]] + takes()[1..])
  tab.click("Watch your play")
  tab.click("Copy link")
  wait(100ms)
  expect tab.copied() is none and tab.is_visible("Too long for a link")
}

test "a link is copied exactly when it can be opened, and it holds the same play" with test_tabs {
  set_time_limit(120s)
  ticks = each(215_999, 216_000, 216_001)

  // He turns on the spot, which takes the most letters to write, or else stands still.
  pair = each([Cue { walk: :left }, Cue { walk: :right }], [Cue {}, Cue {}])
  spare = ticks - legs().sum(leg => leg.cues.size)
  padding = List.filled_by(spare, i => if i < spare / 2 * 2 { pair[i % 2] } else { Cue {} })
  journey = [notation.write(padding) + takes()[0]] + takes()[1..]

  tab = return_with(journey)
  tab.click("Watch your play")
  tab.click("Copy link")
  wait(100ms)
  expect tab.is_visible("Copied") == (ticks <= 216_000)
  expect (tab.copied() is not none) == (ticks <= 216_000)
  if tab.copied() is some(link) {
    :whole(reel) = read(link.cut('#').1 else "") else panic("the link can't be opened")
    expect reel.acts.map(act => act.cues) == read_acts(journey).map(act => act.cues)
  }
}

test "a link of seven scenes or ten plays the same with a full stop after it, and no other plays" {
  scenes = each(0..=10)
  link = "play=" + takes(scenes).join(".")
  expect read(link + ".") == read(link)
  expect (read(link) is :damaged) == (scenes != 7 and scenes != 10)
  expect read(link + "..") is :damaged
}

test "a link with anything else after its seventh scene but the whole road home is damaged" {
  journey = takes().join(".")
  expect read("play=" + journey) is :whole(_)
  expect read("play=" + journey + each(".c5", ".c5.", ".nonsense", ".c5.c5.c5")) is :damaged
}

test "a link of ten scenes is damaged if it's cut anywhere on the road home, or has an eleventh" {
  set_time_limit(120s)
  (way_out, whole) = ("play=" + takes().join("."), "play=" + takes(10).join("."))
  expect read(whole) is :whole(_) and read(whole + "." + takes(10)[9]) is :damaged

  // A cut at the road's first dot leaves seven scenes and a full stop.
  expect read(whole.first_bytes(way_out.size + 1)) == read(way_out)
  for size in way_out.size + 2..whole.size { expect read(whole.first_bytes(size)) is :damaged }
}
