import test_tabs { BrowserTab, css, open_tab, wait }
import ./puppeteer {
  begin_at, choices, copy_link, on_phone, play_scene, return_with, title, wind_to_end,
}
import ./tale { Chapter }
import ./walkthrough { takes }
import ./written_down { old_journey }

with test_tabs

// From the audience's side, the scene that the play ends with and the link to it.
fn ending_and_link(tab: BrowserTab) -> (Chapter?, Text) {
  wind_to_end(tab)
  expect tab.is_visible("The End")
  (Chapter.all.first_where(it => tab.count(css(".cloth.{it.name}")) == 1), copy_link(tab))
}

test "the road home is offered from the seventh scene's end until the tenth's" {
  (scenes, offered): (Int, List<Text>) = each(
    (6, ["Go on to scene 7"]),
    (7, ["Watch your play", "Take the road home", "Perform again"]),
    (9, ["Watch your play", "Go on to scene 10", "Perform again"]),
    (10, ["Watch your play", "Perform again"]),
  )

  tab = return_with(takes(scenes))
  expect choices(tab) == offered
  tab.click(offered[offered.size - 1])
  expect tab.count(css("nav button")) == (if scenes < 7 { 7 } else { 10 })
  expect tab.count(css("nav button:not(:disabled)")) == min(scenes + 1, 10)
}

test "after scene 7 the audience sees seven scenes, and is offered the road home" {
  tab = begin_at(:summit)
  play_scene(tab, :summit)
  wait(5s)
  expect ending_and_link(tab).0 == :summit
  tab.click("Take the road home")
  expect title(tab) == "The Ferry"
}

test "an old journey goes on home, and its play grows to ten scenes only when he's there" {
  set_time_limit(120s)
  old_link = "play=" + old_journey.join(".")
  tab = return_with(old_journey)
  for (way_in, chapter) in [
    ("Take the road home", Chapter.river),
    ("Go on to scene 9", Chapter.town),
    ("Go on to scene 10", Chapter.home),
  ] {
    tab.reload()
    tab.click("Watch your play")
    expect ending_and_link(tab) == (some(Chapter.summit), old_link)
    tab.click(way_in)
    wait(1s)
    play_scene(tab, chapter)
    expect title(tab) == (chapter.next() else chapter).title
  }

  expect tab.has_text(css(".line"), "how you have grown")
  wait(5s)
  (ending, link) = ending_and_link(tab)
  expect ending == :home and link.starts_with(old_link) and link.split('.').list().size == 10
  expect tab.count(css(".offer")) == 0

  for (fragment, last) in [(old_link, Chapter.summit), (link, Chapter.home)] {
    friend = open_tab("/#{fragment}", browser: "friend of {last.name}")
    friend.click("Turn the sound off")
    friend.click("Watch their play")
    expect ending_and_link(friend) == (some(last), fragment) and friend.count(css(".offer")) == 0
  }

  cut_short = open_tab("/#{link.cut_last('.').0}")
  expect cut_short.has_text(css(".line"), "damaged")
    and not cut_short.is_visible("Watch their play")
}

test "on a phone that's on its side, a tap takes the offer" {
  set_time_limit(120s)
  (scenes, offer, opens) =
    each((7, "Take the road home", "The Ferry"), (8, "Go on to scene 9", "The Portcullis"))

  tab = on_phone(568, 320, takes(scenes))
  tab.tap("Watch your play")
  tab.tap(offer)
  expect tab.name_of(css(".cloth")) == "The prince’s shadow, in {opens}"
    and tab.count(css(".puppet")) == 1
}
