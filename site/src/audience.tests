import test_tabs { BrowserTab, css, wait }
import ./puppeteer {
  begin, elements_in, expect_children, play_scene, return_with, shadow_height, shadow_x, slider_end,
  time, title, wind_to_end,
}
import ./walkthrough { finishing_from, outward, takes }

with test_tabs

const backstage_things =
  ".puppet, .hand, .rod, .beam, .lamp, .hint, .gauge, .pointer, .prompt, .countdown"

fn seated(scenes: Int = 7) -> BrowserTab {
  tab = return_with(takes(scenes))
  tab.click("Watch your play")
  tab
}

// This lists all that may be there, so anything from backstage fails it, whatever its name.
// cloth.tests does the same for what's on the cloth.
fn expect_only_the_auditorium(tab: BrowserTab) {
  (is_running, is_over) = (tab.is_visible("Pause"), tab.is_visible("The End"))
  expect_children(tab, "main", ["header", "p.line", ".proscenium", ".transport"])
  expect_children(tab, "header", ["button", "h1", "button"])
  expect_children(tab, ".line", [])
  var transport: List<Text> = ["button", "input", ".clock", "button", "button"]
  if tab.is_visible("Take the road home") { transport.push("button.offer") }
  expect_children(tab, ".transport", transport)
  expect_children(tab, ".proscenium", [".stage"])

  var layers: List<Text> = [".floor", ".mirror"]
  if is_running {
    layers.push(".curtain")
    expect_children(tab, ".curtain", [".fan", ".blackout"])
    expect_children(tab, ".fan", ["path"])
    expect_children(tab, ".blackout", ["small", "strong"])
  }

  layers.push("svg")
  if is_over { layers.push("p.the-end") }
  expect_children(tab, ".stage", layers)
  expect_children(tab, ".floor", [])
  expect_children(tab, ".mirror", [".cloth"])
  expect_children(tab, ".stage > svg", [".valance", ".crowd"])
  expect tab.count(css(".stage > svg *"))
    == elements_in(Valance.html()) + elements_in(Crowd.html(is_over))
}

test "playing or paused, the audience's side has nothing on it but the cloth and the auditorium" {
  set_time_limit(120s)
  tab = seated(scenes: each(7, 10))
  tab.set_frame_rate(10)
  for position in 0..slider_end(tab) - 10 by 200 {
    tab.type("Time", "{position}")
    wait(100ms)
    expect_only_the_auditorium(tab)
    tab.click("Pause")
    expect_only_the_auditorium(tab)
    tab.click("Play")
  }

  wind_to_end(tab)
  expect tab.is_visible("The End")
  expect_only_the_auditorium(tab)
}

test "the whole journey, played by keyboard, ends with its performance from the other side" {
  set_time_limit(120s)
  tab = begin()
  for chapter in outward {
    expect title(tab) == chapter.title
    play_scene(tab, chapter)
  }

  expect tab.has_text(css(".line"), "And that was morning") and tab.count(css(".lit")) == 1
  expect tab.count(css(backstage_things)) == 8 and tab.count(css(".mirror")) == 0
  wait(5s)
  expect title(tab) == "From the audience’s side"
  expect tab.count(css(".mirror .shadow")) == 1
  expect_only_the_auditorium(tab)

  tab.set_frame_rate(10)
  expect not tab.is_visible("The End")
  always(() => tab.count(css(backstage_things)) == 0, () => wait(150s))
  expect tab.is_visible("The End") and tab.count(css(".lit")) == 1
}

test "the performance is the one that was played" {
  // After the 96 ticks of the overture, he grows for 99, shrinks for 99, and walks for 60.
  tab = return_with(["d99g99c60" + finishing_from(:palace, "d99g99c60")] + takes()[1..])
  tab.click("Watch your play")
  tab.click("Pause")
  tab.type("Time", "195")
  expect shadow_height(tab) == 400.0 and shadow_x(tab) == 230.0
  tab.type("Time", "354")
  expect shadow_height(tab) == 125.0 and shadow_x(tab) == 395.0
}

test "it can be paused, wound on, and watched again when it's over" {
  tab = seated()
  wait(3100ms)
  tab.click("Pause")
  x = shadow_x(tab)
  wait(2s)
  expect time(tab) == "0:03" and shadow_x(tab) == x
  expect tab.texts(css(".clock")) == ["0:03 / 2:03"]
  expect tab.has_text(css(".line"), "One day the sun did not rise")

  wind_to_end(tab)
  expect tab.is_visible("The End")
  tab.click("Watch again")
  wait(1100ms)
  expect time(tab) == "0:01" and tab.count(css(".palace")) == 1 and not tab.is_visible("The End")
}

test "keys don't move the prince for the audience, or wait for him backstage" {
  tab = seated()
  tab.key_down("left")
  wait(1s)
  expect shadow_x(tab) == 230.0
  tab.click("Go backstage")
  wait(2s)
  expect title(tab) == "The Little Door" and shadow_x(tab) == 230.0
}

test "he enters on the puppeteer's left, which is the audience's right" {
  tab = seated()
  tab.click("Pause")
  tab.resize(390, 800)
  expect 0.0 < tab.bounding_box(css(".shadow")).x < 340.0
  expect across_cloth(tab).is_near(1270.0, 15.0)
  tab.click("Go backstage")
  expect across_cloth(tab).is_near(230.0, 15.0)
}

// Where the shadow really shows in the window, in the picture's units.
fn across_cloth(tab: BrowserTab) -> F64 {
  cloth = tab.bounding_box(css(".cloth"))
  shadow = tab.bounding_box(css(".shadow"))
  (shadow.x + shadow.width / 2.0 - cloth.x) * 1500.0 / cloth.width
}
