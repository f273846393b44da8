// Helpers for the page tests, which work the puppet and read the picture back.
import html
import json
import markup { Html }
import test_tabs { BrowserTab, css, open_blank_tab, open_tab, wait }
import ./rules/optics { Depth }
import ./tale { Chapter }
import ./tracing { Extent }
import ./walkthrough { Move, entering, make, moves_for, takes }

// Sound would move a test to Chromium, where a whole scene takes several times as long.
fn mute(tab: BrowserTab) { tab.store(:local, "prince-and-lamp-muted", "true") }

pub fn open_quietly() -> BrowserTab {
  tab = open_tab("/")
  mute(tab)
  tab
}

// Opens the first scene, and waits for the curtain.
pub fn begin() -> BrowserTab {
  tab = open_quietly()
  tab.click("Begin")
  wait(1100ms)
  tab
}

// Opens the page as someone who has played these takes before.
pub fn return_with(takes: [Text]) -> BrowserTab { reload_with(open_tab("/"), takes) }

// Does the same on a phone of this size.
pub fn on_phone(width: Int, height: Int, takes: [Text], address: Str = "/") -> BrowserTab {
  tab = open_blank_tab()
  tab.add_touch_screen()
  tab.resize(width, height)
  tab.set_frame_rate(4)
  tab.visit(address)
  reload_with(tab, takes)
}

fn reload_with(tab: BrowserTab, takes: [Text]) -> BrowserTab {
  mute(tab)
  tab.store(:local, "prince-and-lamp", "\{\"takes\":{json.encode(takes)}}")
  tab.reload()
  tab
}

// Opens a later scene, and waits for the curtain.
pub fn begin_at(chapter: Chapter) -> BrowserTab {
  tab = return_with(takes(Int(chapter)))
  tab.click(
    if chapter == :river { "Take the road home" } else { "Go on to scene {Int(chapter) + 1}" }
  )
  wait(1100ms)
  tab
}

pub fn title(tab: BrowserTab) -> Text { tab.texts(css("h1")).join("") }

pub fn choices(tab: BrowserTab) -> List<Text> { tab.texts(css(".choices button")) }

pub fn remark(tab: BrowserTab) -> Text { tab.texts(css(".remark")).join("") }

// The part of the gauge that's marked, which is "sharp", "soft" or "misty".
pub fn band(tab: BrowserTab) -> Text { tab.texts(css(".scale .current")).join("") }

// How far into the performance the clock says it is.
pub fn time(tab: BrowserTab) -> Text { tab.texts(css(".clock")).join("").cut(' ').0 }

pub fn slider_end(tab: BrowserTab) -> Int {
  tab.attribute("Time", "max")?.to_int() else panic("the slider has no end")
}

pub fn wind_to_end(tab: BrowserTab) { tab.type("Time", "{slider_end(tab)}") }

// Presses "Copy link", and gives the part of the link that follows the "#".
pub fn copy_link(tab: BrowserTab) -> Text {
  tab.click("Copy link")
  wait(100ms)
  (address, some(fragment)) = (tab.copied() else "").cut('#') else panic("no link was copied")
  expect address.starts_with("http")
  fragment
}

pub fn hold(tab: BrowserTab, key: Str, duration: Duration) {
  tab.key_down(key)
  wait(duration)
  tab.key_up(key)
}

// The two numbers in a transform such as "translate(230 540)".
pub fn transform_of(tab: BrowserTab, selector: Str) -> (F64, F64) {
  transform = tab.attribute(css(selector), "transform") else panic("there's no transform")
  (_, some(rest)) = transform.cut('(') else panic("the transform has no numbers")
  (first, some(second)) = rest.cut(')').0.cut(' ') else panic("the transform has one number")
  (first.to_float() else panic("not a number"), second.to_float() else panic("not a number"))
}

pub fn shadow_x(tab: BrowserTab) -> F64 { transform_of(tab, ".shadow").0 }

pub fn shadow_height(tab: BrowserTab) -> F64 {
  (transform_of(tab, ".shadow .figure").1 * 400.0).round()
}

// The puppet is this many thousandths of the way from the flame, at 850, to his shadow's feet.
pub fn puppet_depth(tab: BrowserTab) -> Depth {
  part = (850.0 - transform_of(tab, ".puppet").1) / (850.0 - transform_of(tab, ".shadow").1)
  Depth.of((part * 1000.0).round().to_int() else 0) else panic("he's out of the arm's reach")
}

// This follows the shadow's own `filter`, so a blur that isn't applied to it doesn't count.
pub fn shadow_blur(tab: BrowserTab) -> Text? {
  filter = try tab.attribute(css(".shadow"), "filter")
  id = try (try filter.strip_prefix("url(")).strip_suffix(")")
  tab.attribute(css("filter{id} > feGaussianBlur:only-child"), "stdDeviation")
}

// Where each match really shows, with all styles applied, in the cloth's units. This needs
// Chromium.
pub fn extents_of(tab: BrowserTab, selector: Str) -> List<Extent> {
  cloth = tab.bounding_box(css(".cloth"))
  scale = 1500.0 / cloth.width
  tab.bounding_boxes(css(selector)).map(box => Extent {
    left: (box.x - cloth.x) * scale,
    top: (box.y - cloth.y) * scale,
    right: (box.x + box.width - cloth.x) * scale,
    bottom: (box.y + box.height - cloth.y) * scale,
  })
}

// The one element that matches `parent` has just these children, in this order.
pub fn expect_children(tab: BrowserTab, parent: Str, children: [Text]) {
  expect tab.count(css(parent)) == 1 and tab.count(css("{parent} > *")) == children.size
  for i, child in children {
    expect tab.count(css("{parent} > {child}:nth-child({i + 1})")) == 1
  }
}

pub fn elements_in(picture: Html) -> Int {
  html.tokens(picture.text()).count(it => it is :start(_))
}

// Plays the scene that's open, from its start, by holding the keys of the walkthrough. Then it
// waits for the next scene's curtain.
pub fn play_scene(tab: BrowserTab, chapter: Chapter) {
  play_moves(tab, chapter, moves_for(chapter))
  hold(tab, "right", 100ms)
  wait(2s)
}

// The moves are rehearsed off the page, to find how long each key has to be held.
pub fn play_moves(tab: BrowserTab, chapter: Chapter, moves: [Move]) {
  var rehearsal = entering(chapter, puppet_depth(tab))
  for move in moves {
    ticks = make(edit rehearsal, move).size
    keys = keys_for(move)
    for key in keys { tab.key_down(key) }
    wait(Duration.from_ms((ticks * 1000 + 30) / 60))
    for key in keys { tab.key_up(key) }
  }
}

table keys_for(move: Move) -> List<Text> {
  :right(_)  => ["right"]
  :left(_)   => ["left"]
  :grow(_)   => ["down"]
  :shrink(_) => ["up"]
  :lift      => ["space"]
  :dash(_)   => ["right", "up"]
  :wait(_)   => []
}
