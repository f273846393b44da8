// These tie what the browser really shows to the boxes that the rules are proved of. The tests of
// the prince and the scenery say how closely each drawing keeps to its box, and these say that the
// page puts those drawings in their places, at their sizes.
import test_tabs { BrowserTab, css, wait }
import ./art/lace { Spot }
import ./puppeteer {
  begin, elements_in, expect_children, extents_of, hold, return_with, shadow_blur, shadow_height,
}
import ./reel { Reel, read_acts }
import ./rules/scene { Thing }
import ./scenery { ink_of }
import ./tracing { Extent, outline }
import ./walkthrough { entering, finishing_from, legs, takes }

with test_tabs

type View = from_backstage | from_audience

// Where each match shows, as the puppeteer would see it.
fn shown(tab: BrowserTab, side: View, selector: Str) -> List<Extent> {
  if tab.count(css(selector)) == 0 { return [] }
  extents_of(tab, selector).map(it => match side {
    :from_backstage => it
    :from_audience => Extent { ..it, left: 1500.0 - it.right, right: 1500.0 - it.left }
  })
}

fn expect_near(drawn: [Extent], wanted: [Extent]) {
  expect drawn.size == wanted.size
  for i, extent in drawn { expect extent.is_near(wanted[i], 1.0) }
}

// `parts` has to make up the prince, as he'd be drawn with these feet and this height.
fn expect_prince(parts: [Extent], play: Play, feet: Spot, height: F64) {
  (scale, facing) = (height / drawn_height, F64(play.gait.facing.sign))
  spots = outline(Prince.html(Pose(play.gait, play.props.carried is not none)))
  wanted = Extent.around(spots.map(it => (feet.0 + it.0 * scale * facing, feet.1 + it.1 * scale)))
  drawn = Extent.around(parts.flat_map(it => [(it.left, it.top), (it.right, it.bottom)]))

  // A browser measures a limb that's turned by the corners of its box, but his crown is upright.
  expect drawn.is_near(wanted, height * 0.04) and drawn.top.is_near(wanted.top, 0.5)
  expect feet.1 - height * 1.01 <= drawn.top <= feet.1 - height * 0.92
}

fn thing_at(base: Spot, thing: Thing) -> Extent {
  Extent.around(outline(ThingShape.html(thing)).map(it => (base.0 + it.0, base.1 + it.1)))
}

// Every element on the cloth is accounted for. So whatever is black is the prince or a piece that
// the rules know of, and nothing else that moves can come through to the audience.
fn expect_nothing_else(chapter: Chapter, play: Play, tab: BrowserTab) {
  expect_children(tab, ".cloth", ["svg.dyed", "svg.ink", "svg.ink.moving"])
  expect tab.count(css(".dyed *")) == elements_in(Backdrop.html(chapter))

  (pieces, props) = (play.scene.pieces, play.props)
  var standing: List<Text> = List.filled(pieces.count(it => it.kind is :tower | :crag), ".doorway")
  fixed = pieces.filter(piece => piece.track is none)
  standing.append(fixed.map(piece => ".piece.{piece.kind.name}") + [".brass"])
  expect_children(tab, ".cloth > .ink:not(.moving)", standing)
  expect tab.count(css(".cloth > .ink:not(.moving) *"))
    == elements_in(Scenery.html(pieces, play.done))
      + elements_in(Landmarks.html(chapter, play.done))

  var moving = List<Text>()
  for track in pieces.filter_map(piece => piece.track) {
    if track.drive is :bell(_, _) { moving.push(".brass.gate-bell") }
    moving.push(".carriage")
  }

  moving.append(props.lying.map(_ => ".lying") + ["filter", ".shadow"])
  expect tab.count(css(".gate-bell, .gate-bell *, .carriage, .carriage *"))
    == elements_in(Machinery.html(pieces, play.done))
  expect tab.count(css(".carriage > :not(.piece, .rigging)")) == 0
  expect tab.count(css(".lying *")) == props.lying.size
  if props.carried is some(prop) {
    moving.push(".carried")
    expect_children(tab, ".carried", ["path.{prop.thing.name}"])
  }

  expect_children(tab, ".cloth > .moving", moving)

  // He's cut from six pieces of leather, and four limbs of two pieces each.
  expect tab.count(css(".shadow :not(g)")) == 14
}

// Everything that the rules know of is drawn where they have it.
fn expect_picture_of(chapter: Chapter, play: Play, tab: BrowserTab, side: View) {
  expect_nothing_else(chapter, play, tab)
  shadow = play.shadow()
  feet = (F64(shadow.feet.x), F64(shadow.feet.y))
  expect_prince(shown(tab, side, ".shadow path"), play, feet, F64(shadow.height))
  expect_scenery(play, tab, side)

  lying = play.props.lying.map(it => thing_at((F64(it.at.x), F64(it.at.y)), it.prop.thing))
  expect_near(shown(tab, side, ".lying"), lying)

  scale = F64(shadow.height) / drawn_height
  hand = Pose(play.gait, true).hand_at(feet, scale, F64(play.gait.facing.sign))
  carried = [play.props.carried].filter_map(it => it).map(it => thing_at(hand, it.thing))
  expect_near(shown(tab, side, ".carried"), carried)
}

fn expect_scenery(play: Play, tab: BrowserTab, side: View) {
  on_stage = play.scene.pieces.filter(piece => piece.is_on_stage(play.done))

  // The pieces that move are drawn last.
  wanted = on_stage.sorted_by(it => it.track is not none).map(it => Extent.around(ink_of(it)))
  expect_near(shown(tab, side, ".piece:not(.off)"), wanted)

  // A piece that isn't solid now has left its place. The step stays there, as a dotted line.
  for piece in play.scene.pieces.filter(it => not it.is_on_stage(play.done) and it.kind != :step) {
    box = Extent.of(piece.rect)
    (x, y) = ((box.left + box.right) / 2.0, (box.top + box.bottom) / 2.0)
    [gone] = shown(tab, side, ".piece.off.{piece.kind.name}") else panic("a piece is missing")
    expect not (gone.left < x < gone.right and gone.top < y < gone.bottom)
  }
}

test "backstage, each scene opens with everything where the rules have it" {
  set_time_limit(120s)
  tab = return_with(takes(Chapter.all.size))
  tab.set_frame_rate(4)
  tab.click("Perform again")
  for leg in legs(Chapter.all.size) {
    (chapter, play) = (leg.chapter, entering(leg.chapter, leg.depth))
    tab.click("Scene {Int(chapter) + 1}")
    expect_picture_of(chapter, play, tab, :from_backstage)
    if chapter is :gorge | :summit {
      wanted = Extent.around(outline(Landmarks.html(chapter, 0)))
      expect_near(shown(tab, :from_backstage, ".cloth .brass"), [wanted])
    }

    // The puppet is 100 high, on the line from the flame at 750, 850 to his shadow's feet.
    (feet, part) = (play.shadow().feet, F64(play.place.depth) / 1000.0)
    held_at = (750.0 + F64(feet.x - 750) * part, 850.0 + F64(feet.y - 850) * part)
    expect_prince(shown(tab, :from_backstage, ".puppet path"), play, held_at, 100.0)
  }
}

test "all through the performance, the audience sees everything where the rules have it, mirrored" {
  set_time_limit(120s)
  journey = takes(Chapter.all.size)
  var reel = Reel.of(read_acts(journey)) else panic("a walkthrough doesn't finish")
  tab = return_with(journey)
  tab.set_frame_rate(4)
  tab.click("Watch your play")
  tab.click("Pause")
  var seen = List<Play>()
  for position in 0..reel.length() by 200 {
    reel.wind_to(position)
    tab.type("Time", "{position}")
    wait(2s)
    expect_picture_of(reel.chapter(), reel.play, tab, :from_audience)
    seen.push(reel.play)
  }

  expect seen.any(play => play.shadow().height > 380)
    and seen.any(play => play.shadow().height < 140)
  expect seen.any(play => play.props.carried is not none and play.gait.facing == :left)
}

test "the shadow is blurred and paler the nearer he is to the lamp, and nothing else is" {
  (key, time, height, blur, opacity) = each(
    ("up", 2s, 125.0, "0.06", "1.00"),
    ("up", 0s, 238.0, "1.71", "0.91"),
    ("down", 2s, 400.0, "8.16", "0.59"),
  )

  tab = begin()
  hold(tab, key, time)
  expect shadow_height(tab) == height and shadow_blur(tab) == blur
  expect tab.attribute(css(".shadow"), "opacity") == opacity
  expect tab.count(css(".cloth [filter], .cloth [opacity], .cloth [style]")) == 1
}

test "the audience sees him as blurred as the puppeteer did" {
  tab = return_with(["d99" + finishing_from(:palace, "d99")] + takes()[1..])
  tab.click("Watch your play")
  tab.click("Pause")
  expect shadow_blur(tab) == "1.71"
  tab.type("Time", "195")
  expect shadow_blur(tab) == "8.16"
}
