import test_tabs { BrowserTab, css, wait }
import ./puppeteer { choices, hold, open_quietly, return_with, shadow_height, title }
import ./walkthrough { takes }

with test_tabs

test "the title screen speaks of the road home once the way out is finished" {
  (scenes, line) = each(
    (0, "A shadow play in seven scenes, and you are the puppeteer."),
    (6, "A shadow play in seven scenes, and you are the puppeteer."),
    (7, "A shadow play in seven scenes, and three more on the road home."),
    (10, "A shadow play in seven scenes, and three more on the road home."),
  )

  expect return_with(takes(scenes)).texts(css(".line")) == [line]
}

fn open_a_friends_link(scenes_finished: Int) -> BrowserTab {
  tab = return_with(takes(scenes_finished))
  tab.visit("/#play={takes().join(".")}")
  tab
}

test "a friend's play doesn't offer the road home to someone who's still on the way out" {
  tab = open_a_friends_link(3)
  expect choices(tab) == ["Watch their play", "Go on to scene 4"]
  tab.click("Watch their play")
  expect tab.texts(css(".transport button")) == ["Pause", "Copy link", "Go backstage"]
  tab.click("Go backstage")
  expect title(tab) == "The Bell and the Bridge"
}

test "a friend's play is offered beside the road home to someone who has finished the way out" {
  expect choices(open_a_friends_link(7))
    == ["Watch their play", "Take the road home", "Perform again"]
}

test "with reduced motion he keeps still behind the title, and can be moved backstage as usual" {
  set_time_limit(120s)
  tab = open_quietly()
  tab.set_reduced_motion(true)
  tab.set_frame_rate(15)
  tab.reload()
  always(() => shadow_height(tab) == 238.0, () => wait(5s))
  tab.click("Begin")
  wait(1100ms)
  hold(tab, "down", 2s)
  expect shadow_height(tab) == 400.0
}
