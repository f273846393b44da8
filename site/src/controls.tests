import test_tabs { wait }
import ./puppeteer { begin, remark, shadow_height, transform_of }

with test_tabs

test "a key that's pressed with Ctrl or Alt is left to the browser" {
  tab = begin()
  for (modifier, key) in [("ctrl", "right"), ("alt", "down")] {
    tab.key_down(modifier)
    puppeteer.hold(tab, key, 1s)
    tab.key_up(modifier)
  }

  expect transform_of(tab, ".shadow") == (230.0, 540.0) and shadow_height(tab) == 238.0
  tab.press("ctrl+space")
  wait(100ms)
  expect remark(tab) == ""
  tab.press("space")
  wait(100ms)
  expect remark(tab) == "There’s nothing within his reach."
}
