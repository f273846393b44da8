import test_tabs { BrowserTab, css }
import ./puppeteer { is_in_window, on_phone }
import ./reel { Reel, read_acts }
import ./walkthrough { takes }

with test_tabs

fn expect_title(tab: BrowserTab, chapter: Chapter, width: Int, height: Int) {
  words = css(".opening small, .opening strong")
  expect tab.count(css(".opening strong", text: chapter.title)) == 1 and tab.count(words) == 2
  for box in tab.bounding_boxes(words) {
    expect is_in_window(box, width, height)
    expect (box.x + box.width / 2.0).is_near(F64(width) / 2.0, 1.0)
  }
}

test "on an upright phone, each scene's number and title are whole and centered, on both sides" {
  set_time_limit(120s)
  (width, height) = each((360, 740), (390, 844), (412, 915))
  journey = takes(Chapter.all.size)
  tab = on_phone(width, height, journey)
  tab.tap("Perform again")
  for chapter in Chapter.all {
    tab.tap("Scene {Int(chapter) + 1}")
    expect_title(tab, chapter, width, height)
  }

  reel = Reel.of(read_acts(journey)) else panic("a walkthrough doesn't finish")
  tab.tap("Watch your play")
  for chapter in Chapter.all {
    tab.type("Time", "{reel.start_of(chapter)}")
    expect_title(tab, chapter, width, height)
  }
}
