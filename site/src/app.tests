import test_tabs { css, open_tab }

with test_tabs

test "the shadow is drawn where the lamp throws it" {
  tab = open_tab("/")
  expect tab.attribute(css(".shadow"), "transform") == "translate(230 540)"
  expect tab.attribute(css(".shadow .figure"), "transform") == "scale(0.595 0.595)"
}
