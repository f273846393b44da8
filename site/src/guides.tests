import test_tabs { css }
import ./puppeteer { begin_at, play_moves, transform_of }
import ./walkthrough { Move }

with test_tabs

test "the mark points at the pomegranate, then at the elephant, and then at the way out" {
  route: List<Move> = [:grow(220), :right(380), :lift, :right(770), :shrink(140), :right(1080)]
  (moves, mark) = each((1, (400.0, 273.0)), (3, (1110.0, 390.0)), (6, (1476.0, 330.0)))
  tab = begin_at(:orchard)
  play_moves(tab, :orchard, route[..moves])
  expect transform_of(tab, ".pointer") == mark
}

test "he's prompted to lift a thing only when he can" {
  (height, prompts) = each((160, 0), (220, 1), (300, 0))
  tab = begin_at(:orchard)
  play_moves(tab, :orchard, [:grow(height), :right(380)])
  expect tab.count(css(".prompt")) == prompts
}
