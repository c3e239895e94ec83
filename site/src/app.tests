import test_tabs { css }
import ./playing { cut, open_at }
import ./rules/whales { Whale }

with test_tabs

test "the busiest screens fit a small phone" {
  tab = open_at(:sperm)
  tab.resize(360, 700)
  expect not tab.overflows_horizontally(css("html"))
    and not tab.overflows_horizontally(css(".ledger"))
  cut(tab, [])
  expect not tab.overflows_horizontally(css("html"))
  tab.click(css("nav button:first-child"))
  expect not tab.overflows_horizontally(css(".whales"))
}

test "the whale and its button fit a laptop without scrolling" {
  tab = open_at(:blue)
  tab.resize(1366, 680)
  board = tab.bounding_box(css(".board"))
  expect board.y + board.height <= 680.0
}

test "no run of clicks, keys and reloads breaks the page" {
  set_time_limit(120s)
  tab = open_at(each(Whale.beluga, Whale.sperm))
  tab.run_random_steps(80)
  expect tab.count(css(".unit")) >= 56
}
