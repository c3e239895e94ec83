import test_tabs { css, open_tab, wait }
import ./playing { cut, offered, open_at, open_year, saga_button, tokens_in, year_at }
import ./rules/samples { plan_for_1000 }
import ./rules/whales { Whale }
import ./rules/year { Year }

with test_tabs

test "README.md's example wins the beluga's three stars" {
  tab = open_tab("/")
  expect offered(tab).starts_with("lamps 143*")
  tab.press("enter")
  expect tab.texts(css("output")) == ["46"]
  for key in ["right", "right", "right", "right", "tab", "tab", "left", "left", "left"] {
    tab.press(key)
  }

  expect tab.texts(css("output")) == ["143"] and tokens_in(tab, "B")[1] == 0
  wait(1s)
  tab.click("Cut, and let them choose")
  expect tab.texts(css(".speech b")) == ["Gunnhild takes B."]
  expect tab.texts(css(".ledger tr:first-child .worth")) == ["95", "99"]
  wait(2s)
  expect tab.texts(css(".verdict")) == ["You keep 143. No knife in Iceland could have done better."]
  expect tab.count(css(".progress li:first-child .lit")) == 3
}

test "the busiest screens fit a small phone" {
  tab = open_at(:sperm)
  tab.resize(360, 700)
  expect not tab.overflows_horizontally(css("html"))
    and not tab.overflows_horizontally(css(".ledger, .coming, .needs-left li"))
  cut(tab, [])
  expect not tab.overflows_horizontally(css("html"))
  tab.click(saga_button)
  expect not tab.overflows_horizontally(css(".whales"))
}

test "so does the choice of seven needs, with room for each one's tastes" {
  tab = open_year(each(Year(1000), Year(1000, plan: plan_for_1000)))
  tab.resize(each(320, 360, 390, 700, 1000), 560)
  expect not tab.overflows_horizontally(css("html, .offers, .offer, .coming"))
}

test "a clear gap parts the three pairs on a need's card" {
  tab = open_year(Year(1000))
  tab.resize(each(320, 360, 390, 700, 1000, 1366), 680)
  pairs =
    [1, 2, 3].map(n => tab.bounding_box(css(".offer:first-child .tastes span:nth-child({n})")))
  for i in 1..3 {
    expect pairs[i].x - (pairs[i - 1].x + pairs[i - 1].width) >= 7.5
  }
}

test "the whale and its button fit a laptop without scrolling" {
  tab = open_year(
    each(
      Year(1000),
      Year(1000, plan: plan_for_1000),
      year_at(:beluga),
      year_at(:sperm),
      year_at(:blue),
    )
  )
  tab.resize(1366, 680)
  board = tab.bounding_box(css(".board"))
  expect board.y + board.height <= 680.0
}

test "no run of clicks, keys and reloads breaks the page" {
  set_time_limit(120s)
  tab = open_at(each(Whale.beluga, Whale.sperm))
  tab.run_random_steps(80)
  expect tab.count(css(".unit")) >= 56
}
