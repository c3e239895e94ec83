import test_tabs { BrowserTab, css }
import ./playing { cut, open_at, open_year, pegs, saga_button, year_after, year_at }
import ./rules/samples { plan_for_1000 }
import ./rules/whales { Whale }
import ./rules/year { Year }

with test_tabs

test "the busiest screens fit a small phone" {
  tab = open_at(:sperm)
  tab.resize(360, 700)
  expect not tab.overflows_horizontally(css("html"))
    and not tab.overflows_horizontally(css(".ledger, .coming, .needs-left li"))
  cut(tab, [])
  expect not tab.overflows_horizontally(css("html"))
  tab.click(saga_button)
  expect not tab.overflows_horizontally(css(".whales"))
}

test "so does the choice of seven needs, with room for each one's tastes" {
  tab = open_year(each(Year(1000), Year(1000, plan: plan_for_1000)))
  tab.resize(each(320, 360, 390, 700, 1000), 560)
  expect not tab.overflows_horizontally(css("html, .offers, .offer, .coming"))
}

test "a clear gap parts the three pairs on a need's card" {
  tab = open_year(Year(1000))
  tab.resize(each(320, 360, 390, 700, 1000, 1366), 680)
  pairs =
    [1, 2, 3].map(n => tab.bounding_box(css(".offer:first-child .tastes span:nth-child({n})")))
  for i in 1..3 {
    expect pairs[i].x - (pairs[i - 1].x + pairs[i - 1].width) >= 7.5
  }
}

test "the whale and its button fit a laptop without scrolling" {
  tab = open_year(
    each(
      Year(1000),
      Year(1000, plan: plan_for_1000),
      year_at(:beluga),
      year_at(:sperm),
      year_at(:blue),
    )
  )
  tab.resize(1366, 680)
  board = tab.bounding_box(css(".board"))
  expect board.y + board.height <= 680.0
}

test "no run of clicks, keys and reloads breaks the page" {
  set_time_limit(120s)
  tab = open_at(each(Whale.beluga, Whale.sperm))
  tab.run_random_steps(80)
  expect tab.count(css(".unit")) >= 56
}

fn expect_first_stake_in_hand(tab: BrowserTab) {
  expect tab.is_focused("Cut 1, top")
  (top, bottom) = pegs(tab)[0]
  tab.press("right")
  expect pegs(tab)[0] == (top + 1, bottom)
}

fn expect_first_need_in_hand(tab: BrowserTab) {
  first = css(".offer:first-child input")
  expect tab.is_focused(first) and tab.is_checked(first)
  tab.press("enter")
  expect_first_stake_in_hand(tab)
}

test "every next whale comes ashore with the focus on its first need, and then its first stake" {
  set_time_limit(120s)
  whale = each(Whale.all.filter(it => it != :blue))
  tab = open_year(year_after(whale))
  if each(false, true) { tab.click("See the best cuts") }
  tab.press_in("Next whale", each("enter", "space"))
  if whale == :sperm { expect_first_stake_in_hand(tab) } else { expect_first_need_in_hand(tab) }
}

test "so does a year's first whale, whatever the year before it had come to" {
  set_time_limit(120s)
  tab = open_year(
    each(Year(1000), year_at(:beluga), year_after(:beluga), year_at(:orca), year_after(:blue))
  )
  opener = if tab.is_visible("Hear your saga") { "Hear your saga" } else { saga_button }

  tab.press_in(opener, "enter")
  tab.type("Year", each("1000", "1066"))
  tab.press_in(each("Year", "Begin that year"), "enter")
  if tab.is_visible("Give it up") { tab.press_in("Give it up", "enter") }
  expect_first_need_in_hand(tab)
}
