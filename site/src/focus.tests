import json
import test_tabs { BrowserTab, css, wait }
import ./playing {
  cut, open_at, open_to_cut, open_year, pegs, saga_button, start_the_picks, step, year_after,
  year_at,
}
import ./rules/whales { Whale }
import ./rules/year { Year }

with test_tabs

fn expect_first_stake_in_hand(tab: BrowserTab) {
  expect tab.is_focused("Cut 1, top")
  (top, bottom) = pegs(tab)[0]
  tab.press("right")
  expect pegs(tab)[0] == (top + 1, bottom)
}

fn expect_first_need_in_hand(tab: BrowserTab) {
  first = css(".offer:first-child input")
  expect tab.is_focused(first) and tab.is_checked(first)
  tab.press("enter")
  expect_first_stake_in_hand(tab)
}

test "every next whale comes ashore with the focus on its first need, and then its first stake" {
  set_time_limit(120s)
  whale = each(Whale.all.filter(it => it != :blue))
  tab = open_year(year_after(whale))
  if each(false, true) { tab.click("See the best cuts") }
  tab.press_in("Next whale", each("enter", "space"))
  if whale == :sperm { expect_first_stake_in_hand(tab) } else { expect_first_need_in_hand(tab) }
}

test "so does a year's first whale, whatever the year before it had come to" {
  set_time_limit(120s)
  tab = open_year(
    each(Year(1000), year_at(:beluga), year_after(:beluga), year_at(:orca), year_after(:blue))
  )
  opener = if tab.is_visible("Hear your saga") { "Hear your saga" } else { saga_button }

  tab.press_in(opener, "enter")
  tab.type("Year", each("1000", "1066"))
  tab.press_in(each("Year", "Begin that year"), "enter")
  if tab.is_visible("Give it up") { tab.press_in("Give it up", "enter") }
  expect_first_need_in_hand(tab)
}

test "after Next whale and Begin cutting, an arrow key moves the first rope at once" {
  tab = open_to_cut()
  cut(tab, [])
  expect tab.is_focused("Next whale")
  tab.press("enter")
  tab.press("enter")
  expect tab.is_focused("Cut 1, top") and pegs(tab) == [(8, 8), (16, 16)]
  tab.press("right")
  expect pegs(tab) == [(9, 8), (16, 16)]
}

// Each dialog that can be opened from a step's own controls.
type Cover = help_while_choosing | help_while_cutting | help_at_verdict | question | saga

// Opens the dialog, and gives what had the focus and the button that closes it.
fn open_under(cover: Cover) -> (BrowserTab, Text, Text) {
  (year, opener, key, closer) = match cover {
    :help_while_choosing => (Year(1000), css("#need-roof"), "?", "Close")
    :help_while_cutting => (year_at(:beluga), "Hint", "?", "Close")
    :help_at_verdict => (year_after(:beluga), "See the best cuts", "?", "Close")
    :question => (year_at(:beluga), "Cut, and let them choose", "enter", "Keep trying")
    :saga => (year_after(:blue), "Hear your saga", "enter", "Close")
  }

  tab = open_year(year)
  tab.press_in(opener, key)
  (tab, opener, closer)
}

fn choosing_at_the_narwhal() -> Year {
  var year = year_after(:beluga)
  year.advance()
  year
}

test "whatever step comes behind a dialog, it has the focus once that's closed" {
  set_time_limit(120s)
  (tab, _, closer) = open_under(each(Cover.all))
  (news, focused) = each(
    (choosing_at_the_narwhal(), css("#need-larder")),
    (year_at(:narwhal), "Cut 1, top"),
    (year_after(:narwhal), "Next whale"),
  )
  tab.store(:local, "year", json.encode(news))
  expect tab.count(css("dialog :focus")) == 1
  if each(false, true) { tab.click(closer) } else { tab.press("escape") }
  expect tab.is_focused(focused)
}

test "so it does if the saga stayed open, because its year was dropped for another tab's" {
  (tab, _, _) = open_under(:saga)
  tab.store(:local, "year", json.encode(year_at(:narwhal)), is_heard: false)
  tab.press_in("Begin that year", "enter")
  expect tab.is_focused("Begin that year")
  tab.press("escape")
  expect tab.is_focused("Cut 1, top")
}

test "if no step has come, the focus goes back to where it was" {
  (tab, opener, _) = open_under(each(Cover.all))
  tab.press("escape")
  expect tab.is_focused(opener)
}

test "so it does to a button in the bar along the top, though the picks have ended" {
  tab = open_at(:beluga)
  start_the_picks(tab, by: :keyboard, must_ask: true)
  opener = each(saga_button, "How to play")
  tab.press_in(opener, "enter")
  wait(3s)
  tab.press("escape")
  expect tab.is_focused(opener)
}

test "a question in the saga gives the focus back to its button, and the saga then to the bar's" {
  tab = open_to_cut()
  cut(tab, [])
  tab.click(saga_button)
  step(tab, "Begin that year")
  tab.click("Cancel")
  expect tab.is_visible("The saga of the year 1000") and tab.is_focused("Begin that year")
  tab.press("escape")
  expect tab.is_focused("Year 1000 · 46 kept")
}

test "if the picks end behind How to play, it keeps the focus, and then Enter goes on" {
  (whale, next) = each((Whale.beluga, "Narwhal"), (Whale.blue, "The saga of the year 1000"))
  tab = open_at(whale)
  start_the_picks(tab, by: :keyboard)
  tab.press("?")
  wait(3s * whale.neighbors)
  expect tab.is_focused("Close")
  tab.press("escape")
  tab.press("enter")
  expect tab.texts(css("h2")).last() == next
}
