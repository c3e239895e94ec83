import json
import test_tabs { BrowserTab, css, wait }
import ./playing { open_at, open_year, saga_button, start_the_picks, year_after, year_at }
import ./rules/year { Year }

with test_tabs

// Each dialog that can be opened from a step's own controls.
type Cover = help_while_choosing | help_while_cutting | help_at_verdict | question | saga

// Opens the dialog, and gives what had the focus and the button that closes it.
fn open_under(cover: Cover) -> (BrowserTab, Text, Text) {
  (year, opener, key, closer) = match cover {
    :help_while_choosing => (Year(1000), css("#need-roof"), "?", "Close")
    :help_while_cutting => (year_at(:beluga), "Hint", "?", "Close")
    :help_at_verdict => (year_after(:beluga), "See the best cuts", "?", "Close")
    :question => (year_at(:beluga), "Cut, and let them choose", "enter", "Keep trying")
    :saga => (year_after(:blue), "Hear your saga", "enter", "Close")
  }

  tab = open_year(year)
  tab.press_in(opener, key)
  (tab, opener, closer)
}

fn choosing_at_the_narwhal() -> Year {
  var year = year_after(:beluga)
  year.advance()
  year
}

test "whatever step comes behind a dialog, it has the focus once that's closed" {
  set_time_limit(120s)
  (tab, _, closer) = open_under(each(Cover.all))
  (news, focused) = each(
    (choosing_at_the_narwhal(), css("#need-larder")),
    (year_at(:narwhal), "Cut 1, top"),
    (year_after(:narwhal), "Next whale"),
  )
  tab.store(:local, "year", json.encode(news))
  expect tab.count(css("dialog :focus")) == 1
  if each(false, true) { tab.click(closer) } else { tab.press("escape") }
  expect tab.is_focused(focused)
}

test "if none has come, the focus goes back to where it was" {
  (tab, opener, _) = open_under(each(Cover.all))
  tab.press("escape")
  expect tab.is_focused(opener)
}

test "so it does to a button in the bar along the top, though the picks have ended" {
  tab = open_at(:beluga)
  start_the_picks(tab, by: :keyboard, must_ask: true)
  opener = each(saga_button, css("nav button:last-child"))
  tab.press_in(opener, "enter")
  wait(3s)
  tab.press("escape")
  expect tab.is_focused(opener)
}
