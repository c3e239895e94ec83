import json
import test_tabs { css, open_tab }
import ./playing { begin, cut, go_on, open_to_cut, saga_column, step, year_at }

with test_tabs

test "a year that's half played isn't given up without asking" {
  tab = open_to_cut()
  cut(tab, [(11, 11)])
  tab.click("Year 1000 · 122 kept")
  tab.type("Year", "1066")
  step(tab, "Begin that year")
  tab.click("Cancel")
  expect saga_column(tab, 3) == ["122"]
  expect tab.is_visible("You kept 122 of a possible 143, and won 2 of 3 stars.")
  step(tab, "Begin that year")
  step(tab, "Give it up")
  expect tab.is_visible("Year 1066 · 0 kept") and not tab.is_visible(css("dialog"))
}

test "nor is one that another tab has played unheard" {
  tab = open_to_cut()
  tab.click("Year 1000 · 0 kept")
  played = json.encode(year_at(:orca))
  tab.store(:local, "year", played, is_heard: false)
  step(tab, "Begin that year")
  expect tab.stored(:local, "year") == played and saga_column(tab, 1) == ["Beluga", "Narwhal"]
  step(tab, "Begin that year")
  step(tab, "Give it up")
  expect tab.is_visible("Year 1001 · 0 kept")
}

test "agreeing to give up one year doesn't give up the one that another tab has begun since" {
  (first, second) = (open_to_cut(), open_to_cut())
  cut(first, [(11, 11)])
  first.click("Year 1000 · 122 kept")
  step(first, "Begin that year")
  second.click("Year 1000 · 122 kept")
  second.type("Year", "1066")
  step(second, "Begin that year")
  step(second, "Give it up")
  step(second, "Begin cutting")
  cut(second, [(17, 1)])
  expect first.is_visible("Give up the year 1000?")
  step(first, "Give it up")
  expect second.texts(css(".tally")) == ["Year 1066 · 121 kept"]
  expect first.is_visible("The saga of the year 1066")
}

test "a year that's begun deals its own neighbors and needs, and keeps them over a reload" {
  tab = open_to_cut()
  tab.click("Year 1000 · 0 kept")
  tab.type("Year", "1066")
  step(tab, "Begin that year")
  step(tab, "Begin cutting")
  expect tab.texts(css(".who b")) == ["Ketil", "You"] and tab.has_text(css(".story"), "a sledge")
  cut(tab, [])
  tab.reload()
  go_on(tab)
  expect tab.texts(css(".who b")) == ["Ketil", "Orm", "You"]
  expect tab.has_text(css(".story"), "Your roof needs rafters")
}

test "only a year of the Commonwealth can be begun" {
  tab = open_to_cut()
  tab.click("Year 1000 · 0 kept")
  expect tab.is_visible("There's nothing to tell until you've cut a whale.")
  for year in ["929", "1263", "soon", ""] {
    tab.type("Year", year)
    expect tab.is_disabled("Begin that year")
  }

  tab.type("Year", "930")
  expect tab.is_enabled("Begin that year")
}

test "after the last of them, the year that's offered is 1000" {
  tab = open_tab("/")
  begin(tab, 1262)
  tab.click("Year 1262 · 0 kept")
  expect tab.value("Year") == "1000"
}
