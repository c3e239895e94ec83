import test_tabs { css, open_tab }
import ./playing {
  choose, cut, go_on, open_to_cut, pegs, play_through, saga_button, saga_column, step,
}

with test_tabs

test "the saga has a line for each whale that's been cut, and adds them up" {
  tab = open_to_cut()
  cut(tab, [(16, 9)])
  go_on(tab)

  // Gunnhild takes the tail, and Ketil the root of the tusk. That leaves three bone, at 2 each.
  cut(tab, [(3, 3), (7, 7)])
  tab.click("Year 1000 · 149 kept")
  expect saga_column(tab, 1) == ["Beluga", "Narwhal"]
  expect saga_column(tab, 3) == ["143", "6"] and saga_column(tab, 4) == ["143", "80"]
  expect saga_column(tab, 6) == ["Nobody", "Ketil"]
  expect tab.count(css(".whales .lit")) == 3
    and tab.count(css(".progress li:first-child .lit")) == 3
  expect tab.is_visible("You kept 149 of a possible 223, and won 3 of 6 stars.")
  expect tab.attribute(css("#kept-1 path"), "d") == "M-8 0H30L30 90H-8Z"
  tab.click("Copy for a friend")
  expect tab.copied()
    == "The Cutter Chooses Last, year 1000\n★★★ Beluga 143\n☆☆☆ Narwhal 6\nKept 149 of a possible 223"
}

test "the saga names the needs that were chosen, and the copy for a friend names none" {
  tab = open_tab("/")
  choose(tab, :roof)
  cut(tab, [])
  step(tab, "Next whale")
  choose(tab, :lamps)
  cut(tab, [])
  tab.click("Year 1000 · 71 kept")
  expect saga_column(tab, 2) == ["Roof", "Lamps"] and saga_column(tab, 4) == ["95", "85"]
  tab.click("Copy for a friend")
  expect tab.copied()
    == "The Cutter Chooses Last, year 1000\n☆☆☆ Beluga 49\n☆☆☆ Narwhal 22\nKept 71 of a possible 180"
}

test "the page says when the saga has been copied" {
  tab = open_to_cut()
  cut(tab, [])
  tab.click(saga_button)
  tab.click("Copy for a friend")
  expect tab.is_visible("Copied.")
}

test "a whole year ends in a byname, and another can be begun" {
  set_time_limit(120s)
  tab = open_to_cut()
  play_through(tab)
  expect not tab.is_visible("Next whale")
  tab.click("Hear your saga")
  expect saga_column(tab, 1).size == 7 and tab.texts(css(".byname b")) == ["the Open-Handed"]
  step(tab, "Begin that year")
  step(tab, "Begin cutting")
  expect tab.is_visible("Year 1001 · 0 kept") and pegs(tab) == [(12, 12)]
}
