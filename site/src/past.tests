import json
import test_tabs { css, open_blank_tab, open_tab }
import ./playing {
  begin, cut, open_at, open_to_cut, open_year, past_years, play_through, saga_button,
  start_the_picks, step, year_at,
}
import ./rules/samples { played }

with test_tabs

const deep_minded_cuts: List<List<(Int, Int)>> = [
  [(16, 9)],
  [(3, 11), (17, 12)],
  [(17, 3), (20, 6)],
  [(3, 7), (6, 12), (15, 13)],
  [(3, 3), (5, 9), (20, 12)],
  [(4, 2), (12, 3), (16, 6), (22, 9)],
  [(4, 8), (8, 11), (14, 12), (17, 15)],
]

test "there's no list until a year is finished" {
  tab = open_at(:blue)
  tab.click(saga_button)
  expect tab.count(css(".past")) == 0
  tab.click("Close")
  start_the_picks(tab, must_ask: true)
  tab.click(saga_button)
  expect tab.texts(css(".past h3")) == ["Past years"]
}

test "each finished year keeps its best line, and one that's given up gets none" {
  set_time_limit(240s)
  (first, second) = ("1000 207 637 0 the Open-Handed", "1001 163 646 0 the Open-Handed")
  tab = open_to_cut()
  play_through(tab)
  expect past_years(tab) == [first]
  begin(tab, 1001)
  cut(tab, [])
  begin(tab, 1002)
  expect past_years(tab) == [first]
  begin(tab, 1001)
  play_through(tab)
  tab.reload()
  expect past_years(tab) == [first, second]

  for cuts in [deep_minded_cuts, []] {
    begin(tab, 1000)
    play_through(tab, cuts)
    expect past_years(tab) == ["1000 568 637 18 the Deep-Minded", second]
  }
}

const first_release_year: Str = embed "rules/year_1066.json"

test "a finished year that the first release saved gets the line that its saga tells" {
  tab = open_blank_tab()
  tab.store(:local, "year", first_release_year)
  tab.visit("/")
  tab.click("Hear your saga")
  expect tab.is_visible("You kept 475 of a possible 668, and won 12 of 21 stars.")
  expect tab.texts(css(".byname b")) == ["the Shrewd"]
  expect tab.texts(css(".past tbody tr")) == ["1066 475 668 12 the Shrewd"]
  step(tab, "Begin that year")
  tab.reload()
  expect past_years(tab) == ["1066 475 668 12 the Shrewd"]
}

fn annals_text(numbers: [Int], kept: Int) -> Text {
  lines = numbers.map(number => "[{number},\{\"kept\":{kept},\"possible\":668,\"stars\":21}]")
  "\{\"outcomes\":[{lines.join(",")}]}"
}

test "a tab that missed the news neither loses a line nor lowers one" {
  tab = open_at(:blue)
  tab.store(:local, "past_years", annals_text([1000, 1066], 600), is_heard: false)
  cut(tab, [])
  if each(false, true) { begin(tab, 1001) }
  tab.reload()
  expect past_years(tab) == ["1000 600 668 21 Loki's Own Knife", "1066 600 668 21 Loki's Own Knife"]
}

test "and it adds its own line to those that it missed" {
  tab = open_at(:blue)
  tab.store(:local, "past_years", annals_text([930], 600), is_heard: false)
  cut(tab, [])

  // The first six whales are on record with nothing kept and nothing possible.
  expect tab.texts(css("output")) == ["15"] and tab.is_visible("Best possible 60")
  expect past_years(tab) == ["930 600 668 21 Loki's Own Knife", "1000 15 60 18 the Deep-Minded"]
}

test "a seventh cut that's dropped gives no line" {
  tab = open_at(:blue)
  tab.store(:local, "year", json.encode(year_at(:orca)), is_heard: false)
  cut(tab, [])
  expect tab.texts(css("h2")) == ["Orca"] and past_years(tab).is_empty()
}

test "two tabs have the same past years, whichever finishes a year or begins the next" {
  first = open_year(played(1001, whales: 6, best: 100))
  second = open_tab("/")
  cut(first, [])
  begin(second, 1002)
  lines = past_years(first)
  expect lines.size == 1 and lines[0].starts_with("1001 163 ") and past_years(second) == lines
}

test "a line that storage had no room for is saved when the next year is begun" {
  tab = open_at(:blue)
  tab.set_storage_full(true)
  cut(tab, [])
  lines = past_years(tab)
  tab.set_storage_full(false)
  begin(tab, 1001)
  tab.reload()
  expect lines.size == 1 and past_years(tab) == lines
}

test "all 333 years are listed, and the button that begins another stays in sight" {
  set_time_limit(120s)
  (width, height) = each((360, 700), (1366, 768))
  tab = open_year(played(1000))
  tab.resize(width, height)
  tab.store(:local, "past_years", annals_text(List.filled_by(333, i => 1262 - i), 600))
  tab.click("Hear your saga")
  expect tab.texts(css(".past td:first-child")) == List.filled_by(333, i => "{930 + i}")
  button = tab.bounding_box("Begin that year")
  expect 0.0 <= button.y and button.y + button.height <= F64(height)
  expect not tab.overflows_horizontally(css(".years"))
}
