import json
import test_tabs { BrowserTab, becomes_true, css, open_tab, wait }
import ./playing { begin, choose, cut, open_year, past_years, play_through }
import ./rules/samples { played }

with test_tabs

fn status(tab: BrowserTab) -> Text { tab.texts(css(".plan p"))[0] }

fn see_the_best_plan(tab: BrowserTab) {
  tab.click("Hear your saga")
  tab.click("See the best plan")
  expect becomes_true(10s, () => tab.count(css("progress")) == 0)
}

// Plays a whole year with these needs for the first six whales.
fn play_with(tab: BrowserTab, needs: [Need], cuts: [List<(Int, Int)>] = []) {
  for whale in 0..7 {
    if whale > 0 { tab.click("Next whale") }
    if needs.get(whale) is some(need) { choose(tab, need) }
    cut(tab, cuts.get(whale) else [])
  }
}

const better_order: List<Need> = [:lamps, :boat, :roof, :feast, :larder, :debt]

test "the suggestions play the year as it was dealt, and a better plan doesn't lower its line" {
  set_time_limit(240s)
  tab = open_tab("/")
  tab.click("Begin cutting")
  play_through(tab)
  see_the_best_plan(tab)
  expect tab.is_visible("You kept 207 of a possible 637, and won 0 of 21 stars.")
  expect status(tab) == "The best plan totals 653, and yours 637."
  expect tab.texts(css(".plans td:nth-child(2)")).join(", ")
    == "Lamps 143, Larder 80, Roof 89, Feast 107, Boat 81, Sledge 77, Debt 60"
  expect ["Larder 88, Debt 72", "Debt 75, Larder 85"].any(middle => {
    tab.texts(css(".plans td:nth-child(3)")).join(", ")
      == "Lamps 143, Boat 84, Roof 89, Feast 107, {middle}, Sledge 70"
  })

  tab.type("Year", "1000")
  tab.click("Begin that year")
  play_with(tab, better_order)
  see_the_best_plan(tab)
  expect tab.has_text(css(".sum"), "You kept 182 of a possible 653,")
  expect status(tab) == "No plan was better than yours." and tab.count(css(".plans")) == 0
  expect tab.texts(css(".past tbody tr")) == ["1000 207 637 0 the Open-Handed"]
}

test "the best plan goes by the queues that the year really had" {
  set_time_limit(240s)
  tab = open_tab("/")
  play_with(tab, better_order, [
    [(16, 9)],
    [(6, 13), (15, 14)],
    [(17, 3), (22, 6)],
    [(3, 7), (6, 12), (15, 13)],
    [(5, 6), (14, 7), (20, 9)],
    [(4, 3), (6, 7), (13, 8), (17, 13)],
    [(1, 10), (2, 15), (3, 21), (9, 22)],
  ])
  see_the_best_plan(tab)
  expect tab.is_visible("You kept 650 of a possible 650, and won 21 of 21 stars.")
  expect status(tab) == "The best plan totals 653, and yours 650."
  expect tab.texts(css(".plans tr:has(strong) td:first-child")) == ["Humpback", "Sperm whale"]
  expect tab.texts(css(".plans strong")) == ["Debt 75", "Larder 85"]
}

test "only a finished year offers it" {
  (whales, is_offered) = each((6, false), (7, true))
  tab = open_year(played(1000, whales: whales))
  tab.click(css("nav button:first-child"))
  expect tab.is_visible("See the best plan") == is_offered
}

fn saves(tab: BrowserTab) -> List<Text?> {
  tab.stored_keys(:local).map(key => tab.stored(:local, key))
}

test "it shows its progress, is given up when the saga closes, and saves nothing" {
  set_time_limit(120s)
  tab = open_year(played(1000))
  before = saves(tab)
  tab.click("Hear your saga")
  tab.click("See the best plan")
  expect tab.is_focused(css(".plan"))
  expect becomes_true(1s, () => status(tab) == "Trying every need at every whale: 2 of 7 done.")
  tab.press("escape")
  wait(10s)
  tab.click("Hear your saga")
  expect tab.count(css(".plan")) == 0
  tab.click("See the best plan")
  expect status(tab).ends_with("0 of 7 done.")
  expect becomes_true(10s, () => status(tab) == "The best plan totals 653, and yours 637.")
  expect saves(tab) == before
}

test "it follows the year that another tab saves meanwhile" {
  set_time_limit(120s)
  tab = open_year(played(1001))
  tab.click("Hear your saga")
  tab.click("See the best plan")
  wait(each(25ms, 10s))
  tab.store(:local, "year", json.encode(played(1000)))
  expect becomes_true(10s, () => status(tab) == "The best plan totals 653, and yours 637.")
  tab.store(:local, "year", json.encode(played(1000, whales: 2)))
  expect tab.count(css(".plan")) == 0 and not tab.is_visible("See the best plan")
}

test "it fits a small phone, and comes into sight" {
  set_time_limit(120s)
  tab = open_year(played(1000))
  tab.resize(each(320, 360, 390), 700)
  see_the_best_plan(tab)
  expect not tab.overflows_horizontally(css("dialog, .whales, .plans"))
  table = tab.bounding_box(css(".plans"))
  expect 0.0 <= table.y and table.y + table.height <= 700.0
}
