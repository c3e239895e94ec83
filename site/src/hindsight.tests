import json
import test_tabs { BrowserTab, becomes_true, css, open_tab, wait }
import ./playing {
  caveat, choose, cut, expect_plan_begun, line_of_650, marked, offered, open_year, planned_ahead,
  play_through, saga_button, saga_column, see_the_best_plan, step,
}
import ./rules/samples { better_order, cuts_for_650, played, year_of_650 }

with test_tabs

fn status(tab: BrowserTab) -> Text { tab.texts(css(".plan p"))[0] }

test "the suggestions play the year as it was dealt, and a better plan doesn't lower its line" {
  set_time_limit(240s)
  tab = open_tab("/")
  play_through(tab)
  see_the_best_plan(tab)
  expect tab.is_visible("You kept 207 of a possible 637, and won 0 of 21 stars.")
  expect tab.texts(css(".plan p")) == ["The best plan totals 653, and yours 637.", caveat]
  expect tab.texts(css(".plans td:nth-child(2)")).join(", ")
    == "Lamps 143, Larder 80, Roof 89, Feast 107, Boat 81, Sledge 77, Debt 60"
  expect ["Larder 88, Debt 72", "Debt 75, Larder 85"].any(middle => {
    tab.texts(css(".plans td:nth-child(3)")).join(", ")
      == "Lamps 143, Boat 84, Roof 89, Feast 107, {middle}, Sledge 70"
  })

  tab.type("Year", "1000")
  step(tab, "Begin that year")
  play_through(tab, needs: better_order)
  see_the_best_plan(tab)
  expect tab.has_text(css(".sum"), "You kept 182 of a possible 653,")
  expect tab.texts(css(".plan p")) == ["No plan was better than yours."]
  expect tab.count(css(".plans")) == 0
  expect tab.texts(css(".past tbody tr")) == ["1000 207 637 0 the Open-Handed"]
}

test "the best plan goes by the queues that the year really had" {
  set_time_limit(240s)
  tab = open_tab("/")
  play_through(tab, cuts_for_650, needs: better_order)
  see_the_best_plan(tab)
  expect tab.is_visible("You kept 650 of a possible 650, and won 21 of 21 stars.")
  expect status(tab) == "The best plan totals 653, and yours 650."
  expect tab.texts(css(".plans tr:has(strong) td:first-child")) == ["Humpback", "Sperm whale"]
  expect tab.texts(css(".plans strong")) == ["Debt 75", "Larder 85"]
  expect tab.stored(:local, "year") == json.encode(year_of_650())
}

test "only a finished year offers it" {
  (whales, is_offered) = each((6, false), (7, true))
  tab = open_year(played(1000, whales: whales))
  tab.click(saga_button)
  expect tab.is_visible("See the best plan") == is_offered
}

fn saves(tab: BrowserTab) -> List<Text?> {
  tab.stored_keys(:local).map(key => tab.stored(:local, key))
}

test "it shows its progress, is given up when the saga closes, and saves nothing" {
  set_time_limit(120s)
  tab = open_year(played(1000))
  before = saves(tab)
  tab.click("Hear your saga")
  tab.click("See the best plan")
  expect tab.is_focused(css(".plan"))
  expect becomes_true(1s, () => status(tab) == "Trying every need at every whale: 2 of 7 done.")
  expect not tab.is_visible("Try this plan")
  tab.press("escape")
  wait(10s)
  tab.click("Hear your saga")
  expect tab.count(css(".plan")) == 0
  tab.click("See the best plan")
  expect status(tab).ends_with("0 of 7 done.")
  expect becomes_true(10s, () => status(tab) == "The best plan totals 653, and yours 637.")
  expect saves(tab) == before
}

test "it follows the year that another tab saves meanwhile" {
  set_time_limit(120s)
  tab = open_year(played(1001))
  tab.click("Hear your saga")
  tab.click("See the best plan")
  wait(each(25ms, 10s))
  tab.store(:local, "year", json.encode(played(1000)))
  expect becomes_true(10s, () => status(tab) == "The best plan totals 653, and yours 637.")
  tab.store(:local, "year", json.encode(played(1000, whales: 2)))
  expect tab.count(css(".plan")) == 0 and not tab.is_visible("See the best plan")
}

test "it fits a small phone, and comes into sight" {
  set_time_limit(120s)
  tab = open_year(played(1000))
  tab.resize(each(320, 360, 390), 700)
  see_the_best_plan(tab)
  expect not tab.overflows_horizontally(css("dialog, .whales, .plans"))
  (table, button) = (tab.bounding_box(css(".plans")), tab.bounding_box("Try this plan"))
  expect 0.0 <= table.y and table.y + table.height <= button.y and button.y + button.height <= 700.0
}

fn try_the_best_plan() -> BrowserTab {
  tab = open_year(year_of_650())
  see_the_best_plan(tab)
  step(tab, "Try this plan")
  tab
}

test "the plan that's tried is the one that's shown, in any year" {
  set_time_limit(120s)
  number = each(930, 1066)
  tab = open_year(played(number))
  see_the_best_plan(tab)
  shown = tab.texts(css(".plans td:nth-child(3)")).map(text => "{text.cut(' ').0}")
  step(tab, "Try this plan")
  expect tab.is_visible("Year {number} · 0 kept") and marked(tab) + planned_ahead(tab) == shown
  expect tab.is_focused(css(".offer:has(.planned) input:checked"))
}

test "the plan, cut at its best, replaces the year's line and leaves no better one to try" {
  set_time_limit(240s)
  tab = try_the_best_plan()
  var cuts = copy cuts_for_650
  cuts[4] = [(1, 11), (2, 16), (8, 20)]
  cuts[5] = [(4, 3), (5, 8), (8, 12), (14, 13)]
  play_through(tab, cuts)
  see_the_best_plan(tab)
  expect tab.is_visible("You kept 653 of a possible 653, and won 21 of 21 stars.")
  expect tab.texts(css(".past tbody tr")) == ["1000 653 653 21 Loki's Own Knife"]
  expect status(tab) == "No plan was better than yours." and not tab.is_visible("Try this plan")
  tab.click("Copy for a friend")
  expect tab.copied() == """
    The Cutter Chooses Last, year 1000
    ★★★ Beluga 143
    ★★★ Narwhal 84
    ★★★ Orca 89
    ★★★ Right whale 107
    ★★★ Humpback 75
    ★★★ Sperm whale 85
    ★★★ Blue whale 70
    Kept 653 of a possible 653
    """
}

test "the plan stays as it was when the queues turn out differently" {
  set_time_limit(240s)
  tab = try_the_best_plan()
  play_through(tab, until: :humpback)
  expect offered(tab) == "larder 88, sledge 76, debt 75*"
  play_through(tab)
  tab.click("Hear your saga")
  expect saga_column(tab, 2) == ["Lamps", "Boat", "Roof", "Feast", "Debt", "Larder", "Sledge"]
  expect tab.has_text(css(".sum"), "You kept 196 of a possible 653,")
  expect tab.texts(css(".past tbody tr")) == [line_of_650]
}

test "beginning the same year by its number leaves the plan behind" {
  set_time_limit(120s)
  tab = try_the_best_plan()
  tab.click("Year 1000 · 0 kept")
  tab.type("Year", "1000")
  step(tab, "Begin that year")
  expect marked(tab).is_empty() and planned_ahead(tab).is_empty()
  choose(tab, :lamps)
  cut(tab, [(16, 9)])
  step(tab, "Next whale")
  expect offered(tab).starts_with("larder 80*") and marked(tab).is_empty()
}

test "another tab that shows the plan has it too, once it's tried" {
  set_time_limit(120s)
  (first, second) = (open_year(year_of_650()), open_tab("/"))
  for tab in [first, second] { see_the_best_plan(tab) }
  step(first, "Try this plan")
  expect not second.is_visible("Try this plan")
  second.click("Close")
  expect marked(second) == ["Lamps"] and planned_ahead(second) == planned_ahead(first)
  expect_plan_begun(first)
}

test "trying the plan in a tab that missed the news is dropped" {
  set_time_limit(120s)
  (first, second) = (open_year(year_of_650()), open_year(year_of_650(), browser: "deaf"))
  for tab in [first, second] { see_the_best_plan(tab) }
  step(first, "Begin that year")
  news = first.stored(:local, "year")
  second.store(:local, "year", news, is_heard: false)
  step(second, "Try this plan")
  expect second.stored(:local, "year") == news and second.is_visible("The saga of the year 1001")
  second.click("Close")
  for tab in [first, second] {
    expect tab.is_visible("Year 1001 · 0 kept") and tab.texts(css("h2")) == ["Beluga"]
    expect offered(tab).starts_with("boat")
      and marked(tab).is_empty()
      and planned_ahead(tab).is_empty()
  }
}

// Tries the best plan for 1000 as it lies, with these needs at the first whales, and stops at the
// choice that follows them.
fn stray_from_the_plan(needs: [Need]) -> BrowserTab {
  tab = open_year(played(1000))
  see_the_best_plan(tab)
  step(tab, "Try this plan")
  expect marked(tab) + planned_ahead(tab)
    == ["Lamps", "Boat", "Roof", "Feast", "Larder", "Debt", "Sledge"]
  play_through(tab, needs: needs, until: Whale.all[needs.size])
  tab
}

test "leaving the plan once costs no other whale its planned need" {
  set_time_limit(240s)
  tab = stray_from_the_plan([:lamps, :roof])
  for _ in 0..2 {
    expect offered(tab) == "larder 96, feast 90, boat 88*, sledge 87, debt 84"
    expect tab.is_focused(css("#need-boat")) and marked(tab).is_empty()
    tab.reload()
  }

  expect play_through(tab) == ["Boat", "Feast*", "Larder*", "Debt*"]
  tab.click("Hear your saga")
  expect saga_column(tab, 2) == ["Lamps", "Roof", "Boat", "Feast", "Larder", "Debt", "Sledge"]
  expect tab.has_text(css(".sum"), "You kept 188 of a possible 640,")
}

test "nor does leaving it twice" {
  set_time_limit(240s)
  tab = stray_from_the_plan([:roof, :feast])
  expect play_through(tab) == ["Lamps", "Boat", "Larder*", "Debt*"]
  tab.click("Hear your saga")
  expect saga_column(tab, 2)[4..] == ["Larder", "Debt", "Sledge"]
  expect tab.has_text(css(".sum"), "You kept 194 of a possible 583,")
}
