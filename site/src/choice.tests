import test_tabs { BrowserTab, css, open_blank_tab, open_tab }
import ./playing {
  beluga_offers, choose, cut, lay, marked, offered, open_to_cut, open_year, pegs, planned_ahead,
  step, year_after,
}
import ./rules/samples { plan_for_1000 }
import ./rules/year { Year }

with test_tabs

fn wish(tab: BrowserTab) -> Text { tab.texts(css(".story strong"))[0] }

const roof_wish = "Your roof needs rafters, so you want bone."

test "the beluga offers every need with its tastes and its best, and the first has the focus" {
  tab = open_tab("/")
  expect offered(tab) == beluga_offers and tab.is_focused(css("#need-lamps"))
  expect tab.texts(css(".offer .tastes span")).join("") == "252522225441144414333"
  expect tab.texts(css(".queue b")) == ["Gunnhild"]
  expect tab.texts(css(".queue .tastes span")) == ["6", "2", "1"]
  expect tab.count(css(".unit")) == 56
}

test "no rope, hint or cut can be had until cutting begins" {
  tab = open_tab("/")
  tab.press("h")
  tab.point_at(css(".beach"), 120.0, 45.0)
  tab.pointer_down()
  tab.point_at(css(".beach"), 90.0, 45.0)
  tab.pointer_up()
  expect tab.count(css(".hint, .rope, .ring, .gauge")) == 0
  expect not tab.is_visible("Hint") and not tab.is_visible("Cut, and let them choose")
  step(tab, "Begin cutting")
  expect pegs(tab) == [(12, 12)] and tab.count(css(".hint")) == 0 and tab.is_disabled("Undo")
}

test "the selection can be changed freely, and a reload leaves the choice open" {
  tab = open_tab("/")
  tab.click(css("#need-debt"))
  tab.click(css("#need-larder"))
  tab.press("right")
  expect offered(tab) == "lamps 143, larder 95, roof 95*, feast 127, boat 127, sledge 81, debt 111"
  tab.reload()
  expect offered(tab) == beluga_offers and tab.stored_keys(:local).is_empty()
}

test "the chosen need is scored, can't be reopened, and isn't offered again" {
  tab = open_tab("/")
  choose(tab, :roof)
  expect tab.is_focused("Cut 1, top") and tab.texts(css("output")) == ["49"]
  expect tab.texts(css(".marks b")) == ["71", "83", "95"]
  expect tab.texts(css(".ledger .tastes span")) == ["6", "2", "1", "2", "2", "5"]
  lay(tab, [(11, 12)])
  for _ in 0..2 { tab.press("ctrl+z") }
  expect wish(tab) == roof_wish and offered(tab) == ""
  tab.reload()
  expect wish(tab) == roof_wish and offered(tab) == "" and pegs(tab) == [(12, 12)]
  cut(tab, [])
  tab.click("See the best cuts")
  expect tab.texts(css(".verdict")) == ["These cuts would have left you 95. You kept 49."]
  step(tab, "Next whale")
  expect offered(tab) == "lamps 85*, larder 80, feast 86, boat 84, sledge 73, debt 69"

  // These cuts slight Ketil.
  step(tab, "Begin cutting")
  expect tab.texts(css("output")) == ["22"]
  cut(tab, [])
  tab.double_click("Next whale")
  expect offered(tab) == "larder 96*, feast 90, boat 88, sledge 87, debt 84"
  expect tab.texts(css(".queue b")) == ["Ketil", "Gunnhild"]
  expect tab.texts(css(".person .name")) == ["Ketil", "Gunnhild", "You"]
}

test "the hint goes by the chosen need, before a reload and after it" {
  tab = open_tab("/")
  choose(tab, :sledge)
  if each(false, true) { tab.reload() }
  tab.click("Hint")
  expect tab.attribute(css(".hint"), "d") == "M-8 0H10L210 90H-8Z"
  lay(tab, [(1, 21)])
  expect tab.texts(css("output")) == ["81"]
}

test "the blue whale gets the need that's left, with no choosing" {
  tab = open_year(year_after(:sperm))
  step(tab, "Next whale")
  expect offered(tab) == "" and wish(tab) == "You have a fine to pay, and any goods will do."
}

test "a choice in one tab closes it in the other" {
  (first, second) = (open_tab("/"), open_tab("/"))
  second.click(css("#need-feast"))
  choose(first, :roof)
  expect wish(second) == roof_wish and offered(second) == ""
  cut(first, [])
  step(first, "Next whale")
  expect offered(second).starts_with("lamps 85*")
}

test "a choice in a tab that missed the news is dropped" {
  first = open_tab("/")
  second = open_tab("/", browser: "deaf")
  choose(first, :roof)
  news = first.stored(:local, "year")
  second.store(:local, "year", news, is_heard: false)
  choose(second, :feast)
  expect wish(first) == roof_wish and wish(second) == roof_wish
  expect second.stored(:local, "year") == news and second.texts(css(".marks b"))[2] == "95"
}

test "nor is it made at a later whale that the tab never showed" {
  first = open_to_cut()
  second = open_tab("/", browser: "deaf")
  cut(first, [])
  step(first, "Next whale")
  second.store(:local, "year", first.stored(:local, "year"), is_heard: false)
  choose(second, :feast)
  expect offered(second).starts_with("larder 80*") and second.is_focused(css("#need-larder"))
}

// The page saved this before there was any choosing.
const saved_at_the_orca: Str = embed "rules/year_1000_at_the_orca.json"

test "an earlier save keeps the need on the beach, and choosing starts at the next whale" {
  tab = open_blank_tab()
  tab.store(:local, "year", saved_at_the_orca)
  tab.visit("/")
  expect tab.count(css(".notice")) == 0 and tab.is_visible("Year 1000 · 89 kept")
  expect wish(tab) == roof_wish and offered(tab) == ""
  cut(tab, [])
  step(tab, "Next whale")
  expect offered(tab) == "feast 107*, boat 89, sledge 91, debt 87"
}

test "a save that meets a need twice is set aside, with the notice" {
  tab = open_blank_tab()
  tab.store(:local, "year", saved_at_the_orca.replace(each("larder", "roof"), "lamps"))
  tab.visit("/")
  expect tab.has_text(css(".notice"), "Your saved year couldn't be read")
  expect offered(tab) == beluga_offers
}

// The page saved this before a plan could be tried.
const saved_at_the_narwhal: Str = embed "rules/year_1000_at_the_narwhal.json"

test "an earlier save is read with no plan" {
  tab = open_blank_tab()
  tab.store(:local, "year", saved_at_the_narwhal)
  tab.visit("/")
  expect tab.count(css(".notice")) == 0 and tab.is_visible("Year 1000 · 49 kept")
  expect offered(tab) == "lamps 85*, larder 80, feast 86, boat 84, sledge 73, debt 69"
  expect marked(tab).is_empty() and planned_ahead(tab).is_empty()
}

// Opens a year with a plan, and plays until the narwhal's choice is open.
fn follow_plan_to_narwhal() -> BrowserTab {
  tab = open_year(Year(1000, plan: plan_for_1000))
  step(tab, "Begin cutting")
  cut(tab, [(16, 9)])
  step(tab, "Next whale")
  tab
}

fn expect_boat_in_hand(tab: BrowserTab) {
  expect offered(tab) == "larder 80, roof 72, feast 86, boat 84*, sledge 73, debt 69"
  expect tab.is_focused(css("#need-boat")) and marked(tab) == ["Boat"]
  expect tab.texts(css(".planned")) == ["planned"]
}

test "the planned need is selected, focused and marked, after a reload and in another tab too" {
  tab = follow_plan_to_narwhal()
  expect_boat_in_hand(tab)
  tab.click(css("#need-feast"))
  expect tab.is_checked(css("#need-feast")) and marked(tab) == ["Boat"]
  tab.reload()
  expect_boat_in_hand(tab)
  expect_boat_in_hand(open_tab("/"))
}

test "a planned need that an earlier whale has used isn't offered again" {
  tab = follow_plan_to_narwhal()
  tab.click(css("#need-roof"))
  expect planned_ahead(tab) == ["Roof", "Feast", "Debt", "Larder", "Sledge"]
  step(tab, "Begin cutting")
  expect wish(tab) == roof_wish
  expect planned_ahead(tab) == ["Roof, already used", "Feast", "Debt", "Larder", "Sledge"]
  cut(tab, [])
  step(tab, "Next whale")
  expect offered(tab) == "larder 96, feast 90, boat 88*, sledge 87, debt 84"
  expect tab.is_focused(css("#need-boat")) and marked(tab).is_empty()

  // The rest of the plan still stands.
  choose(tab, :boat)
  cut(tab, [])
  step(tab, "Next whale")
  expect tab.is_checked(css("#need-feast")) and marked(tab) == ["Feast"]
}
