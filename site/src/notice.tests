import test_tabs { BrowserTab, css, open_blank_tab, open_tab, role }
import ./playing {
  begin, cut, lay, open_at, open_to_cut, open_year, past_years, pegs, play_through, step,
}
import ./rules/samples { played }

with test_tabs

const year_lost = "Your saved year couldn't be read, so the page began the year 1000 afresh."
const past_lost = "Your past years couldn't be read, so their list began afresh."

fn notices(tab: BrowserTab) -> List<Text> { tab.texts(css(".notice p")) }

fn damage(tab: BrowserTab, key: Str, text: Str = "\{broken") {
  tab.store(:local, key, text)
  tab.reload()
}

test "a first visit shows no notice, and saves nothing" {
  tab = open_blank_tab()
  tab.set_storage_full(each(false, true))
  tab.visit("/")
  expect notices(tab).is_empty() and tab.texts(role(:alert)).all(text => text.is_empty())
  expect tab.stored_keys(:local).is_empty()
}

test "a year that can't be read is owned up to, and the past years survive it" {
  set_time_limit(120s)
  tab = open_to_cut()
  play_through(tab)
  begin(tab, 1001)
  damage(tab, "year")
  expect tab.texts(css("h2")) == ["Beluga"] and tab.is_visible("Year 1000 · 0 kept")
  expect notices(tab) == [year_lost] and past_years(tab) == ["1000 207 637 0 the Open-Handed"]
  tab.click("Dismiss")
  expect notices(tab).is_empty()
  tab.reload()
  expect notices(tab).is_empty() and past_years(tab).size == 1
}

test "the notice stays through moves and reloads until it's dismissed" {
  tab = open_at(:orca)
  damage(tab, "year", each("\{broken", "", "null", "\{}"))
  if each(false, true) {
    step(tab, "Begin cutting")
    cut(tab, [(11, 11)])
  }

  expect notices(tab) == [year_lost]
  tab.reload()
  expect notices(tab) == [year_lost]
  tab.click("Dismiss")
  tab.reload()
  expect notices(tab).is_empty()
}

test "another loss brings the notice back" {
  tab = open_at(:orca)
  damage(tab, "year")
  tab.click("Dismiss")
  if each(true, false) {
    step(tab, "Begin cutting")
    lay(tab, [(11, 11)])
    damage(tab, "year")
  } else {
    damage(tab, "year", "other damage")
  }

  expect notices(tab) == [year_lost]
}

test "past years that can't be read are owned up to, and the year in play survives them" {
  (whales, tally, lines) = each((1, "Year 1000 · 46 kept", 0), (7, "Year 1000 · 207 kept", 1))
  tab = open_year(played(1000, whales: whales))
  damage(tab, "past_years")
  tab.reload()
  expect notices(tab) == [past_lost] and tab.is_visible(tally) and past_years(tab).size == lines
  tab.press_in("Dismiss", "enter")
  expect tab.is_focused(if whales == 7 { "Hear your saga" } else { "Cut 1, top" })
  tab.reload()
  expect notices(tab).is_empty() and tab.is_visible(tally)
}

test "the notice tells of both losses at once" {
  tab = open_at(:orca)
  tab.store(:local, "past_years", "[")
  damage(tab, "year")
  expect notices(tab) == ["{year_lost} {past_lost}"]
}

test "a tab that has the year already plays on without a notice" {
  tab = open_at(:narwhal)
  tab.store(:local, "year", "\{broken")
  lay(tab, [(9, 9)])
  tab.reload()
  expect notices(tab).is_empty() and pegs(tab) == [(9, 9), (16, 16)]
}

test "dismissing it in one tab does so in both, and leaves what the other has played" {
  first = open_at(:orca)
  damage(first, "year")
  second = open_to_cut()
  lay(second, [(11, 11)])
  expect notices(second) == [year_lost]
  first.press_in("Dismiss", "enter")
  expect first.is_focused("Cut 1, top") and pegs(first) == [(11, 11)]
  expect notices(second).is_empty()
}

test "it shows, and can be dismissed, when nothing can be saved" {
  tab = open_at(:orca)
  tab.store(:local, "year", "\{broken")
  tab.set_storage_full(true)
  tab.reload()
  expect notices(tab) == [year_lost]
  tab.click("Dismiss")
  step(tab, "Begin cutting")
  lay(tab, [(11, 11)])
  expect notices(tab).is_empty()
}

test "a dismissed notice isn't brought back by a tab that never had the loss" {
  first = open_year(played(1000))
  begin(first, 1001)
  second = open_tab("/")
  damage(second, "past_years")
  second.click("Dismiss")
  lay(first, [(11, 11)])
  second.reload()
  expect notices(first).is_empty() and notices(second).is_empty()
}
