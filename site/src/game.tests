import json
import test_tabs { BrowserTab, css, open_blank_tab, wait }
import ./playing { cut, go_on, lay, open_at, open_to_cut, pegs, start_the_picks, step, year_at }

with test_tabs

test "a reload keeps the cuts that have been laid" {
  tab = open_to_cut()
  lay(tab, [(14, 10)])
  tab.reload()
  expect pegs(tab) == [(14, 10)]
}

test "a reload while the neighbors are picking doesn't take the cuts back" {
  tab = open_to_cut()
  lay(tab, [(11, 11)])
  tab.click("Cut, and let them choose")
  tab.reload()
  expect tab.has_text(css(".verdict"), "You keep 122,") and tab.is_visible("Next whale")
}

test "two tabs play the same game, and neither undoes the other's work" {
  (first, second) = (open_to_cut(), open_to_cut())
  lay(first, [(13, 12)])
  expect first.is_enabled("Undo")
  lay(second, [(11, 11)])
  expect pegs(first) == [(11, 11)] and first.is_disabled("Undo")
  cut(second, [])
  go_on(second)
  expect first.texts(css("h2")) == ["Narwhal"]
}

// Leaves the tab as it is now, as if another had made these moves unheard. Gives the year that they
// saved.
fn miss_the_news(tab: BrowserTab, moves: fn()) -> ignorable Text {
  stale = tab.stored(:local, "year") else panic("the year was saved before the moves")
  moves()
  newer = tab.stored(:local, "year") else panic("the moves were saved")
  tab.store(:local, "year", stale)
  tab.store(:local, "year", newer, is_heard: false)
  newer
}

test "a tab that missed the news doesn't cut a whale that it never showed" {
  tab = open_to_cut()
  lay(tab, [(11, 11)])
  miss_the_news(tab, () => {
    cut(tab, [])
    go_on(tab)
  })

  cut(tab, [])
  expect tab.texts(css("h2")) == ["Narwhal"] and pegs(tab) == [(8, 8), (16, 16)]
}

test "nor does it when the cut is made with a key, in the middle of a drag" {
  tab = open_to_cut()
  lay(tab, [(10, 10)])
  newer = miss_the_news(tab, () => {
    cut(tab, [])
    go_on(tab)
  })

  tab.point_at(css(".beach"), 100.0, 45.0)
  tab.pointer_down()

  // One of these leaves a fair share, and the other would be asked about.
  tab.point_at(css(".beach"), each(110.0, 90.0), 45.0)
  start_the_picks(tab, by: :keyboard)
  wait(8s)
  expect tab.stored(:local, "year") == newer
  expect tab.texts(css("h2")) == ["Narwhal"] and pegs(tab) == [(8, 8), (16, 16)]
}

test "a tab that missed the cutting of its whale shows the verdict, and can go on" {
  tab = open_to_cut()
  lay(tab, [(10, 10)])
  miss_the_news(tab, () => cut(tab, [(11, 11)]))
  cut(tab, [])
  expect tab.is_visible("Next whale") and tab.has_text(css(".verdict"), "You keep 122,")
}

test "a question that's left open doesn't cut the next whale" {
  (first, second) = (open_to_cut(), open_to_cut())
  first.click("Cut, and let them choose")
  cut(second, [(11, 11)])
  go_on(second)
  first.click("Cut anyway")
  expect pegs(first) == [(8, 8), (16, 16)]
}

test "no button changes what another tab has played unheard" {
  (earlier_clicks, last_click) = each(
    (["Straighten the cuts"].list(), "Undo"),
    (["Straighten the cuts", "Undo"].list(), "Redo"),
    (List<Str>(), "Straighten the cuts"),
    (List<Str>(), "Cut, and let them choose"),
    (["Cut, and let them choose"].list(), "Next whale"),
    (["Year 1000 · 0 kept"].list(), "Begin that year"),
  )
  tab = open_to_cut()
  lay(tab, [(11, 11)])
  for target in earlier_clicks {
    tab.click(target)
    wait(8s)
  }

  news = json.encode(each(year_at(:orca), Year(1066)))
  tab.store(:local, "year", news, is_heard: false)
  tab.click(last_click)
  wait(8s)
  expect tab.stored(:local, "year") == news
}

test "no answer changes what another tab has played since the question was asked" {
  tab = open_at(:narwhal)
  (clicks, answer) = each(
    (["Cut, and let them choose"].list(), "Cut anyway"),
    (["Year 1000 · 0 kept", "Begin that year"].list(), "Give it up"),
  )
  for target in clicks { step(tab, target) }
  news = json.encode(each(year_at(:orca), Year(1066)))
  tab.store(:local, "year", news, is_heard: each(true, false))
  tab.click(answer)
  wait(8s)
  expect tab.stored(:local, "year") == news
}

test "a saved game that breaks the rules is set aside" {
  tab = open_to_cut()
  lay(tab, [(14, 10)])
  text = tab.stored(:local, "year") else panic("the cuts were saved")
  (good, bad) =
    each((`"top":14`, `"top":40`), ("ketil", "gunnhild"), ("beluga", "blue"), ("\{", ""))
  expect text.contains(good)
  tab.store(:local, "year", text.replace(good, bad))
  tab.reload()
  step(tab, "Begin cutting")
  expect tab.texts(css("h2")) == ["Beluga"] and pegs(tab) == [(12, 12)]
}

test "a saved game whose record doesn't fit its whales is set aside" {
  tab = open_at(:sperm)
  text = tab.stored(:local, "year") else panic("the year was saved")
  (good, bad) = each(
    (`"orca"`, `"narwhal"`),
    (`["gunnhild","ketil"]`, `["ulf","ulf"]`),
    // These cuts would have left 46, beside a best of 0.
    (`[{"top":23,"bottom":23}]`, `[{"top":12,"bottom":12}]`),
  )
  expect text.contains(good) and tab.texts(css("h2")) == ["Sperm whale"]
  tab.store(:local, "year", text.replace(good, bad))
  tab.reload()
  expect tab.texts(css("h2")) == ["Beluga"] and tab.count(css(".progress .lit")) == 0
}

test "the game goes on when nothing can be saved" {
  tab = open_to_cut()
  tab.set_storage_full(true)
  cut(tab, [(11, 11)])
  go_on(tab)
  expect tab.texts(css("h2")) == ["Narwhal"]
}
