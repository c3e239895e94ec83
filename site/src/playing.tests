// Steps and readings that the page tests share.
import json
import random
import test_tabs { BrowserTab, becomes_true, css, open_blank_tab, open_tab, wait }
import ./rules/cuts { Cut, Cuts, beach_width }
import ./rules/deal { first_year }
import ./rules/people { Need }
import ./rules/samples { accept_need, cuts_at, out_of_reach }
import ./rules/whales { Whale }
import ./rules/year { Year }

// The button in the bar along the top, whose label changes with the year and its total.
pub const saga_button = css("nav button:first-child")

pub type Input = mouse | keyboard

pub fn push(tab: BrowserTab, button: Str, by: Input) {
  if by == :mouse { tab.click(button) } else { tab.press_in(button, "enter") }
}

// Holds Enter down until it has repeated.
pub fn hold_enter(tab: BrowserTab) {
  tab.key_down("enter")
  for _ in 0..3 { tab.key_repeat("enter") }
  tab.key_up("enter")
}

// Clicks a button that takes a step, and looks at what it brings before clicking anything else.
pub fn step(tab: BrowserTab, button: Str) {
  tab.click(button)
  wait(500ms)
}

// Opens the page, ready to move the ropes.
pub fn open_to_cut() -> BrowserTab {
  tab = open_tab("/")
  accept_suggestion(tab)
  tab
}

// Goes on from a verdict until the next whale's ropes can be moved.
pub fn go_on(tab: BrowserTab) {
  step(tab, "Next whale")
  accept_suggestion(tab)
}

// Begins cutting with the need that's selected, if the choice is open.
pub fn accept_suggestion(tab: BrowserTab) {
  if tab.is_visible("Begin cutting") { step(tab, "Begin cutting") }
}

pub fn choose(tab: BrowserTab, need: Need) {
  tab.click(css("#need-{need.name}"))
  step(tab, "Begin cutting")
}

// Each need that's offered, with its best possible and a star if it's selected.
pub fn offered(tab: BrowserTab) -> Text {
  (names, bests) = (tab.texts(css(".offer b")), tab.texts(css(".offer strong")))
  List
    .filled_by(names.size, i => {
      is_selected = tab.is_checked(css(".offer:nth-child({i + 1}) input"))
      "{names[i].lower_ascii()} {bests[i]}{if is_selected { "*" } else { "" }}"
    })
    .join(", ")
}

// The needs whose cards are marked as planned.
pub fn marked(tab: BrowserTab) -> List<Text> { tab.texts(css(".offer:has(.planned) b")) }

// What "Still to come" says is planned for each whale.
pub fn planned_ahead(tab: BrowserTab) -> List<Text> {
  tab.texts(css(".intended")).map(text => text.replace("Planned: ", ""))
}

// Opens the first year at this whale, ready to cut. The cutter has kept an empty strip of sand at
// each one so far, which slights nobody, and so the queue is as it began.
pub fn open_at(whale: Whale) -> BrowserTab { open_year(year_at(whale)) }

pub fn year_at(whale: Whale) -> Year {
  var year = Year(first_year)
  accept_need(edit year)
  while year.whale != whale {
    year.set_cuts(cuts_at(generous_cuts[year.whale.neighbors - 1]))
    year.divide(0)
    year.advance()
    accept_need(edit year)
  }

  year
}

// The same, once that whale has been cut as it lies.
pub fn year_after(whale: Whale) -> Year {
  var year = year_at(whale)
  year.divide(out_of_reach)
  year
}

// Opens the page on a year that was saved earlier.
pub fn open_year(year: Year, browser: Str = "tab") -> BrowserTab {
  tab = open_blank_tab(browser: browser)
  tab.store(:local, "year", json.encode(year))
  tab.visit("/")
  tab
}

const generous_cuts: List<List<(Int, Int)>> = [
  [(23, 23)],
  [(11, 11), (23, 23)],
  [(7, 7), (12, 12), (23, 23)],
  [(6, 6), (9, 9), (14, 14), (23, 23)],
]

// Cuts for this whale that lie anywhere, at any slant.
pub fn scatter(whale: Whale, edit rng: random.Rng) -> Cuts {
  var cuts = Cuts.evenly(whale.neighbors)
  for index in 0..whale.neighbors {
    cuts = cuts.moved(index, Cut { top: rng.below(beach_width), bottom: rng.below(beach_width) })
  }

  cuts
}

// Each cut's top peg and bottom peg, as its stakes report them.
pub fn pegs(tab: BrowserTab) -> List<(Int, Int)> {
  List.filled_by(tab.count(css(".rope")), i => (peg(tab, i + 1, "top"), peg(tab, i + 1, "bottom")))
}

fn peg(tab: BrowserTab, number: Int, part: Str) -> Int {
  value = tab.attribute("Cut {number}, {part}", "aria-valuenow") else panic("no such stake")
  value.to_int() else panic("a stake is always on a peg")
}

// Walks each stake to its peg with the arrow keys.
pub fn lay(tab: BrowserTab, cuts: [(Int, Int)]) {
  for i, (top, bottom) in cuts {
    for (part, wanted) in [("top", top), ("bottom", bottom)] {
      steps = wanted - peg(tab, i + 1, part)
      for _ in 0..steps.abs() {
        tab.press_in("Cut {i + 1}, {part}", if steps < 0 { "left" } else { "right" })
      }
    }
  }
}

// Makes the cuts as they lie, however little they leave. With `must_ask`, the page has to ask
// whether that's meant.
pub fn start_the_picks(tab: BrowserTab, by: Input = :mouse, must_ask: Bool = false) {
  push(tab, "Cut, and let them choose", by)
  if must_ask or tab.is_visible("Cut anyway") { push(tab, "Cut anyway", by) }
}

// Lays the cuts, makes them however little they leave, and waits for everyone to pick.
pub fn cut(tab: BrowserTab, cuts: [(Int, Int)]) {
  lay(tab, cuts)
  start_the_picks(tab)
  wait(8s)
}

// How much meat, blubber and bone is drawn in a portion.
pub fn tokens_in(tab: BrowserTab, letter: Str) -> List<Int> {
  ["meat", "blubber", "bone"].map(good => tab.count(css("[data-portion={letter}] .{good}")))
}

// All that shows and all that's saved.
pub fn everything(tab: BrowserTab) -> List<Text> {
  [tab.screen(), "{tab.count(css(".taken"))} taken"]
    + tab.stored_keys(:local).map(key => "{key}: {tab.stored(:local, key) else ""}")
}

// A column of the saga's table of this year's whales, counting from 1.
pub fn saga_column(tab: BrowserTab, number: Int) -> List<Text> {
  tab.texts(css(".whales td:nth-child({number})"))
}

// The saga's lines for past years. It opens the saga to read them, and closes it again.
pub fn past_years(tab: BrowserTab) -> List<Text> {
  tab.click(saga_button)
  lines = tab.texts(css(".past tbody tr"))
  tab.click("Close")
  lines
}

// Begins a year, and goes on until its first rope can be moved.
pub fn begin(tab: BrowserTab, number: Int) {
  tab.click(saga_button)
  tab.type("Year", "{number}")
  step(tab, "Begin that year")
  if tab.is_visible("Give it up") { step(tab, "Give it up") }
  accept_suggestion(tab)
}

// Plays on from the whale on the beach until the year is over, or the whale `until` comes ashore.
// `cuts` and `needs` start at the beluga. A whale that they don't reach is cut as it lies, for the
// need that's suggested. Gives each suggestion that was accepted, with a star if it was planned.
pub fn play_through(
  tab: BrowserTab,
  cuts: [List<(Int, Int)>] = [],
  needs: [Need] = [],
  until: Whale? = none,
) -> ignorable List<Text> {
  first = Whale.all.find_where(whale => tab.texts(css(".story h2")) == [whale.title])
    else panic("a whale is always on the beach")
  var accepted = List<Text>()
  for whale in Whale.all[first..] {
    if whale == until { break }
    if needs.get(Int(whale)) is some(need) {
      choose(tab, need)
    } else if tab.is_visible("Begin cutting") {
      accepted.push(suggestion(tab))
      accept_suggestion(tab)
    }

    cut(tab, cuts.get(Int(whale)) else [])
    if whale != :blue { step(tab, "Next whale") }
  }

  accepted
}

// The need that's selected, with a star if it's marked as planned. No other may be marked.
fn suggestion(tab: BrowserTab) -> Text {
  (need, planned) = (tab.texts(css(".offer:has(:checked) b"))[0], marked(tab))
  expect planned.all(it => it == need)
  need + "*".repeat(planned.size)
}

pub const caveat = "That's for the queues that this year had. Other cuts can leave other queues, so you may not reach it."

// Opens a finished year's saga, and waits until the best plan has been worked out.
pub fn see_the_best_plan(tab: BrowserTab) {
  tab.click("Hear your saga")
  tab.click("See the best plan")
  expect not tab.is_visible(caveat)
  expect becomes_true(10s, () => tab.count(css("progress")) == 0)

  // In any year, no better total is shown without it.
  expect tab.has_text(css(".plan [role=status]"), caveat) == tab.is_visible(css(".plans"))
}

pub const beluga_offers = "lamps 143*, larder 95, roof 95, feast 127, boat 127, sledge 81, debt 111"

// The saga's line for `year_of_650`.
pub const line_of_650 = "1000 650 650 21 Loki's Own Knife"

// The best plan for `year_of_650` has been begun, and nothing has been done since.
pub fn expect_plan_begun(tab: BrowserTab) {
  expect not tab.is_visible(css("dialog")) and tab.is_visible("Year 1000 · 0 kept")
  expect offered(tab) == beluga_offers
  expect marked(tab) == ["Lamps"]
  expect planned_ahead(tab) == ["Boat", "Roof", "Feast", "Debt", "Larder", "Sledge"]
  expect tab.is_focused(css("#need-lamps"))
}
