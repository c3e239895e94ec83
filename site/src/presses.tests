import json
import test_tabs { BrowserTab, becomes_true, css, open_blank_tab, wait }
import ./playing {
  everything, expect_plan_begun, hold_enter, lay, line_of_650, offered, open_at, open_to_cut,
  open_year, past_years, pegs, saga_button, see_the_best_plan, start_the_picks, year_after,
}
import ./rules/people { Need }
import ./rules/samples { played, year_of_650 }
import ./rules/year { Year }

with test_tabs

// Each button that takes a step, at each kind of step that it can bring.
type Step =
  | begin_cutting
  | skip
  | next_whale
  | blue_whale
  | try_plan
  | begin_year
  | ask_to_give_up
  | give_up

// Opens the page just before a step, and gives the button that takes it and what then has the
// focus.
fn open_before(step: Step) -> (BrowserTab, Text, Text) {
  match step {
    :begin_cutting => (open_year(Year(1000)), "Begin cutting", "Cut 1, top")
    :next_whale => (open_year(year_after(:beluga)), "Next whale", css("#need-larder"))
    :blue_whale => (open_year(year_after(:sperm)), "Next whale", "Cut 1, top")
    :skip => {
      tab = open_at(:beluga)
      start_the_picks(tab, by: :keyboard, must_ask: true)
      (tab, "Skip", "Next whale")
    }
    :try_plan => {
      tab = open_year(played(1000))
      for button in [saga_button, "See the best plan"] { tab.press_in(button, "enter") }
      expect becomes_true(10s, () => tab.is_visible("Try this plan"))
      (tab, "Try this plan", css("#need-lamps"))
    }
    :begin_year | :ask_to_give_up | :give_up => {
      tab = open_at(if step == :begin_year { :beluga } else { :narwhal })
      tab.press_in(saga_button, "enter")
      if step == :ask_to_give_up { return (tab, "Begin that year", "Cancel") }
      if step == :begin_year { return (tab, "Begin that year", css("#need-boat")) }
      tab.press_in("Begin that year", "enter")
      wait(1s)
      (tab, "Give it up", css("#need-boat"))
    }
  }
}

// One of each kind of thing that a click could act on, or move the focus to.
fn targets(tab: BrowserTab) -> List<Text> {
  if tab.is_visible("Give it up") { return ["Give it up", "Cancel"] }
  [
    "How to play", css(".story h2"), css(".controls .primary"), css(".offer:last-child"), "Hint",
  ].filter(target => tab.is_visible(target))
}

test "for 0.4 seconds after any step, a click does nothing, then or later, and leaves the focus" {
  set_time_limit(240s)
  (tab, button, focused) = open_before(each(Step.all))
  if each(false, true) { tab.press_in(button, "enter") } else { tab.click(button) }
  seen = everything(tab)
  for pause in [0ms, 200ms, 190ms] {
    wait(pause)
    for target in targets(tab) {
      tab.click(target)
      expect everything(tab) == seen and tab.is_focused(focused)
    }
  }

  wait(60ms)
  expect everything(tab) == seen and tab.is_focused(focused)
  tab.click(targets(tab)[0])
  expect everything(tab) != seen
}

test "nor does a click or tap that begins in that time and ends after it" {
  set_time_limit(120s)
  (tab, button, focused) = open_before(:next_whale)
  tab.press_in(button, "enter")
  seen = everything(tab)
  is_touch = each(false, true)
  for pause in [300ms, 0ms] {
    expect everything(tab) == seen and tab.is_focused(focused)
    wait(pause)
    if is_touch {
      tab.finger_down("Begin cutting", 20.0, 20.0)
    } else {
      tab.hover("Begin cutting")
      tab.pointer_down()
    }

    wait(200ms)
    if is_touch { tab.finger_up() } else { tab.pointer_up() }
    wait(1s)
  }

  expect tab.is_focused("Cut 1, top")
}

test "neither Dismiss nor Cut anyway starts that wait" {
  tab = open_blank_tab()
  tab.store(:local, "year", "\{broken")
  tab.visit("/")
  tab.click("Dismiss")
  expect tab.is_focused(css("#need-lamps"))
  wait(100ms)
  tab.click(css("#need-roof"))
  expect tab.is_checked(css("#need-roof"))

  tab.click("Begin cutting")
  wait(1s)
  start_the_picks(tab, must_ask: true)
  wait(200ms)
  tab.click("Skip")
  expect tab.has_text(css(".verdict"), "You keep 49,")
}

test "keys and scrolling work at once" {
  (tab, button, _) = open_before(:next_whale)
  tab.resize(390, 600)
  tab.click(button)
  top = tab.bounding_box(css(".board")).y
  tab.scroll_by(css(".offers"), 0.0, 50.0)
  expect tab.bounding_box(css(".board")).y == top - 50.0
  for key in ["right", "enter"] { tab.press(key) }
  expect tab.has_text(css(".story"), "Your roof needs rafters")
  tab.press_in("Hint", each("enter", "space"))
  expect tab.count(css(".hint")) == 1
}

test "a double click or a held Enter takes just one step" {
  set_time_limit(120s)
  tab = open_year(year_after(:beluga))
  tab.resize(each(1366, 360), 700)
  is_by_key = each(false, true)
  for button in ["Next whale", "Begin cutting"] {
    if is_by_key { hold_enter(tab) } else { tab.double_click(button) }

    wait(1s)
    expect offered(tab).starts_with("larder 80*") == (button == "Next whale")
    expect tab.is_focused(if button == "Next whale" { css("#need-larder") } else { "Cut 1, top" })
  }

  expect pegs(tab) == [(8, 8), (16, 16)]
  expect not tab.is_visible(css("dialog")) and tab.count(css(".hint")) == 0
}

test "a double click on Next whale doesn't cut the blue whale, which needs no choosing" {
  tab = open_year(year_after(:sperm))
  tab.double_click("Next whale")
  expect pegs(tab) == [(4, 4), (8, 8), (12, 12), (16, 16)] and not tab.is_visible(css("dialog"))
}

test "a double click on Skip stops at the verdict" {
  tab = open_year(played(1000, whales: 5))
  (width, height) = each((1280, 800), (360, 700))
  tab.resize(width, height)
  start_the_picks(tab, by: :keyboard)
  tab.double_click("Skip")
  wait(8s)
  expect tab.texts(css("h2")) == ["Sperm whale"] and tab.has_text(css(".verdict"), "You keep 43,")
  expect tab.texts(css(".tally")) == ["Year 1000 · 192 kept"]
}

test "so does Enter, though it's held down" {
  tab = open_to_cut()
  lay(tab, [(11, 11)])
  start_the_picks(tab, by: :keyboard)
  hold_enter(tab)
  expect tab.has_text(css(".verdict"), "You keep 122,") and tab.is_focused("Next whale")
}

test "after a double click on Skip, Enter goes on at once" {
  tab = open_to_cut()
  start_the_picks(tab, by: :keyboard)
  tab.double_click("Skip")
  expect tab.is_focused("Next whale")
  tab.press("enter")
  expect tab.texts(css("h2")) == ["Narwhal"]
}

test "no button of the verdict's comes where Skip was, for a late click to land on" {
  set_time_limit(120s)
  tab = open_to_cut()
  tab.resize(each(320, 390, 600, 601, 1280), 900)
  lay(tab, [each((12, 12), (16, 9))])
  start_the_picks(tab, by: :keyboard)
  skip = tab.bounding_box("Skip")
  wait(2s)
  expect tab.is_visible("Next whale")
  expect not tab.bounding_boxes(css(".controls button")).any(button => button.overlaps(skip))
}

test "a double click or a held Enter on Try this plan begins the year with it, and does no more" {
  set_time_limit(120s)
  tab = open_year(year_of_650())
  tab.resize(each(1366, 360), 700)
  see_the_best_plan(tab)
  wait(1s)
  if each(false, true) {
    tab.focus("Try this plan")
    hold_enter(tab)
  } else {
    tab.double_click("Try this plan")
  }

  wait(1s)
  expect_plan_begun(tab)
  expect past_years(tab) == [line_of_650]
}

test "the rest of a double click or tap doesn't select the need that it lands on" {
  set_time_limit(120s)
  (width, height, is_touch) = each((1366, 540, false), (360, 600, false), (360, 600, true))
  tab = open_blank_tab()
  if is_touch { tab.add_touch_screen() }
  tab.store(:local, "year", json.encode(year_of_650()))
  tab.visit("/")
  tab.resize(width, height)
  tab.click(saga_button)
  tab.click("See the best plan")
  expect becomes_true(10s, () => tab.is_visible("Try this plan"))
  wait(1s)  // Any sooner, and the press would count as the rest of the last one.
  button = tab.bounding_box("Try this plan")
  (x, y) = (button.x + 90.0, button.y + 15.0)
  if is_touch {
    tab.finger_down("Try this plan", 90.0, 15.0)
    tab.finger_up()
    page = tab.bounding_box(css("html"))
    tab.finger_down(css("html"), x - page.x, y - page.y)
    tab.finger_up()
  } else {
    tab.point_at("Try this plan", 90.0, 15.0)
    tab.double_click("Try this plan")
  }

  wait(1s)
  expect Need.all[1..].any(need => {
    card = tab.bounding_box(css("#need-{need.name}"))
    card.x < x < card.x + card.width and card.y < y < card.y + card.height
  })

  expect_plan_begun(tab)
}

test "a double click in a tab that missed the news doesn't try the plan on another finished year" {
  set_time_limit(120s)
  tab = open_year(year_of_650())
  see_the_best_plan(tab)
  news = json.encode(played(1066))
  tab.store(:local, "year", news, is_heard: false)
  tab.double_click("Try this plan")
  wait(10s)
  expect tab.stored(:local, "year") == news
}
