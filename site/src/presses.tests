import test_tabs { BrowserTab, becomes_true, css, wait }
import ./playing { everything, open_at, open_year, saga_button, start_the_picks, year_after }
import ./rules/samples { played }
import ./rules/year { Year }

with test_tabs

// Each button that takes a step, at each kind of step that it can bring.
type Step =
  | begin_cutting
  | skip
  | next_whale
  | blue_whale
  | try_plan
  | begin_year
  | ask_to_give_up
  | give_up

// Opens the page just before a step, and gives the button that takes it and what then has the
// focus.
fn open_before(step: Step) -> (BrowserTab, Text, Text) {
  match step {
    :begin_cutting => (open_year(Year(1000)), "Begin cutting", "Cut 1, top")
    :next_whale => (open_year(year_after(:beluga)), "Next whale", css("#need-larder"))
    :blue_whale => (open_year(year_after(:sperm)), "Next whale", "Cut 1, top")
    :skip => {
      tab = open_at(:beluga)
      start_the_picks(tab, by: :keyboard, must_ask: true)
      (tab, "Skip", "Next whale")
    }
    :try_plan => {
      tab = open_year(played(1000))
      for button in [saga_button, "See the best plan"] { tab.press_in(button, "enter") }
      expect becomes_true(10s, () => tab.is_visible("Try this plan"))
      (tab, "Try this plan", css("#need-lamps"))
    }
    :begin_year | :ask_to_give_up | :give_up => {
      tab = open_at(if step == :begin_year { :beluga } else { :narwhal })
      tab.press_in(saga_button, "enter")
      if step == :ask_to_give_up { return (tab, "Begin that year", "Cancel") }
      if step == :begin_year { return (tab, "Begin that year", css("#need-boat")) }
      tab.press_in("Begin that year", "enter")
      wait(1s)
      (tab, "Give it up", css("#need-boat"))
    }
  }
}

// One of each kind of thing that a click could act on, or move the focus to.
fn targets(tab: BrowserTab) -> List<Text> {
  if tab.is_visible("Give it up") { return ["Give it up", "Cancel"] }
  [
    "How to play", css(".story h2"), css(".controls .primary"), css(".offer:last-child"), "Hint",
  ].filter(target => tab.is_visible(target))
}

test "for 0.4 seconds after any step, a click does nothing, then or later, and leaves the focus" {
  set_time_limit(240s)
  (tab, button, focused) = open_before(each(Step.all))
  if each(false, true) { tab.press_in(button, "enter") } else { tab.click(button) }
  seen = everything(tab)
  for pause in [0ms, 200ms, 190ms] {
    wait(pause)
    for target in targets(tab) {
      tab.click(target)
      expect everything(tab) == seen and tab.is_focused(focused)
    }
  }

  wait(60ms)
  expect everything(tab) == seen and tab.is_focused(focused)
  tab.click(targets(tab)[0])
  expect everything(tab) != seen
}

test "nor does a click or tap that begins in that time and ends after it" {
  set_time_limit(120s)
  (tab, button, focused) = open_before(:next_whale)
  tab.press_in(button, "enter")
  seen = everything(tab)
  is_touch = each(false, true)
  for pause in [300ms, 0ms] {
    expect everything(tab) == seen and tab.is_focused(focused)
    wait(pause)
    if is_touch {
      tab.finger_down("Begin cutting", 20.0, 20.0)
    } else {
      tab.hover("Begin cutting")
      tab.pointer_down()
    }

    wait(200ms)
    if is_touch { tab.finger_up() } else { tab.pointer_up() }
    wait(1s)
  }

  expect tab.is_focused("Cut 1, top")
}

test "keys and scrolling work at once" {
  (tab, button, _) = open_before(:next_whale)
  tab.resize(390, 600)
  tab.click(button)
  top = tab.bounding_box(css(".board")).y
  tab.scroll_by(css(".offers"), 0.0, 50.0)
  expect tab.bounding_box(css(".board")).y == top - 50.0
  for key in ["right", "enter"] { tab.press(key) }
  expect tab.has_text(css(".story"), "Your roof needs rafters")
  tab.press_in("Hint", each("enter", "space"))
  expect tab.count(css(".hint")) == 1
}
