import json
import random
import test_tabs { css, wait }
import ./playing {
  cut, everything, go_on, lay, open_at, open_to_cut, open_year, pegs, scatter, start_the_picks,
  step, tokens_in, year_at,
}
import ./rules/people { Neighbor }
import ./rules/samples { out_of_reach }
import ./rules/whales { Whale }

with test_tabs

test "the neighbors carry off their portions in turn, and the leftover stays" {
  tab = open_to_cut()
  cut(tab, [(11, 11)])
  go_on(tab)
  expect tab.texts(css("h2")) == ["Narwhal"] and pegs(tab) == [(8, 8), (16, 16)]
  expect tab.is_disabled("Undo")

  lay(tab, [(11, 11), (15, 15)])
  expect tokens_in(tab, "A") == [0, 17, 10] and tokens_in(tab, "B") == [11, 7, 2]
  expect tokens_in(tab, "C") == [10, 1, 4]
  start_the_picks(tab, must_ask: true)
  expect tab.texts(css(".speech b")) == ["Gunnhild takes B."]
    and tab.count(css(".unit.taken")) == 20
  wait(2s)
  expect tab.texts(css(".speech b")) == ["Ketil takes A."] and tab.count(css(".unit.taken")) == 47
  wait(2s)
  expect tab.texts(css("output")) == ["60"] and tab.count(css(".unit:not(.taken)")) == 15
}

test "cutting for less than a fair share asks first, and can be thought better of" {
  tab = open_to_cut()
  tab.click("Cut, and let them choose")
  expect tab.is_visible("Keep only 46?")
  tab.click("Keep trying")
  lay(tab, [(11, 11)])
  tab.click("Cut, and let them choose")
  expect not tab.is_visible(css("dialog")) and tab.texts(css(".speech b")) == ["Gunnhild takes B."]
}

test "a question that's asked in the middle of a drag is about the cut that's then made" {
  tab = open_to_cut()
  tab.point_at(css(".beach"), 120.0, 45.0)
  tab.pointer_down()
  tab.point_at(css(".beach"), 90.0, 45.0)
  tab.press_in("Cut, and let them choose", "enter")
  expect tab.is_visible("Keep only 87?")
  tab.point_at(css("dialog"), 3.0, 5.0)
  tab.press_in("Cut anyway", "enter")
  wait(2s)
  expect tab.texts(css(".tally")) == ["Year 1000 · 87 kept"]
}

type Hand = stays | moves | lifts | is_interrupted

test "whatever the hand does behind a question, the answer is about the cuts as they lay" {
  set_time_limit(120s)
  tab = open_to_cut()
  tab.finger_down(css(".beach"), 120.0, 45.0)
  tab.finger_move(css(".beach"), 90.0, 45.0)
  tab.press_in("Cut, and let them choose", "enter")
  match each(Hand.all) {
    :stays => {}
    :moves => tab.finger_move(css("dialog"), 3.0, 5.0)
    :lifts => tab.finger_up()
    :is_interrupted => tab.cancel_touch()
  }

  (answer, kept) = each(("Cut anyway", 87), ("Keep trying", 0))
  tab.press_in(answer, "enter")
  expect tab.texts(css(".tally")) == ["Year 1000 · {kept} kept"]
  expect tab.attribute(css(".cord"), "d") == "M90 0L90 90"
}

test "once the whale is cut, nothing moves the cuts" {
  tab = open_to_cut()
  cut(tab, [(11, 11)])
  tab.press("ctrl+z")
  tab.point_at(css(".beach"), 110.0, 0.0)
  tab.pointer_down()
  tab.point_at(css(".beach"), 160.0, 0.0)
  tab.pointer_up()
  expect tab.attribute(css(".cord"), "d") == "M110 0L110 90" and tab.texts(css("output")) == ["122"]
  expect tab.count(css(".handle")) == 0
}

test "the best cuts can be seen afterward, and don't change what was kept" {
  tab = open_to_cut()
  cut(tab, [(11, 11)])
  expect tab.texts(css(".verdict")) == ["You keep 122, just 21 short of the best. Shrewdly cut."]
  tab.click("See the best cuts")
  expect tab.texts(css(".verdict")) == ["These cuts would have left you 143. You kept 122."]
  expect tokens_in(tab, "A") == [7, 23, 7] and tab.count(css(".unit.taken")) == 0
  tab.click("Back to my cuts")
  expect tab.texts(css("output")) == ["122"]
}

test "a verdict of one star says what was to be had, and no hint can be shown there" {
  tab = open_to_cut()
  cut(tab, [(10, 10)])
  expect tab.texts(css(".verdict")) == ["You keep 106, an honest share. There was 143 to be had."]
  tab.press("h")
  expect tab.count(css(".hint")) == 0
}

test "there's nothing better to see after the best cuts" {
  tab = open_to_cut()
  cut(tab, [(16, 9)])
  expect tab.texts(css(".verdict")) == ["You keep 143. No knife in Iceland could have done better."]
  expect not tab.is_visible("See the best cuts")
}

test "someone who is slighted is warned of, and picks first at the next whale" {
  tab = open_to_cut()
  cut(tab, [(11, 11)])
  go_on(tab)
  lay(tab, [(3, 3), (7, 7)])

  // Ketil is left four bone and one blubber, and the whole whale is worth 203 to him.
  expect tab.texts(css(".notes li"))
    == ["Ketil is slighted, with 14 of a fair 68, and will pick first next time."]
  expect tab.texts(css(".missed")) == ["68"]
    and tab.texts(css(".who b")) == ["Gunnhild", "Ketil", "You"]
  cut(tab, [])
  go_on(tab)
  expect tab.texts(css(".who b")) == ["Ketil", "Gunnhild", "You"]
}

test "the hint outlines the best leftover, and doesn't spoil the next whale" {
  tab = open_to_cut()
  tab.click("Hint")
  expect tab.attribute(css(".hint"), "d") == "M-8 0H160L90 90H-8Z"
  expect tab.texts(css(".advice")) == ["Aim for the outlined piece. From the head: You, Gunnhild."]
  cut(tab, [(16, 9)])
  go_on(tab)
  expect tab.count(css(".hint")) == 0
  tab.press("h")
  expect tab.count(css(".hint")) == 1
}

test "the first whale teaches sliding, then slanting" {
  tab = open_to_cut()
  expect tab.has_text(css(".advice"), "Drag the rope until") and tab.count(css(".beckoning")) == 1
  lay(tab, [(10, 10)])
  expect tab.has_text(css(".advice"), "Now drag just one end") and tab.count(css(".beckoning")) == 0
  lay(tab, [(16, 9)])
  expect tab.has_text(css(".advice"), "Nothing can beat that.")
}

test "a neighbor's words show whether they were slighted" {
  tab = open_at(:narwhal)
  lay(tab, [(3, 3), (7, 7)])
  start_the_picks(tab, must_ask: true)
  expect tab.texts(css(".speech")) == ["Gunnhild takes C. “That will feed all nine of us.”"]
  wait(2s)
  expect tab.texts(css(".speech")) == ["Ketil takes B. “I'll sit in the dark and think of you.”"]
}

test "a slight in the best cuts isn't said to change the queue" {
  tab = open_at(:right)
  cut(tab, [(1, 1), (2, 2), (3, 3)])
  expect tab.count(css(".slight")) == 2
  tab.click("See the best cuts")
  expect tab.count(css(".cloud")) > 0 and tab.count(css(".slight")) == 0
}

test "the neighbors only think you a fine cutter if none of them is slighted" {
  tab = open_to_cut()
  cut(tab, [])
  expect tab.texts(css(".verdict"))
    == ["You keep 46, less than a fair share. The neighbors think you a fine cutter."]
  go_on(tab)
  cut(tab, [])
  expect tab.texts(css(".verdict")) == ["You keep 43, less than a fair share. Ketil is slighted."]
}

test "no verdict is at odds with the slights that are listed beside it" {
  set_time_limit(120s)
  var rng = random.new(1), slight_counts = Set<Int>()
  tab = open_to_cut()
  for whale in Whale.all {
    for _ in 0..12 {
      var year = year_at(whale)
      year.set_cuts(scatter(whale, edit rng))
      year.divide(out_of_reach)
      tab.store(:local, "year", json.encode(year))

      (verdict, slights) = (tab.texts(css(".verdict"))[0], tab.texts(css(".slight")))
      has_no_star = tab.count(css(".marks .lit")) == 0
      expect verdict.contains("fine cutter") == (has_no_star and slights.is_empty())
      for neighbor in Neighbor.all {
        is_slighted = slights.any(slight => slight.starts_with(neighbor.title))
        expect verdict.contains(neighbor.title) == (has_no_star and is_slighted)
      }

      if has_no_star { slight_counts.add(slights.size) }
    }
  }

  expect slight_counts.size == 4
}

test "skipping at any pick changes nothing but the wait" {
  set_time_limit(120s)
  whale = each(Whale.beluga, Whale.right, Whale.blue)
  (waits, skips) = (open_at(whale), open_year(year_at(whale), browser: "another"))
  start_the_picks(waits, by: :keyboard)
  wait(8s)
  start_the_picks(skips, by: :keyboard)
  wait(1.7s * each(0..whale.neighbors) + 100ms)
  expect skips.is_focused("Skip")
  skips.press("enter")
  expect everything(skips) == everything(waits) and not skips.is_visible("Skip")
  expect skips.is_focused(css(".controls .primary")) and waits.is_focused(css(".controls .primary"))

  // No pick is left to come back and interrupt.
  wait(500ms)
  for tab in [waits, skips] { tab.click("See the best cuts") }
  wait(8s)
  expect everything(skips) == everything(waits)
}

test "the picks at the next whale still play after a skip" {
  tab = open_to_cut()
  start_the_picks(tab, by: :keyboard)
  step(tab, "Skip")
  go_on(tab)
  start_the_picks(tab, by: :keyboard)
  expect tab.texts(css(".speech b")) == ["Gunnhild takes B."] and tab.is_focused("Skip")
  wait(2s)
  expect tab.texts(css(".speech b")) == ["Ketil takes A."]
}
