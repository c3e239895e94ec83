import json
import random
import test_tabs { BoundingBox, BrowserTab, css, open_blank_tab }
import ./playing { cut, lay, open_at, open_to_cut, pegs, scatter, tokens_in, year_at }
import ./rules/whales { Whale }

with test_tabs

// Points at the spot that's this many pegs along the beach and down it.
fn point(tab: BrowserTab, along: F64, down: F64) {
  tab.point_at(css(".beach"), along * 10.0, down * 10.0)
}

fn drag_from(tab: BrowserTab, along: F64, down: F64, to: F64) {
  point(tab, along, down)
  tab.pointer_down()
  point(tab, to, down)
}

test "the beach shows every unit of the beluga, on its side of the cut" {
  tab = open_to_cut()
  expect tab.texts(css(".letter")) == ["A", "B"]
  expect tokens_in(tab, "A") == [8, 21, 7] and tokens_in(tab, "B") == [15, 2, 3]
}

test "the arrow keys slant and slide a cut, and the units change sides" {
  tab = open_to_cut()
  lay(tab, [(15, 8)])
  tab.press_in("Cut 1, middle", "left")
  expect pegs(tab) == [(14, 7)]
  expect tab.attribute(css(".cord"), "d") == "M140 0L70 90"
  expect tokens_in(tab, "A") == [2, 18, 7] and tokens_in(tab, "B") == [21, 5, 3]
}

test "dragging an end slants a cut, and dragging the middle slides it" {
  tab = open_to_cut()
  drag_from(tab, 12.0, 0.0, 15.2)
  expect pegs(tab) == [(15, 12)]
  tab.pointer_up()
  drag_from(tab, 13.5, 4.5, 8.7)
  tab.pointer_up()
  point(tab, 20.0, 4.5)
  expect pegs(tab) == [(10, 7)]
}

test "a press on a stake drags that stake, though a slanted rope passes close by" {
  tab = open_at(:narwhal)
  lay(tab, [(5, 17), (6, 18)])
  drag_from(tab, 5.8, 0.3, 8.8)
  expect pegs(tab) == [(5, 17), (9, 18)]
}

test "a whole drag is one step to undo, and a press that moves nothing is none" {
  tab = open_to_cut()
  drag_from(tab, 12.0, 9.0, 12.2)
  tab.pointer_up()
  expect tab.is_disabled("Undo")
  drag_from(tab, 12.0, 9.0, 14.0)
  point(tab, 17.0, 9.0)
  tab.pointer_up()
  tab.click("Undo")
  expect pegs(tab) == [(12, 12)] and tab.is_disabled("Undo")
  tab.press("ctrl+shift+z")
  expect pegs(tab) == [(12, 17)] and tab.is_disabled("Redo")
}

test "Escape puts back a cut in the middle of a drag" {
  tab = open_to_cut()
  drag_from(tab, 12.0, 0.0, 4.0)
  tab.press("escape")
  point(tab, 2.0, 0.0)
  tab.pointer_up()
  expect pegs(tab) == [(12, 12)] and tab.is_disabled("Undo")
}

test "straightening can be undone" {
  tab = open_to_cut()
  lay(tab, [(13, 10)])
  tab.click("Straighten the cuts")
  expect pegs(tab) == [(12, 12)]
  tab.press("ctrl+z")
  expect pegs(tab) == [(13, 10)]
}

test "a touch that the browser takes over changes nothing, and the next one works" {
  tab = open_blank_tab()
  tab.add_touch_screen()
  tab.visit("/")
  tab.tap("Begin cutting")
  for is_canceled in [true, false] {
    expect pegs(tab) == [(12, 12)]
    tab.finger_down(css(".beach"), 120.0, 0.0)
    tab.finger_move(css(".beach"), 180.0, 0.0)
    if is_canceled { tab.cancel_touch() } else { tab.finger_up() }
  }

  expect pegs(tab) == [(18, 12)]
}

test "a second finger neither moves the cut nor ends the drag" {
  tab = open_blank_tab()
  tab.add_touch_screen()
  tab.visit("/")
  tab.tap("Begin cutting")
  tab.finger_down(css(".beach"), 120.0, 0.0)
  tab.finger_move(css(".beach"), 150.0, 0.0)
  tab.finger_down(css(".beach"), 120.0, 90.0, finger: 2)
  tab.finger_move(css(".beach"), 110.0, 90.0, finger: 2)
  tab.finger_up(finger: 2)
  expect pegs(tab) == [(15, 12)] and tab.is_disabled("Undo")
}

test "a cut that was pushed aside comes back if the drag does" {
  tab = open_at(:narwhal)
  drag_from(tab, 8.0, 0.0, 20.0)
  expect pegs(tab) == [(20, 8), (21, 16)]
  point(tab, 10.0, 0.0)
  tab.pointer_up()
  expect pegs(tab) == [(10, 8), (16, 16)]
}

test "units are drawn at their places on the map" {
  tab = open_to_cut()

  // The beluga's map starts at column 5 of row 3, and ends at column 12 of row 7.
  expect tab.attribute(css(".unit:first-child"), "style")?.contains("translate: 55px 30px") == true
  expect tab.attribute(css(".unit:last-child"), "style")?.contains("translate: 125px 70px") == true
}

fn share_a_center(a: BoundingBox, b: BoundingBox) -> Bool {
  (a.x - b.x + (a.width - b.width) / 2.0).hypot(a.y - b.y + (a.height - b.height) / 2.0) < 2.0
}

// How much meat, blubber and bone is drawn in the middle of a ring. No ring may be empty.
fn ringed(tab: BrowserTab) -> List<Int> {
  if tab.count(css(".ring")) == 0 { return [0, 0, 0] }
  rings = tab.bounding_boxes(css(".ring"))
  counts = ["meat", "blubber", "bone"].map(good => {
    tab.bounding_boxes(css(".unit .{good}"))
      .count(token => rings.any(ring => share_a_center(ring, token)))
  })

  expect counts.sum() == rings.size
  counts
}

// With no sliding, everything is in its place as soon as it's drawn.
fn open_still() -> BrowserTab {
  tab = open_to_cut()
  tab.set_reduced_motion(true)
  tab
}

test "your units are ringed, with or without the hint, and the rings follow a drag" {
  tab = open_still()
  expect ringed(tab) == [15, 2, 3]
  rope = tab.bounding_box(css(".cord"))
  expect tab.bounding_boxes(css(".ring")).all(ring => ring.x + ring.width / 2.0 > rope.x)
  tab.click("Hint")
  expect ringed(tab) == [15, 2, 3] and tab.count(css(".hint")) == 1

  // Gunnhild now prefers the tail.
  drag_from(tab, 12.0, 0.0, 9.0)
  expect ringed(tab) == tokens_in(tab, "A") and ringed(tab) != [15, 2, 3]
  tab.press("escape")
  expect ringed(tab) == [15, 2, 3]
}

test "they stay ringed once it's cut, and the best cuts ring what those would have left" {
  tab = open_still()
  cut(tab, [])
  expect tab.count(css(".ring")) == 20
  tab.click("See the best cuts")
  expect ringed(tab) == [7, 23, 7]
}

test "wherever the cuts lie, the ringed units are just those that are left for you" {
  set_time_limit(120s)
  var rng = random.new(2)
  tab = open_still()
  for whale in Whale.all {
    for _ in 0..6 {
      var year = year_at(whale)
      year.set_cuts(scatter(whale, edit rng))
      tab.store(:local, "year", json.encode(year))
      expect ringed(tab).map(count => "{count}") == tab.texts(css(".haul span"))
      if tab.count(css(".ring")) == 0 { continue }

      letter = tab.texts(css(".who-you .blazon"))[0]
      rings = tab.bounding_boxes(css(".ring"))
      for token in tab.bounding_boxes(css("[data-portion={letter}]")) {
        expect rings.any(ring => share_a_center(ring, token))
      }
    }
  }
}
