// Steps and readings that the page tests share.
import test_tabs { BrowserTab, css, wait }

// Each cut's top peg and bottom peg, as its stakes report them.
pub fn pegs(tab: BrowserTab) -> List<(Int, Int)> {
  List.filled_by(tab.count(css(".rope")), i => (peg(tab, i + 1, "top"), peg(tab, i + 1, "bottom")))
}

fn peg(tab: BrowserTab, number: Int, part: Str) -> Int {
  value = tab.attribute("Cut {number}, {part}", "aria-valuenow") else panic("no such stake")
  value.to_int() else panic("a stake is always on a peg")
}

// Walks each stake to its peg with the arrow keys.
pub fn lay(tab: BrowserTab, cuts: [(Int, Int)]) {
  for i, (top, bottom) in cuts {
    for (part, wanted) in [("top", top), ("bottom", bottom)] {
      steps = wanted - peg(tab, i + 1, part)
      for _ in 0..steps.abs() {
        tab.press_in("Cut {i + 1}, {part}", if steps < 0 { "left" } else { "right" })
      }
    }
  }
}

// Lays the cuts, makes them however little they leave, and waits for everyone to pick.
pub fn cut(tab: BrowserTab, cuts: [(Int, Int)]) {
  lay(tab, cuts)
  tab.click("Cut, and let them choose")
  if tab.is_visible("Cut anyway") { tab.click("Cut anyway") }
  wait(8s)
}

// How much meat, blubber and bone is drawn in a portion.
pub fn tokens_in(tab: BrowserTab, letter: Str) -> List<Int> {
  ["meat", "blubber", "bone"].map(good => tab.count(css("[data-portion={letter}] .{good}")))
}
