// Steps and readings that the page tests share.
import test_tabs { BrowserTab, css }

// Each cut's top peg and bottom peg, as its stakes report them.
pub fn pegs(tab: BrowserTab) -> List<(Int, Int)> {
  List.filled_by(tab.count(css(".rope")), i => (peg(tab, i + 1, "top"), peg(tab, i + 1, "bottom")))
}

fn peg(tab: BrowserTab, cut: Int, part: Str) -> Int {
  value = tab.attribute("Cut {cut}, {part}", "aria-valuenow") else panic("no such stake")
  value.to_int() else panic("a stake is always on a peg")
}

// Walks each stake to its peg with the arrow keys.
pub fn lay(tab: BrowserTab, cuts: [(Int, Int)]) {
  for i, (top, bottom) in cuts {
    for (part, wanted) in [("top", top), ("bottom", bottom)] {
      steps = wanted - peg(tab, i + 1, part)
      for _ in 0..steps.abs() {
        tab.press_in("Cut {i + 1}, {part}", if steps < 0 { "left" } else { "right" })
      }
    }
  }
}

// How much meat, blubber and bone is drawn in a portion.
pub fn tokens_in(tab: BrowserTab, letter: Str) -> List<Int> {
  ["meat", "blubber", "bone"].map(good => tab.count(css("[data-portion={letter}] .{good}")))
}
