import test_tabs { css }
import ./playing { cut, lay, open_to_cut, open_year, year_at }
import ./rules/samples { accept_need, cuts_at, out_of_reach }

with test_tabs

test "the gauge follows the leftover, and lights a star at each mark" {
  tab = open_to_cut()
  expect tab.texts(css(".marks .label")) == ["Fair share 91", "Shrewd 117", "Best possible 143"]
  expect tab.texts(css("output")) == ["46"] and tab.texts(css(".haul span")) == ["15", "2", "3"]
  expect tab.count(css(".gauge .lit")) == 0
  lay(tab, [(9, 9)])
  expect tab.texts(css("output")) == ["87"] and tab.count(css(".gauge .lit")) == 0
  lay(tab, [(10, 10)])
  expect tab.texts(css("output")) == ["106"] and tab.count(css(".gauge .lit")) == 1
  lay(tab, [(11, 11)])
  expect tab.texts(css("output")) == ["122"] and tab.texts(css(".haul span")) == ["4", "20", "7"]
  expect tab.count(css(".gauge .lit")) == 2

  // This takes all 23 blubber, and Gunnhild still prefers the other side by 99 to 95.
  lay(tab, [(16, 9)])
  expect tab.texts(css("output")) == ["143"] and tab.count(css(".gauge .lit")) == 3
}

test "each stretch of the bar fills from one mark to the next" {
  tab = open_to_cut()
  lay(tab, [(10, 10)])

  // 106 is 15 of the 26 points from a fair share to a shrewd one.
  expect [1, 2, 3].map(n => tab.attribute(css(".marks li:nth-child({n}) .fill"), "style") else "")
    == ["width: 100%;", "width: 57%;", "width: 0%;"]
}

test "with four neighbors, the third star is for what trying every way to cut gives" {
  // Slighting Thora and then Gunnhild leaves Ketil behind them both.
  var year = year_at(:right)
  for cuts in [[(1, 1), (2, 2), (8, 8)], [(1, 1), (7, 7), (10, 10)]] {
    year.set_cuts(cuts_at(cuts))
    year.divide(out_of_reach)
    year.advance()
    accept_need(edit year)
  }

  tab = open_year(year)
  expect tab.texts(css(".who b")) == ["Gunnhild", "Thora", "Ketil", "Ulf", "You"]

  // The sperm whale has 37 meat, 40 blubber and 20 bone, which are worth 268 for a sledge.
  expect tab.texts(css(".marks .label")) == ["Fair share 54", "Shrewd 66", "Best possible 77"]
  expect not tab.has_text(css(".advice"), "Nothing can beat that.")
  lay(tab, [(4, 3), (11, 4), (16, 6), (17, 13)])
  expect tab.texts(css("output")) == ["77"] and tab.count(css(".gauge .lit")) == 3
  expect tab.has_text(css(".advice"), "Nothing can beat that.")
  cut(tab, [])
  tab.reload()
  expect tab.count(css(".progress li:nth-child(6) .lit")) == 3
}
