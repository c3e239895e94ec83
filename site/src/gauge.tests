import test_tabs { css, open_tab }
import ./playing { lay }

with test_tabs

test "the gauge follows the leftover, and lights a star at each mark" {
  tab = open_tab("/")
  expect tab.texts(css(".marks .label")) == ["Fair share 91", "Shrewd 117", "Best possible 143"]
  expect tab.texts(css("output")) == ["46"] and tab.texts(css(".haul span")) == ["15", "2", "3"]
  expect tab.count(css(".gauge .lit")) == 0
  lay(tab, [(9, 9)])
  expect tab.texts(css("output")) == ["87"] and tab.count(css(".gauge .lit")) == 0
  lay(tab, [(10, 10)])
  expect tab.texts(css("output")) == ["106"] and tab.count(css(".gauge .lit")) == 1
  lay(tab, [(11, 11)])
  expect tab.texts(css("output")) == ["122"] and tab.texts(css(".haul span")) == ["4", "20", "7"]
  expect tab.count(css(".gauge .lit")) == 2

  // This takes all 23 blubber, and Gunnhild still prefers the other side by 99 to 95.
  lay(tab, [(16, 9)])
  expect tab.texts(css("output")) == ["143"] and tab.count(css(".gauge .lit")) == 3
}

test "each stretch of the bar fills from one mark to the next" {
  tab = open_tab("/")
  lay(tab, [(10, 10)])

  // 106 is 15 of the 26 points from a fair share to a shrewd one.
  expect [1, 2, 3].map(n => tab.attribute(css(".marks li:nth-child({n}) .fill"), "style") else "")
    == ["width: 100%;", "width: 57%;", "width: 0%;"]
}
