import test_tabs { css }
import ./playing { lay, open_to_cut }

with test_tabs

test "people go to the portion that they'd take, and change places as the cut moves" {
  tab = open_to_cut()
  expect tab.texts(css(".person .name")) == ["Gunnhild", "You"]
  expect tab.texts(css(".blazon")) == ["A", "B"]
  expect tab.attribute(css(".person.who-you"), "style") == "translate: 180px -9px;"
  lay(tab, [(11, 11)])
  expect tab.texts(css(".blazon")) == ["B", "A"]
  expect tab.attribute(css(".person.who-you"), "style") == "translate: 55px -9px;"
  expect tab.texts(css(".portion.who-you .letter")) == ["A"]
}
