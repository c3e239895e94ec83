import test_tabs { BrowserTab, css, open_tab }
import ./playing { choose, cut, lay, open_at, step }
import ./rules/whales { Whale }

with test_tabs

fn comers(tab: BrowserTab) -> List<Text> { tab.texts(css(".comers")) }

test "each whale to come shows its goods and its neighbors, with newcomers' tastes" {
  tab = open_tab("/")
  if each(false, true) { choose(tab, :roof) }
  expect tab.texts(css(".coming b"))
    == ["Narwhal", "Orca", "Right whale", "Humpback", "Sperm whale", "Blue whale"]
  expect tab.texts(css(".coming tr:first-child .amounts span")) == ["21", "25", "16"]
  expect tab.texts(css(".coming tr:last-child .amounts span")) == ["39", "28", "21"]
  expect comers(tab) == [
    "Gunnhild, then Ketil",
    "Gunnhild and Ketil",
    "Gunnhild, Ketil and Thora",
    "Gunnhild, Ketil and Thora",
    "Gunnhild, Ketil, Thora and Ulf",
    "Gunnhild, Ketil, Thora and Ulf",
  ]
  expect tab.texts(css(".coming tr:nth-child(odd) .newcomer")).map(text => text.replace(" ", ""))
    == ["Ketilisnew:162", "Thoraisnew:216", "Ulfisnew:333"]
  expect tab.count(css(".newcomer")) == 3
}

test "the next whale's order follows the ropes, and the needs that are left follow the choices" {
  tab = open_tab("/")
  choose(tab, :roof)
  expect tab.texts(css(".needs-left b")) == ["Lamps", "Larder", "Feast", "Boat", "Sledge", "Debt"]
  cut(tab, [])
  step(tab, "Next whale")
  expect comers(tab)[0] == "Gunnhild, then Ketil"

  // The ropes slight Ketil as they lie.
  choose(tab, :lamps)
  expect comers(tab)[..2] == ["Ketil, then Gunnhild", "Gunnhild, Ketil and Thora"]
  expect tab.texts(css(".needs-left b")) == ["Larder", "Feast", "Boat", "Sledge", "Debt"]
  expect tab.texts(css(".needs-left .tastes span")).join("") == "522441144414333"
  lay(tab, [(11, 11), (15, 15)])
  expect comers(tab)[0] == "Gunnhild, then Ketil"
}

test "it follows a rope in the middle of a drag" {
  tab = open_at(:narwhal)
  tab.point_at(css(".beach"), 80.0, 45.0)
  tab.pointer_down()
  tab.point_at(css(".beach"), 110.0, 45.0)
  expect comers(tab)[0] == "Gunnhild, then Ketil"
  tab.press("escape")
  expect comers(tab)[0] == "Ketil, then Gunnhild"
}

test "it doesn't follow the best cuts, which were never made" {
  tab = open_at(:right)
  cut(tab, [(1, 1), (2, 2), (3, 3)])
  tab.click("See the best cuts")
  expect comers(tab)[0] == "Ketil, then Thora, then Gunnhild"
}

test "there's nothing ahead of the blue whale" {
  (whale, sections) = each((Whale.sperm, 1), (Whale.blue, 0))
  expect open_at(whale).count(css(".ahead")) == sections
}
