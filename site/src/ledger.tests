import test_tabs { css, open_tab }
import ./playing { lay }

with test_tabs

test "the ledger has everyone's tastes, each portion's goods, and what they're worth" {
  tab = open_tab("/")
  lay(tab, [(11, 11)])
  expect tab.texts(css(".who b")) == ["Gunnhild", "You"]
  expect tab.texts(css(".tastes span")) == ["6", "2", "1", "2", "5", "2"]
  expect tab.texts(css(".contents span")) == ["4", "20", "7", "19", "3", "3"]
  expect tab.texts(css(".worth")) == ["71", "123", "122", "59"]
  expect tab.texts(css(".fair")) == ["97", "91"]

  // Gunnhild takes B, so it's struck out of the player's row.
  expect tab.texts(css("mark")) == ["123", "122"] and tab.texts(css("s")) == ["59"]
}

test "a tie is explained for as long as there is one" {
  tab = open_tab("/")
  expect tab.texts(css(".notes li"))
    == ["Gunnhild values A and B the same, and takes A, nearer the head."]
  lay(tab, [(11, 11)])
  expect tab.texts(css(".notes li")) == []
}
