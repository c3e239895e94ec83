import test_tabs { css, open_tab }
import ./playing { choose, cut, go_on, lay, open_at, open_to_cut, play_through, tokens_in }
import ./rules/whales { Whale }

with test_tabs

test "the ledger has everyone's tastes, each portion's goods, and what they're worth" {
  tab = open_to_cut()
  lay(tab, [(11, 11)])
  expect tab.texts(css(".who b")) == ["Gunnhild", "You"]
  expect tab.texts(css(".ledger .tastes span")) == ["6", "2", "1", "2", "5", "2"]
  expect tab.texts(css(".contents span")) == ["4", "20", "7", "19", "3", "3"]
  expect tab.texts(css(".worth")) == ["71", "123", "122", "59"]
  expect tab.texts(css(".fair")) == ["97", "91"]

  // Gunnhild takes B, so it's struck out of the player's row.
  expect tab.texts(css("mark")) == ["123", "122"] and tab.texts(css("s")) == ["59"]
}

test "a tie is explained for as long as there is one" {
  tab = open_to_cut()
  expect tab.texts(css(".notes li"))
    == ["Gunnhild values A and B the same, and takes A, nearer the head."]
  lay(tab, [(11, 11)])
  expect tab.texts(css(".notes li")) == []
}

test "each tie names all the portions in it that are still there to take" {
  tab = open_tab("/")
  play_through(tab, until: :right)
  choose(tab, :feast)
  lay(tab, [(21, 21), (22, 22), (23, 23)])
  expect tab.texts(css(".tie")) == [
    "Ketil values B, C and D the same, and takes B, nearer the head.",
    "Thora values C and D the same, and takes C, nearer the head.",
  ]
}

test "five people each pick from what the ones before them left" {
  tab = open_at(:sperm)
  lay(tab, [(8, 4), (9, 7), (12, 8), (16, 16)])
  expect tab.texts(css(".who b")) == ["Gunnhild", "Ketil", "Thora", "Ulf", "You"]
  expect ["A", "B", "C", "D", "E"].map(letter => tokens_in(tab, letter))
    == [[0, 23, 4], [0, 3, 9], [9, 2, 1], [19, 9, 5], [9, 3, 1]]
  expect tab.texts(css("tr:nth-child(4) .worth")) == ["81", "36", "36", "99", "39"]
  expect tab.texts(css("mark")) == ["137", "146", "57", "39", "42"]
  expect tab.texts(css(".blazon")) == ["D", "A", "B", "E", "C"]
  expect tab.texts(css(".fair")) == ["65", "64", "47", "59", "54"]
  expect tab.texts(css(".notes li"))
    == ["Ulf is slighted, with 39 of a fair 59, and will pick first next time."]
  expect tab.count(css(".cloud")) == 1 and tab.count(css(".who-ulf .cloud")) == 1
}

test "those who are slighted together keep their order, and the last whale has no next time" {
  (whale, first, second) = each(
    (Whale.sperm, "will pick first next time.", "will pick second next time."),
    (Whale.blue, "won't forget it.", "won't forget it."),
  )
  tab = open_at(whale)
  lay(tab, [(1, 1), (2, 2), (3, 3), (12, 12)])
  notes = tab.texts(css(".slight"))
  expect notes.size == 2
  expect notes[0].starts_with("Thora") and notes[0].ends_with(first)
  expect notes[1].starts_with("Ulf") and notes[1].ends_with(second)
}

test "the slighted pick when they were told to, and a newcomer stays behind them" {
  (whale, cuts, promised, queue) = each(
    (
      Whale.humpback,
      [(1, 1), (2, 2), (3, 3)].list(),
      "Ketil first, Thora second",
      "Ketil Thora Gunnhild Ulf You",
    ),
    (
      Whale.sperm,
      [(1, 1), (2, 2), (3, 3), (4, 4)].list(),
      "Ketil first, Thora second, Ulf third",
      "Ketil Thora Ulf Gunnhild You",
    ),
  )
  tab = open_at(whale)
  cut(tab, cuts)
  notes = tab.texts(css(".slight")).map(note => {
    said = note.split(' ').list()
    "{said[0]} {said[said.size - 3]}"
  })

  expect notes.join(", ") == promised
  go_on(tab)
  expect tab.texts(css(".who b")).join(" ") == queue
}
