import test_tabs { css, open_tab }

with test_tabs

test "the beach shows every unit of the beluga, on its side of the cut" {
  tab = open_tab("/")
  expect tab.texts(css(".letter")) == ["A", "B"]
  expect ["meat", "blubber", "bone"].map(good => tab.count(css("[data-portion=A] .{good}")))
    == [8, 21, 7]
  expect ["meat", "blubber", "bone"].map(good => tab.count(css("[data-portion=B] .{good}")))
    == [15, 2, 3]
}
