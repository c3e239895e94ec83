const hungry = Tastes { meat: 6, blubber: 2, bone: 1 }
const carver = Tastes { meat: 2, blubber: 1, bone: 6 }
const even = Tastes { meat: 3, blubber: 3, bone: 3 }

const three: List<Goods> = [Goods { bone: 4 }, Goods { blubber: 5 }, Goods { meat: 3, bone: 3 }]

test "each takes their favorite of what remains" {
  // To the hungry one these are worth 4, 10 and 21, and to the carver 24, 5 and 24.
  division = Division(three, [hungry, carver])
  expect division.picks == [2, 0] and division.leftover == 1
  expect division.worth_taken(0) == 21 and division.worth_taken(1) == 24
  expect [0, 1, 2].map(portion => division.turn_of(portion)) == [1, 2, 0]
  expect [0, 1, 2].map(turn => division.portion_on(turn)) == [2, 0, 1]
}

test "the order of picking decides what's left" {
  expect Division(three, [even, hungry]).leftover == 0
  expect Division(three, [hungry, even]).leftover == 0
  expect Division(three, [even, carver]).leftover == 1
  expect Division(three, [carver, even]).picks == [0, 2]
}

test "a tie goes to the portion nearest the head" {
  division = Division(three, [carver, hungry])
  expect division.picks == [0, 2]
  expect division.tied_with(0) == [2] and division.tied_with(1) == []
}

test "a portion that has gone is no part of a tie" {
  expect Division(three, [hungry, carver]).tied_with(1) == []
}

test "empty portions are taken from the head too" {
  division = Division([Goods {}, Goods {}, Goods {}], [hungry, carver])
  expect division.picks == [0, 1] and division.leftover == 2
  expect not division.is_slighted(1)
}

test "an exactly even share is no slight, but one unit less is" {
  exact = Division([Goods { meat: 7 }, Goods { meat: 5 }, Goods { meat: 3 }], [even, even])
  expect exact.fair_share(even) == 15 and not exact.is_slighted(1)
  short = Division([Goods { meat: 8 }, Goods { meat: 4 }, Goods { meat: 3 }], [even, even])
  expect short.is_slighted(1) and not short.is_slighted(0)
}

test "a fair share is rounded up" {
  expect Division(three, [hungry, carver]).fair_share(hungry) == 12  // A third of 35.
}
