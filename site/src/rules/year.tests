import ./samples { cuts_at }

fn at_the_narwhal() -> Year {
  var year = Year(first_year)
  year.divide(0)
  year.advance()
  year
}

test "the first year starts with Gunnhild and a beluga" {
  expect Year(first_year).stranding()
    == Stranding { whale: :beluga, need: :lamps, queue: [:gunnhild] }
}

test "a year is the same each time, and differs from the next" {
  expect Year(1066) == Year(1066)
  expect Year(1066).queue != Year(1067).queue and Year(1066).needs != Year(1067).needs
}

test "a newcomer joins the back of the queue" {
  expect at_the_narwhal().stranding().queue == [:gunnhild, :ketil]
}

test "someone who was slighted picks first at the next whale" {
  var year = at_the_narwhal()
  year.set_cuts(cuts_at([(3, 3), (7, 7)]))
  year.divide(0)
  expect year.stranding().queue == [:gunnhild, :ketil]
  year.advance()
  expect year.stranding() == Stranding { whale: :orca, need: :roof, queue: [:ketil, :gunnhild] }
}

test "a whale can't be skipped, divided twice or cut once it's divided" {
  var year = Year(first_year)
  year.advance()
  expect year == Year(first_year)
  year.divide(0)
  year.set_cuts(cuts_at([(11, 11)]))
  year.divide(0)
  expect year.cuts == Cuts.evenly(1) and year.log.size == 1 and year.total() == 46
}

test "every year ends after seven whales, and reads back as it was saved" (number: YearNumber) {
  var year = Year(number)
  for whale in Whale.all {
    expect year.whale == whale and not year.is_over()
    year.divide(0)
    year.advance()
  }

  expect year.is_over() and year.whale == :blue
  expect json.try_decode<Year>(json.encode(year)) == year
}
