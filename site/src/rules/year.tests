import crc
import ./samples { cuts_at }

fn at_the_narwhal() -> Year {
  var year = Year(first_year)
  year.divide(0)
  year.advance()
  year
}

test "the first year starts with Gunnhild and a beluga" {
  expect Year(first_year).stranding()
    == Stranding { whale: :beluga, need: :lamps, queue: [:gunnhild] }
}

test "a year is the same each time, and differs from the next" {
  expect Year(1066) == Year(1066)
  expect Year(1066).queue != Year(1067).queue and Year(1066).needs != Year(1067).needs
}

fn deal_of(number: YearNumber) -> Text {
  year = Year(number)
  "{year.queue.map(it => "{it.name}").join(" ")}: {year.needs.map(it => "{it.name}").join(" ")}"
}

// People compare their scores by the year's number, so a deal must never change.
test deal_of {
  930  => "hrafn sigrid thora ketil: boat roof larder debt sledge feast lamps"
  999  => "asa ulf orm hrafn: debt sledge larder lamps boat feast roof"
  1000 => "gunnhild ketil thora ulf: lamps larder roof feast boat sledge debt"
  1001 => "hrafn orm asa gunnhild: boat lamps larder feast roof sledge debt"
  1066 => "ketil orm hrafn thora: sledge roof larder feast boat lamps debt"
  1262 => "thora ketil orm gunnhild: lamps debt roof sledge feast larder boat"
}

test "all 333 years deal what they always have, and no two deal the same" {
  deals = List.filled_by(333, i => deal_of(930 + i))
  expect crc.crc32(0, deals.join("\n")) == 4_126_497_362
  expect Set.of(deals).size == 333
}

test "a newcomer joins the back of the queue" {
  expect at_the_narwhal().stranding().queue == [:gunnhild, :ketil]
}

test "someone who was slighted picks first at the next whale" {
  var year = at_the_narwhal()
  year.set_cuts(cuts_at([(3, 3), (7, 7)]))
  year.divide(0)
  expect year.stranding().queue == [:gunnhild, :ketil]
  year.advance()
  expect year.stranding() == Stranding { whale: :orca, need: :roof, queue: [:ketil, :gunnhild] }
}

test "a whale can't be skipped, divided twice or cut once it's divided" {
  var year = Year(first_year)
  year.advance()
  expect year == Year(first_year)
  year.divide(0)
  year.set_cuts(cuts_at([(11, 11)]))
  year.divide(0)
  expect year.cuts == Cuts.evenly(1) and year.log.size == 1 and year.total() == 46
}

test "every year ends after seven whales, and reads back as it was saved" (number: YearNumber) {
  var year = Year(number)
  for whale in Whale.all {
    expect year.whale == whale and not year.is_over()
    year.divide(0)
    year.advance()
  }

  expect year.is_over() and year.whale == :blue
  expect json.try_decode<Year>(json.encode(year)) == year
}
