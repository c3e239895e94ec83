import crc
import ./cuts { Cut }
import ./deal { first_year }
import ./portions { Column }
import ./samples { accept_need, cuts_at, out_of_reach, plan_for_1000, played }

fn at_the_narwhal() -> Year { played(first_year, whales: 1) }

test "the first year starts with Gunnhild and a beluga" {
  expect Year(first_year).stranding()
    == Stranding { whale: :beluga, need: :lamps, queue: [:gunnhild] }
}

test "a year is the same each time, and differs from the next" {
  expect Year(1066) == Year(1066)
  expect Year(1066).queue != Year(1067).queue and Year(1066).needs != Year(1067).needs
}

fn deal_of(number: YearNumber) -> Text {
  year = Year(number)
  "{year.queue.map(it => "{it.name}").join(" ")}: {year.needs.map(it => "{it.name}").join(" ")}"
}

// People compare their scores by the year's number, so a deal must never change.
test deal_of {
  930  => "hrafn sigrid thora ketil: boat roof larder debt sledge feast lamps"
  999  => "asa ulf orm hrafn: debt sledge larder lamps boat feast roof"
  1000 => "gunnhild ketil thora ulf: lamps larder roof feast boat sledge debt"
  1001 => "hrafn orm asa gunnhild: boat lamps larder feast roof sledge debt"
  1066 => "ketil orm hrafn thora: sledge roof larder feast boat lamps debt"
  1262 => "thora ketil orm gunnhild: lamps debt roof sledge feast larder boat"
}

test "all 333 years deal what they always have, and no two deal the same" {
  deals = List.filled_by(333, i => deal_of(930 + i))
  expect crc.crc32(0, deals.join("\n")) == 4_126_497_362
  expect Set.of(deals).size == 333
}

test "a newcomer joins the back of the queue" {
  expect at_the_narwhal().stranding().queue == [:gunnhild, :ketil]
}

test "someone who was slighted picks first at the next whale" {
  var year = at_the_narwhal()
  year.set_cuts(cuts_at([(3, 3), (7, 7)]))
  year.divide(out_of_reach)
  expect year.stranding().queue == [:gunnhild, :ketil]
  year.advance()
  expect year.stranding() == Stranding { whale: :orca, need: :roof, queue: [:ketil, :gunnhild] }
}

test "a whale can't be skipped, divided twice or cut once it's divided" {
  var year = Year(first_year)
  year.advance()
  expect year == Year(first_year)
  accept_need(edit year)
  year.advance()
  expect year.whale == :beluga
  year.divide(out_of_reach)
  year.set_cuts(cuts_at([(11, 11)]))
  year.divide(out_of_reach)
  expect year.cuts == Cuts.evenly(1) and year.log.size == 1 and year.total() == 46
}

test "nothing is cut until the need is chosen, and it's only chosen once" {
  var year = Year(first_year)
  year.set_cuts(cuts_at([(11, 11)]))
  year.divide(out_of_reach)
  expect year == Year(first_year)
  year.choose(:roof)
  year.choose(:feast)
  expect year.stranding().need == :roof
  expect year.needs_left() == [:lamps, :larder, :feast, :boat, :sledge, :debt]
}

test "a need that's been met can't be chosen, and the blue whale gets the one that's left" {
  var year = Year(1066), met = List<Need>()
  for need in [Need.debt, :boat, :sledge, :lamps, :larder, :roof] {
    for earlier in met { year.choose(earlier) }
    expect year.is_choosing and year.needs_left().size == 7 - met.size
    year.choose(need)
    year.divide(out_of_reach)
    year.advance()
    met.push(need)
  }

  expect year.log.map(entry => entry.stranding.need) == met
  expect not year.is_choosing and year.stranding().need == :feast and year.needs_left().is_empty()
}

// The needs that a year with a plan meets, if the narwhal gets this one and the rest are accepted.
fn met_with_a_plan(at_the_narwhal: Need) -> Text {
  var year = Year(first_year, plan: plan_for_1000)
  for whale in Whale.all {
    year.choose(if whale == :narwhal { at_the_narwhal } else { year.suggested_need() })
    year.divide(out_of_reach)
    year.advance()
  }

  expect year.plan == plan_for_1000
  year.log.map(entry => "{entry.stranding.need.name}").join(" ")
}

// A whale whose planned need has been used gets the first that's left and that no later one has
// planned.
test met_with_a_plan {
  :boat   => "lamps boat roof feast debt larder sledge"
  :roof   => "lamps roof boat feast debt larder sledge"
  :larder => "lamps larder roof feast debt boat sledge"
  :sledge => "lamps sledge roof feast debt larder boat"
}

test "a saved year is refused unless its plan has each need once" {
  year = Year(first_year, plan: plan_for_1000)
  (text, good) = (json.encode(year), `"larder","sledge"]`)
  bad = each(`"larder"]`, `"larder","lamps"]`, `"larder","sledge","boat"]`, `"larder","ale"]`)
  expect text.contains(good) and json.try_decode<Year>(text) == year
  expect json.try_decode<Year>(text.replace(good, bad)) is none
}

test "every year ends after seven whales, and reads back as it was saved" (number: YearNumber) {
  var year = Year(number)
  for whale in Whale.all {
    expect year.whale == whale and not year.is_over()
    accept_need(edit year)
    year.divide(out_of_reach)
    year.advance()
  }

  expect year.is_over() and year.whale == :blue
  expect json.try_decode<Year>(json.encode(year)) == year
}

// A whole year with several slights, as the first release of the page saved it.
const saved_year: Str = embed "year_1066.json"

test "a year that the first release saved is still read, with the same scores" {
  year = json.try_decode<Year>(saved_year) else panic("it was played by the rules")
  expect year.is_over() and (year.total(), year.possible(), year.stars()) == (475, 668, 12)
}

test "a saved year is refused unless its record fits its deal and its cuts" {
  (good, bad) = each(
    // The narwhal twice, and no orca.
    (`"orca"`, `"narwhal"`),
    // Ketil twice in an old queue, a stranger in one, and a slight that was forgotten.
    (`["ketil","orm"]`, `["ketil","ketil"]`),
    (`["ketil"]`, `["ulf"]`),
    (`["orm","ketil"]`, `["ketil","orm"]`),
    // Another queue at the whale on the beach than the one that was left to it.
    (`"orm","thora"],"whale"`, `"thora","orm"],"whale"`),
    // A best below the score, by a long way and by one.
    (`"best":86`, `"best":0`),
    (`"best":121`, `"best":120`),
    // A need that wasn't fixed for that whale, a need that's met twice, and another year.
    (`"need":"roof"`, `"need":"debt"`),
    (`"roof"`, `"debt"`),
    ("1066", "1067"),
    // Other cuts on the beach than those that were scored.
    (`19}]},"log"`, `20}]},"log"`),
  )
  expect saved_year.contains(good)
  expect json.try_decode<Year>(saved_year.replace(good, bad)) is none
}

// The page's check of saved types couldn't prove this, so it's vouched for in saved/.
test "any year from before there was choosing is read, with its need fixed at the whale on the beach" {
  set_time_limit(120s)
  whales = each(0..=7)
  for number in 930..=1262 {
    year = played(number, whales: whales)
    text = json.encode(year).replace(`,"is_choosing":false`, "")
    expect year.needs == Deal(number).needs and not text.contains("choosing")
    expect json.try_decode<Year>(text) == year
  }
}

test "a saved year is refused if it meets a need twice, or reopens a choice" {
  var year = Year(first_year)
  for need in [Need.roof, :boat] {
    year.advance()
    year.choose(need)
    year.divide(out_of_reach)
  }

  (good, bad) = each(
    // The roof twice: in the needs and the record, in the record alone, and among those left.
    (`"boat"`, `"roof"`),
    (`"need":"boat"`, `"need":"roof"`),
    (`"debt"`, `"roof"`),
    // Those that are left in another order than was dealt, and a choice at a whale that's cut.
    (`"lamps","larder"`, `"larder","lamps"`),
    (`"is_choosing":false`, `"is_choosing":true`),
  )
  text = json.encode(year)
  expect text.contains(good) and json.try_decode<Year>(text) == year
  expect json.try_decode<Year>(text.replace(good, bad)) is none
}

test "a saved year with any digit damaged is refused, or can still be scored" {
  damage = each("", "0", "9", "-1", "65535", "9223372036854775807", "-9223372036854775808")
  for at, byte in saved_year.bytes {
    if not byte.is_digit() { continue }
    year = json.try_decode<Year>("{saved_year[..at]}{damage}{saved_year[at + 1..]}") else continue
    expect 0 <= year.total() <= year.possible() and 0 <= year.stars() <= 21
  }
}

type Move =
  | choose(Need)
  | slide(index: Int, top: Column, bottom: Column)
  | divide
  | advance
  | finish_whale

test "whatever is played can be read back after every move" (
  number: YearNumber,
  has_plan: Bool,
  moves: List<Move>,
) {
  var year = if has_plan { Year(number, plan: plan_for_1000) } else { Year(number) }
  for move in moves {
    if move is :choose(need) { year.choose(need) }
    if move is :finish_whale { accept_need(edit year) }
    if move is :slide(index, top, bottom) {
      year.set_cuts(year.cuts.moved(index.floor_mod(year.cuts.lines.size), Cut { top, bottom }))
    }

    if move is :divide | :finish_whale { year.divide(u16(year.stranding().score(year.division()))) }
    if move is :advance | :finish_whale { year.advance() }
    expect json.try_decode<Year>(json.encode(year)) == year
  }
}
