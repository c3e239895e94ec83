import ./cuts { Cut }
import ./deal { YearNumber }
import ./portions { Column }
import ./samples { accept_need, out_of_reach }

test "whatever is cut, those who were foretold come, and at the next whale in that order" (
  number: YearNumber,
  slides: List<(Int, Column, Column)>,
) {
  var year = Year(number), foretold = List<Forecast>()
  while year.whale != :blue {
    accept_need(edit year)
    if slides.get(Int(year.whale)) is some((index, top, bottom)) {
      year.set_cuts(year.cuts.moved(index.floor_mod(year.cuts.lines.size), Cut { top, bottom }))
    }

    (ahead, before) = (whales_ahead(year), year.stranding().queue)
    foretold.extend(ahead)
    year.divide(out_of_reach)
    year.advance()
    queue = year.stranding().queue
    expect ahead[0].neighbors == queue
    for forecast in foretold.filter(it => it.whale == year.whale) {
      expect forecast.neighbors.sorted_by(it => Int(it)) == queue.sorted_by(it => Int(it))
      expect forecast.newcomers == queue.filter(it => not before.has(it))
    }
  }

  expect foretold.size == 21 and whales_ahead(year).is_empty()
}
