// Why the survey's differences are the portions.
part of survey

spec fn lie_between(goods: Goods, units: [Unit], span: Span) -> Bool {
  every good: Good {
    goods.amount(good) == count_before(units, span.to, good) - count_before(units, span.from, good)
  }
}

proof fn stays_before(unit: Unit, near: Cut, far: Cut) {
  require near.is_at_or_before(far)
  claim if unit.lies_past(far) { unit.lies_past(near) }
}

proof fn more_before_later(units: [Unit], near: Cut, far: Cut, good: Good) {
  require near.is_at_or_before(far)
  claim count_before(units, near, good) <= count_before(units, far, good)

  prove every unit in units {
    if unit.lies_past(far) { unit.lies_past(near) }
  } by {
    stays_before(unit, near, far)
  }
}

proof fn portions_lie_between(units: [Unit], cuts: Cuts) {
  require units.size <= most_units
  claim every i, goods in split(units, cuts) { lie_between(goods, units, span_of(cuts, i)) }

  prove every i, goods in split(units, cuts) { lie_between(goods, units, span_of(cuts, i)) } by {
    prove every good: Good {
      goods.amount(good)
        == count_before(units, span_of(cuts, i).to, good)
          - count_before(units, span_of(cuts, i).from, good)
    } by {
      portion_is_a_difference(units, cuts, i, good)
    }
  }
}

proof fn portion_is_a_difference(units: [Unit], cuts: Cuts, i: Int, good: Good) {
  require 0 <= i <= cuts.lines.size

  spec span = span_of(cuts, i)
  claim units.count(unit => unit.good == good and unit.portion(cuts) == i)
    == count_before(units, span.to, good) - count_before(units, span.from, good)

  if units.last() is some(unit) {
    portion_is_a_difference(units[..units.size - 1], cuts, i, good)
    prove unit.lies_past(span.from) == (unit.portion(cuts) >= i)
    prove unit.lies_past(span.to) == (unit.portion(cuts) > i)
  }
}
