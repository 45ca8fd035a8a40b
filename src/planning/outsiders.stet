// An estimate of what some roads would score with the money that a search of other roads leaves
// them. It knows them only by their bounds at a few sets of prices, so it's never too low, but they
// may fall short of it.
import ../pavement { years }
import ./outlook { Prices }
import ./pricing { Priced }
import ./problem { Cents, Problem }

// They're `expected` to get this much in the years that the search hasn't yet decided. With no
// bounds, there are no such roads.
pub type Outsiders { pub expected: Cents, bounds: List<Priced> }

pub fn Outsiders.new(expected: Cents = [0; years]) -> Outsiders {
  Outsiders { expected, bounds: [] }
}

// A bound is what the roads are worth at the prices, plus the price of their money. How much money
// they'll get isn't known yet, so this keeps the bound for having none, and `estimate` adds the
// rest.
pub fn Outsiders.add_bound(edit self, roads: Problem, prices: Prices) {
  no_money = [0; years]
  @bounds.push(pricing.at_prices(roads, no_money, prices))
}

// The lowest of their bounds, if they have these `cents`.
pub fn Outsiders.estimate(self, cents: Cents) -> Int {
  var least: F64? = none
  for priced in @bounds {
    var bound = priced.bound
    for year, price in priced.prices { bound += price * F64(cents[year]) }
    least = min(bound, least else bound)
  }

  (least else return 0).floor().to_int() else panic("a bound is about as large as a score")
}
