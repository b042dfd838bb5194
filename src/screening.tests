import ./helpers { cost }

data Screened { price: Won?, typos: List<Won> }

// Screens prices that ship free.
fn screen(prices: [Won]) -> Screened {
  found = consensus(prices.map(price => cost(price)))
  Screened { price: found.cost?.delivered, typos: found.typos.map(typo => typo.delivered) }
}

expect screen([]) == Screened { price: none, typos: [] }
expect screen([900]) == Screened { price: 900, typos: [] }
expect screen([1001, 900]) == Screened { price: 950, typos: [] }
expect screen([1200, 900, 1000]) == Screened { price: 1000, typos: [] }

test "a typo is left out before the median is taken" {
  expect screen([1000, 11_000, 1200]) == Screened { price: 1100, typos: [11_000] }
  expect screen([1000, 110, 1200]) == Screened { price: 1100, typos: [110] }
}

test "three times the middle price passes, and any more doesn't" {
  expect screen([100, 300, 900]).typos == []
  expect screen([99, 300, 901]).typos == [99, 901]
  expect screen([100, 200, 400, 900]).typos == []
}

test "an even split gives no price" {
  expect screen([1000, 10_000]) == Screened { price: none, typos: [1000, 10_000] }
  expect screen([1000, 1000, 10_000, 10_000]).price is none
}

test "the largest prices don't overflow" {
  most = Int.max_value()
  expect screen([most, most - 2]).price == most - 1
}

type FairPrice = Int where 1000 <= it <= 2000

test "one slipped digit among fair prices changes nothing" (
  first: FairPrice,
  second: FairPrice,
  others: List<FairPrice>,
  intended: FairPrice,
) {
  var fair: List<Won> = [first, second]
  for price in others { fair.push(price) }
  typo: Won = each(intended * 10, intended / 10)
  expect screen(fair + [typo]) == Screened { price: screen(fair).price, typos: [typo] }
}

test "shipping doesn't hide a slipped digit" (prices: (FairPrice, FairPrice, FairPrice), fee: u16) {
  fair = [cost(prices.0, fee), cost(prices.1, fee)]
  typo = cost(each(prices.2 * 10, prices.2 / 10), fee)
  expect consensus(fair + [typo]) == Consensus { cost: consensus(fair).cost, typos: [typo] }
  expect consensus([fair[0], typo]).cost is none
}

test "a slip is found even if its shipping puts it in the middle" {
  typo = cost(500, 5000)
  expect consensus([cost(5100), typo, cost(5000, 3000)]).typos == [typo]
}

test "sellers may split the same cost differently between price and shipping" {
  expect consensus([cost(100, 3000), cost(3300)]) == Consensus { cost: cost(1700, 1500), typos: [] }
  expect consensus([cost(5000), cost(500, 5000), cost(5000, 3000)]).typos == []
}

test "shipping has to make up half of the gap between two prices" {
  expect consensus([cost(1000, 2000), cost(5000)]).typos == []
  expect consensus([cost(1000, 1999), cost(5000)]).cost is none
}

test "a cost far from the middle is a typo even if its price is the usual one" {
  typo = cost(5000, 30_000)
  expect consensus([cost(5000, 3000), typo, cost(5000, 2500)]).typos == [typo]
}
