expect consensus([]) == Consensus { price: none, typos: [] }
expect consensus([900]) == Consensus { price: 900, typos: [] }
expect consensus([1001, 900]) == Consensus { price: 950, typos: [] }
expect consensus([1200, 900, 1000]) == Consensus { price: 1000, typos: [] }

test "a typo is left out before the median is taken" {
  expect consensus([1000, 11_000, 1200]) == Consensus { price: 1100, typos: [11_000] }
  expect consensus([1000, 110, 1200]) == Consensus { price: 1100, typos: [110] }
}

test "three times the middle price passes, and any more doesn't" {
  expect consensus([100, 300, 900]).typos == []
  expect consensus([99, 300, 901]).typos == [99, 901]
}

test "an even split gives no price" {
  expect consensus([1000, 10_000]) == Consensus { price: none, typos: [1000, 10_000] }
  expect consensus([1000, 1000, 10_000, 10_000]).price is none
}

test "the largest prices don't overflow" {
  most = Int.max_value()
  expect consensus([most, most - 2]).price == most - 1
}

type FairPrice = Int where 1000 <= it <= 2000

test "one slipped digit among fair prices changes nothing" (
  first: FairPrice,
  second: FairPrice,
  others: List<FairPrice>,
  intended: FairPrice,
) {
  var fair: List<Won> = [first, second]
  for price in others { fair.push(price) }
  typo: Won = each(intended * 10, intended / 10)
  expect consensus(fair + [typo]) == Consensus { price: consensus(fair).price, typos: [typo] }
}
