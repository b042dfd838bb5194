part of screening

// Among three costs or more, at least two are on each side of the middle, counting the middle.
proof fn middle_is_inner(costs: [Cost], rising: [Cost], amount: fn(Cost) -> Won, odd: Int) {
  require costs.size >= 3,
    rising.size == costs.size,
    is_permutation(rising, costs),
    0 <= odd < costs.size
  require every late in 0..rising.size {
    every early in 0..late { amount(rising[early]) <= amount(rising[late]) }
  }

  claim others_span(
    costs,
    odd,
    amount,
    amount(rising[(rising.size - 1) / 2]),
    amount(rising[rising.size / 2]),
  )

  others_reach(
    costs,
    rising,
    amount,
    odd,
    amount(rising[(rising.size - 1) / 2]),
    amount(rising[rising.size / 2]),
  )
}

proof fn others_reach(
  costs: [Cost],
  rising: [Cost],
  amount: fn(Cost) -> Won,
  odd: Int,
  low: Int,
  high: Int,
) {
  require rising.size >= 2, is_permutation(rising, costs), 0 <= odd < costs.size
  require amount(rising[0]) <= low, amount(rising[1]) <= low
  require amount(rising[rising.size - 2]) >= high, amount(rising[rising.size - 1]) >= high
  claim others_span(costs, odd, amount, low, high)
}
