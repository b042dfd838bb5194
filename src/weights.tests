const most_sales: Sales = 7 * i128(Int.max_value())

test "a weight is the mean over the older half of the weeks, rounding their count up" {
  expect weight_from([]) == 0
  expect weight_from([10, 900]) == 10 * parts_per_won
  expect weight_from([10, 21, 900]) == 31 * parts_per_won / 2
  expect weight_from([10, 21, 900, 900]) == 31 * parts_per_won / 2
  expect weight_from([0, 0, 1, 900, 900]) == parts_per_won / 3
  expect weight_from([0, 0, 900, 900]) == 0
}

test "steady sales give the same weight, however many weeks they last" {
  won: Sales = each(1, 1_234_567, most_sales)
  expect weight_from(List.filled(each(1..60), won)) == won * parts_per_won
}

test "the cap is what each of the links that are cut to it is left with" {
  expect cap_for([90, 30, 20, 20], 3) == 35
  expect cap_for([20, 900, 10, 800], 3) == 30
  expect cap_for([90, 30, 20], 3) == 20
  expect cap_for([10, 10, 10, 10], 2) == 20
}

test "the cap is the largest amount that a search from the top would accept" (drawn: List<u8>) {
  links: List<Weight> = drawn.first_items(8).map(weight => Weight(weight))
  for fewest in 1..=links.size {
    var cap: Weight = 8 * 255
    while cap * fewest > links.sum(weight => i128(min(weight, cap))) { cap -= 1 }
    expect cap_for(links, fewest) == cap
  }
}
