import ./helpers { Grid, panel_of, weeks_with_sales }
import ./panel { Panel }

const most_sales: Sales = 7 * i128(Int.max_value())

test "a weight is the mean over the older half of the weeks, rounding their count up" {
  expect weight_from([]) == 0
  expect weight_from([10, 900]) == 10 * parts_per_won
  expect weight_from([10, 21, 900]) == 31 * parts_per_won / 2
  expect weight_from([10, 21, 900, 900]) == 31 * parts_per_won / 2
  expect weight_from([0, 0, 1, 900, 900]) == parts_per_won / 3
  expect weight_from([0, 0, 900, 900]) == 0
}

test "steady sales give the same weight, however many weeks they last" {
  won: Sales = each(1, 1_234_567, most_sales)
  expect weight_from(List.filled(each(1..60), won)) == won * parts_per_won
}

fn weighted_panel(grid: Grid, sales: Grid) -> Panel {
  panel_of(weeks_with_sales(grid, sales), :from_first_sale)
}

fn Panel.weights_in_won(self) -> List<i128> { @tracks.map(track => track.weight / parts_per_won) }

test "a weight goes by the weeks with a price, even one that's set aside" {
  expect weighted_panel([[0, 100, 0, 100, 100]], [[7, 10, 7, 30, 7]]).weights_in_won() == [20]
  expect weighted_panel([[1000, 100, 100]], [[10, 30, 7]]).weights_in_won() == [20]
}

test "a product has one weight on both sides of a jump" {
  expect weighted_panel([[100, 100, 900, 900]], [[10, 30, 7, 7]]).weights_in_won() == [20]
}

test "a new product is weighed from its first sale, however long it waited" {
  sales = List.filled(1 + each(0..30), 0) + [8, 4, 6]
  prices = [0] + List.filled(sales.size - 1, 100)
  expect weighted_panel([prices], [sales]).weights_in_won() == [6]
}

test "a product with a price in the first week isn't new, even if that price is set aside" {
  prices = [each(100, 1000)] + List.filled(4, 100)
  expect weighted_panel([prices], [[0, 0, 9, 7, 7]]).weights_in_won() == [3]
}

test "a new product's weeks without sales count once it has sold, but not those without a price" {
  expect weighted_panel([[0, 9, 9, 9, 9]], [[0, 0, 8, 0, 7]]).weights_in_won() == [4]
  expect weighted_panel([[0, 9, 9, 0, 9, 9]], [[0, 0, 8, 0, 2, 7]]).weights_in_won() == [5]
}

test "sales start the count in a week whose price is set aside, but not in one with no price" {
  expect weighted_panel([[0, 9, 90, 9, 9]], [[0, 0, 8, 2, 7]]).weights_in_won() == [5]

  var window = weeks_with_sales([[0, 9, 0, 9, 9, 9]], [[0, 0, 0, 0, 8, 7]])
  window[each(0, 2)].sales["p0"] = 500
  expect panel_of(window, :from_first_sale).weights_in_won() == [8]
}

test "a new product weighs nothing until the week after its first sale" {
  expect weighted_panel([[0, 9, 9, 9]], [[0, 0, 0, each(0, 8)]]).tracks.is_empty()
  expect weighted_panel([[0, 9, 9, 9, each(0, 9)]], [[0, 0, 0, 8, 0]]).weights_in_won() == [8]
}

test "the cap is what each of the links that are cut to it is left with" {
  expect cap_for([90, 30, 20, 20], 3) == 35
  expect cap_for([20, 900, 10, 800], 3) == 30
  expect cap_for([90, 30, 20], 3) == 20
  expect cap_for([10, 10, 10, 10], 2) == 20
}

test "the cap is the largest amount that a search from the top would accept" (drawn: List<u8>) {
  links: List<Weight> = drawn.first_items(8).map(weight => Weight(weight))
  for fewest in 1..=links.size {
    var cap: Weight = 8 * 255
    while cap * fewest > links.sum(weight => i128(min(weight, cap))) { cap -= 1 }
    expect cap_for(links, fewest) == cap
  }
}

test "only the links set the cap" {
  // The last two are a product that has left, and one that joins only an unmarked week.
  grid: Grid = [[9, 0, 9], [9, 0, 9], [9, 0, 9], [9, 0, 9], [9, 9, 0], [0, 9, 9]]
  panel = weighted_panel(grid, [9, 3, 2, 2, 50, 50].map(won => List.filled(3, won)))
  expect week_cap(panel.members([true, false, false], 0), 3) == 7 * parts_per_won / 2
}

test "only the links with a price in the anchor week set the cap, or else the lightest link does" {
  // The second product's price is set aside in that week, and the last two miss it.
  grid: Grid = [[9, 9, 9], [9, 90, 9], [9, 9, 9], [9, 0, 9], [9, 0, 9]]
  panel = weighted_panel(grid, [9, 3, 2, 50, 1].map(won => List.filled(3, won)))
  members = panel.members([true, true, false], 1)
  expect [2, 3, 4].map(min_links => week_cap(members, min_links) / parts_per_won) == [5, 2, 1]
}
