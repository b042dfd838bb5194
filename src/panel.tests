import random
import ./helpers { Grid, cost, panel_of, price_from, week, weeks_of, weeks_with_sales }
import ./levels { levels_in, newly_set_aside }
import ./screening { Cost }
import ./weights { parts_per_won, week_cap }

// Returns the runs of two prices or more. A product's are in the order in which they end.
fn runs_in(window: [WeekPrices]) -> Grid {
  panel_of(window).tracks.flat_map(track => {
    track.points
      .group_by(point => point.run)
      .values()
      .filter(run => run.size >= 2)
      .sorted_by(run => run[run.size - 1].slot)
      .map(run => run.map(point => Int(point.won)))
  })
}

// Returns what the first product's prices count as, to the nearest won.
fn counted_in(window: [WeekPrices]) -> Text {
  points = levels_in(window)[0].points
  points.map(point => (F64(point.won) * point.offset.exp()).to_fixed(0)).join(" ")
}

fn set_aside_in(window: [WeekPrices]) -> List<Text> { newly_set_aside(levels_in(window), window) }

test "a track spans gaps, and needs two prices" {
  expect runs_in(weeks_of([[100, 0, 90], [0, 500, 0]])) == [[100, 90]]
}

test "a lone seller's typo is left out, whichever week it's in" {
  expect runs_in(weeks_of([[1000, 98, 97]])) == [[98, 97]]
  expect runs_in(weeks_of([[100, 980, 97]])) == [[100, 97]]
  expect runs_in(weeks_of([[100, 98, 9]])) == [[100, 98]]
}

test "a price that could join two runs joins the nearer, or else the later" {
  expect runs_in(weeks_of([[100, 400, 199]])) == [[100, 199]]
  expect runs_in(weeks_of([[400, 100, 199]])) == [[100, 199]]
  expect runs_in(weeks_of([[100, 100, 400, 400, 199]])) == [[400, 400], [100, 100, 199]]
  expect runs_in(weeks_of([[100, 400, 200]])) == [[400, 200]]
}

test "a price that's set aside is held, and later ones are measured from it" {
  expect counted_in(weeks_of([[100, 90, 900, 810]])) == "100 90 90 81"
  expect counted_in(weeks_of([[100, 90, 900, 80]])) == "100 90 90 80"
}

test "a price that comes back has the level that it had, and isn't set aside" {
  window = weeks_of([[100, 50, 10, 50, 20, 10]])
  expect (counted_in(window), set_aside_in(window)) == ("100 50 50 50 20 50", [])
}

test "a jump back to an earlier price is still a jump, unless it's within a fifth of it" {
  expect counted_in(weeks_of([[100, 250, 600, 120]])) == "100 250 600 120"
  expect counted_in(weeks_of([[100, 250, 600, 121]])) == "100 250 600 600"
  expect counted_in(weeks_of([[120, 250, 600, 100]])) == "120 250 600 100"
  expect counted_in(weeks_of([[121, 250, 600, 100]])) == "121 250 600 600"
}

test "a price that's near two earlier ones is measured from the nearer" {
  // The 130 is set aside, and both runs then move out of reach.
  earlier: List<Int> = [100, 250, 600, 130, 50, 20]
  expect counted_in(weeks_of([earlier + [112]])) == "100 250 600 600 231 92 112"
  expect counted_in(weeks_of([earlier + [117]])) == "100 250 600 600 231 92 540"
}

test "only a jump in the newest week is named" {
  expect set_aside_in(weeks_of([[100, 980, 97], [100, 98, 9], [0, 0, 5]])) == ["p1"]
  expect set_aside_in(weeks_of([[0, 100, 9], [100, 100, 9]])) == ["p0", "p1"]
}

test "a slip that an earlier build let in is followed by its correction" {
  var window = weeks_of([[8000, 3500, 0]])
  window[2].prices["p0"] = price_from([cost(5000, 3000)])
  expect runs_in(window) == [[8000, 3500, 8000]]
}

test "a link needs a price in the newest week and in a marked one" {
  panel = panel_of(weeks_of([[9, 9, 9], [9, 0, 9], [0, 9, 9], [9, 9, 0], [0, 0, 9], [9, 9, 90]]))
  expect panel.links([true, true, false]) == 3
  expect panel.links([true, false, false]) == 2
  expect panel.links([false, false, true]) == 0
}

test "weeks are connected through chains of products" {
  panel = panel_of(weeks_of([[9, 0, 9, 0, 0], [0, 9, 0, 9, 0], [0, 0, 9, 0, 9]]))
  expect panel.connected() == [true, false, true, false, true]
}

// One product, with a seller for each of a week's costs.
fn weeks_with_costs(costs: [List<Cost>]) -> List<WeekPrices> {
  List.filled_by(costs.size, at => WeekPrices {
    week: week(at),
    prices: Map.of_pairs([("p", price_from(costs[at]))]),
  })
}

// A lone seller's product at 20,000 won, with one of these fees in each week.
fn weeks_with_fees(fees: [Int]) -> List<WeekPrices> {
  weeks_with_costs(fees.map(fee => List.filled(1, cost(20_000, fee))))
}

test "a fee that jumps is near an earlier one only if it's within twice that" {
  expect counted_in(weeks_with_fees([6000, 30_000, 3000])) == "26000 50000 23000"
  expect counted_in(weeks_with_fees([6001, 30_000, 3000])) == "26001 50000 50000"
  expect counted_in(weeks_with_fees([0, 3000, 300])) == "20000 23000 23000"
}

const usual_fees = [2500, 3000, 5000, 10_000]

test "a slip that was set aside is never what a later price is measured from" (seed: Int) {
  var rng = random.new(seed), fees = List<Int>()
  for _ in 0..6 {
    fees.push(if rng.chance(0.4) { 0 } else { usual_fees[rng.below(4)] })
  }

  slipped = rng.between(2, 5)
  meant = usual_fees[rng.below(4)]
  fees[slipped - 1] = meant
  sound = fees.map(fee => 20_000 + fee)
  fees.insert(slipped, each(meant * 10, meant / 10))
  expect runs_in(weeks_with_fees(fees)) == [sound]
}

test "a fee is judged by the last one, however long shipping was free" (seed: Int) {
  var rng = random.new(seed)
  meant = usual_fees[rng.below(4)]
  before = [usual_fees[rng.below(4)], meant] + List.filled(rng.below(6), 0)
  after = List.filled(rng.below(3), 0) + [usual_fees[rng.below(4)]]
  expect runs_in(weeks_with_fees(before + [each(meant * 10, meant / 10)] + after))
    == [(before + after).map(fee => 20_000 + fee)]
}

test "a very different fee may follow free shipping if the price holds, or three sellers ask it" {
  (free, charged) = each(
    (price_from([cost(50_000)]), price_from([cost(20_000, 30_000)])),
    (price_from([cost(20_000); 3]), price_from([cost(20_000, 30_000); 3])),
  )
  var window = weeks_of([[0, 0, 0]])
  for at, price in [price_from([cost(20_000, 3000)]), free, charged] {
    window[at].prices["p0"] = price
  }

  expect runs_in(window) == [[23_000, free.won, 50_000]]
}

fn weighted_panel(grid: Grid, sales: Grid) -> Panel {
  panel_of(weeks_with_sales(grid, sales), :from_first_sale)
}

fn Panel.weights_in_won(self) -> List<i128> { @tracks.map(track => track.weight / parts_per_won) }

test "a weight goes by the weeks with a price, even one that's set aside" {
  expect weighted_panel([[0, 100, 0, 100, 100]], [[7, 10, 7, 30, 7]]).weights_in_won() == [20]
  expect weighted_panel([[1000, 100, 100]], [[10, 30, 7]]).weights_in_won() == [20]
}

test "a product has one weight on both sides of a jump" {
  expect weighted_panel([[100, 100, 900, 900]], [[10, 30, 7, 7]]).weights_in_won() == [20]
}

test "a product that weighs nothing joins no weeks, but its jump is still named" {
  window = weeks_with_sales([[9, 9, 9], [9, 9, 90], [0, 9, 9]], [[0, 0, 5], [0, 0, 5], [0, 1, 0]])
  panel = panel_of(window, :from_first_sale)
  expect panel.tracks.map(track => track.product) == ["p2"]
  expect panel.links([true, true, false]) == 1
  expect panel.connected() == [false, true, true]
  expect newly_set_aside(levels_in(window), window) == ["p1"]
}

test "only the links set the cap" {
  // The last two are a product that has left, and one that joins only an unmarked week.
  grid: Grid = [[9, 0, 9], [9, 0, 9], [9, 0, 9], [9, 0, 9], [9, 9, 0], [0, 9, 9]]
  panel = weighted_panel(grid, [9, 3, 2, 2, 50, 50].map(won => List.filled(3, won)))
  expect week_cap(panel.members([true, false, false], 0), 3) == 7 * parts_per_won / 2
}

test "only the links with a price in the anchor week set the cap, or else the lightest link does" {
  // The second product's price is set aside in that week, and the last two miss it.
  grid: Grid = [[9, 9, 9], [9, 90, 9], [9, 9, 9], [9, 0, 9], [9, 0, 9]]
  panel = weighted_panel(grid, [9, 3, 2, 50, 1].map(won => List.filled(3, won)))
  members = panel.members([true, true, false], 1)
  expect [2, 3, 4].map(min_links => week_cap(members, min_links) / parts_per_won) == [5, 2, 1]
}

test "a new product is weighed from its first sale, however long it waited" {
  sales = List.filled(1 + each(0..30), 0) + [8, 4, 6]
  prices = [0] + List.filled(sales.size - 1, 100)
  expect weighted_panel([prices], [sales]).weights_in_won() == [6]
}

test "a product with a price in the first week isn't new, even if that price is set aside" {
  prices = [each(100, 1000)] + List.filled(4, 100)
  expect weighted_panel([prices], [[0, 0, 9, 7, 7]]).weights_in_won() == [3]
}

test "a new product's weeks without sales count once it has sold, but not those without a price" {
  expect weighted_panel([[0, 9, 9, 9, 9]], [[0, 0, 8, 0, 7]]).weights_in_won() == [4]
  expect weighted_panel([[0, 9, 9, 0, 9, 9]], [[0, 0, 8, 0, 2, 7]]).weights_in_won() == [5]
}

test "sales start the count in a week whose price is set aside, but not in one with no price" {
  expect weighted_panel([[0, 9, 90, 9, 9]], [[0, 0, 8, 2, 7]]).weights_in_won() == [5]

  var window = weeks_with_sales([[0, 9, 0, 9, 9, 9]], [[0, 0, 0, 0, 8, 7]])
  window[each(0, 2)].sales["p0"] = 500
  expect panel_of(window, :from_first_sale).weights_in_won() == [8]
}

test "a new product weighs nothing until the week after its first sale" {
  expect weighted_panel([[0, 9, 9, 9]], [[0, 0, 0, each(0, 8)]]).tracks.is_empty()
  expect weighted_panel([[0, 9, 9, 9, each(0, 9)]], [[0, 0, 0, 8, 0]]).weights_in_won() == [8]
}

const parcel = cost(20_000, 3000)
const freight = cost(20_000, 30_000)

test "a slip that's outvoted for weeks stays out, however the price moves meanwhile" {
  cheaper = cost(19_000, 3000)
  expect counted_in(weeks_with_costs([
    [parcel, parcel, parcel],
    [freight, parcel, parcel],
    [freight, cheaper, cheaper],
    [freight, cheaper],
    [cheaper, cheaper],
  ])) == "23000 23000 22000 22000 22000"
}

test "a slip stays out when the other seller leaves and then comes back" {
  expect counted_in(weeks_with_costs([[parcel, parcel], [freight], [freight, parcel]]))
    == "23000 23000 23000"
  expect counted_in(weeks_with_costs([
    [parcel; 3],
    [freight, parcel, parcel],
    [freight],
    [freight, parcel],
  ])) == "23000 23000 23000 23000"
}

test "a slip that was corrected keeps no later change out" {
  earlier: List<List<Cost>> = [
    [parcel; 3],
    [freight, parcel, parcel],
    [parcel; 3],
    [cost(10_000, 3000); 2],
  ]
  expect counted_in(weeks_with_costs(earlier[each(0, 1)..])).ends_with(" 13000")
}

test "a real freight charge costs at most two changes, and none if it was always there" {
  cut: List<List<Cost>> = List.filled_by(3, at => [freight, cost(20_000 - 2000 * at, 3000)])
  expect counted_in(weeks_with_costs(cut)) == "36500 35500 34500"
  expect counted_in(weeks_with_costs([List.filled(2, parcel)] + cut)) == "23000 23000 23000 22352"
  expect counted_in(weeks_with_costs([[freight, parcel, parcel], [freight, parcel]]))
    == "23000 36500"
  expect counted_in(weeks_with_costs([[cost(50_000)], [freight], [cost(19_000, 30_000)]]))
    == "50000 50000 49000"
}
