import random
import ./helpers { Grid, cost, counted_in, price_from, weeks_of, weeks_with_costs }

// Returns the runs of two prices or more. A product's are in the order in which they end.
fn runs_in(window: [WeekPrices]) -> Grid {
  levels_in(window).flat_map(own => {
    own.points
      .group_by(point => point.run)
      .values()
      .filter(run => run.size >= 2)
      .sorted_by(run => run[run.size - 1].slot)
      .map(run => run.map(point => Int(point.won)))
  })
}

fn set_aside_in(window: [WeekPrices]) -> List<Text> { newly_set_aside(levels_in(window), window) }

test "a lone seller's typo is left out, whichever week it's in" {
  expect runs_in(weeks_of([[1000, 98, 97]])) == [[98, 97]]
  expect runs_in(weeks_of([[100, 980, 97]])) == [[100, 97]]
  expect runs_in(weeks_of([[100, 98, 9]])) == [[100, 98]]
}

test "a price that could join two runs joins the nearer, or else the later" {
  expect runs_in(weeks_of([[100, 400, 199]])) == [[100, 199]]
  expect runs_in(weeks_of([[400, 100, 199]])) == [[100, 199]]
  expect runs_in(weeks_of([[100, 100, 400, 400, 199]])) == [[400, 400], [100, 100, 199]]
  expect runs_in(weeks_of([[100, 400, 200]])) == [[400, 200]]
}

test "a price that's set aside is held, and later ones are measured from it" {
  expect counted_in(weeks_of([[100, 90, 900, 810]])) == "100 90 90 81"
  expect counted_in(weeks_of([[100, 90, 900, 80]])) == "100 90 90 80"
}

test "a price that comes back has the level that it had, and isn't set aside" {
  window = weeks_of([[100, 50, 10, 50, 20, 10]])
  expect (counted_in(window), set_aside_in(window)) == ("100 50 50 50 20 50", [])
}

test "a jump back to an earlier price is still a jump, unless it's within a fifth of it" {
  expect counted_in(weeks_of([[100, 250, 600, 120]])) == "100 250 600 120"
  expect counted_in(weeks_of([[100, 250, 600, 121]])) == "100 250 600 600"
  expect counted_in(weeks_of([[120, 250, 600, 100]])) == "120 250 600 100"
  expect counted_in(weeks_of([[121, 250, 600, 100]])) == "121 250 600 600"
}

test "a price that's near two earlier ones is measured from the nearer" {
  // The 130 is set aside, and both runs then move out of reach.
  earlier: List<Int> = [100, 250, 600, 130, 50, 20]
  expect counted_in(weeks_of([earlier + [112]])) == "100 250 600 600 231 92 112"
  expect counted_in(weeks_of([earlier + [117]])) == "100 250 600 600 231 92 540"
}

test "only a jump in the newest week is named" {
  expect set_aside_in(weeks_of([[100, 980, 97], [100, 98, 9], [0, 0, 5]])) == ["p1"]
  expect set_aside_in(weeks_of([[0, 100, 9], [100, 100, 9]])) == ["p0", "p1"]
}

test "a slip that an earlier build let in is followed by its correction" {
  var window = weeks_of([[8000, 3500, 0]])
  window[2].prices["p0"] = price_from([cost(5000, 3000)])
  expect runs_in(window) == [[8000, 3500, 8000]]
}

// A lone seller's product at 20,000 won, with one of these fees in each week.
fn weeks_with_fees(fees: [Int]) -> List<WeekPrices> {
  weeks_with_costs(fees.map(fee => List.filled(1, cost(20_000, fee))))
}

test "a fee that jumps is near an earlier one only if it's within twice that" {
  expect counted_in(weeks_with_fees([6000, 30_000, 3000])) == "26000 50000 23000"
  expect counted_in(weeks_with_fees([6001, 30_000, 3000])) == "26001 50000 50000"
  expect counted_in(weeks_with_fees([0, 3000, 300])) == "20000 23000 23000"
}

const usual_fees = [2500, 3000, 5000, 10_000]

test "a slip that was set aside is never what a later price is measured from" (seed: Int) {
  var rng = random.new(seed), fees = List<Int>()
  for _ in 0..6 {
    fees.push(if rng.chance(0.4) { 0 } else { usual_fees[rng.below(4)] })
  }

  slipped = rng.between(2, 5)
  meant = usual_fees[rng.below(4)]
  fees[slipped - 1] = meant
  sound = fees.map(fee => 20_000 + fee)
  fees.insert(slipped, each(meant * 10, meant / 10))
  expect runs_in(weeks_with_fees(fees)) == [sound]
}

test "a fee is judged by the last one, however long shipping was free" (seed: Int) {
  var rng = random.new(seed)
  meant = usual_fees[rng.below(4)]
  before = [usual_fees[rng.below(4)], meant] + List.filled(rng.below(6), 0)
  after = List.filled(rng.below(3), 0) + [usual_fees[rng.below(4)]]
  expect runs_in(weeks_with_fees(before + [each(meant * 10, meant / 10)] + after))
    == [(before + after).map(fee => 20_000 + fee)]
}

test "a very different fee may follow free shipping if the price holds, or three sellers ask it" {
  (free, charged) = each(
    (price_from([cost(50_000)]), price_from([cost(20_000, 30_000)])),
    (price_from([cost(20_000); 3]), price_from([cost(20_000, 30_000); 3])),
  )
  var window = weeks_of([[0, 0, 0]])
  for at, price in [price_from([cost(20_000, 3000)]), free, charged] {
    window[at].prices["p0"] = price
  }

  expect runs_in(window) == [[23_000, free.won, 50_000]]
}
