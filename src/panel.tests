import random
import ./helpers { Grid, cost, price_from, week, weeks_of }

fn panel_of(grid: Grid) -> Panel { Panel.new(weeks_of(grid)) }

fn Panel.prices(self) -> Grid {
  @tracks.map(track => track.points.map(point => Int(point.won)))
}

test "a track spans gaps, and needs two prices" {
  expect panel_of([[100, 0, 90], [0, 500, 0]]).prices() == [[100, 90]]
}

test "a lone seller's typo is left out, whichever week it's in" {
  expect panel_of([[1000, 98, 97]]).prices() == [[98, 97]]
  expect panel_of([[100, 980, 97]]).prices() == [[100, 97]]
  expect panel_of([[100, 98, 9]]).prices() == [[100, 98]]
}

test "a price that could join two tracks joins the nearer, or else the later" {
  expect panel_of([[100, 400, 199]]).prices() == [[100, 199]]
  expect panel_of([[400, 100, 199]]).prices() == [[100, 199]]
  expect panel_of([[100, 100, 400, 400, 199]]).prices() == [[400, 400], [100, 100, 199]]
  expect panel_of([[100, 400, 200]]).prices() == [[400, 200]]
}

test "a jump back to a much earlier price is still a jump" {
  expect panel_of([[100, 250, 600, 110]]).prices() == [[100, 250, 600]]
}

test "only a jump in the newest week is named" {
  expect panel_of([[100, 980, 97], [100, 98, 9], [0, 0, 5]]).jumped == ["p1"]
  expect panel_of([[0, 100, 9], [100, 100, 9]]).jumped == ["p0", "p1"]
}

test "a slip that an earlier build let in is followed by its correction" {
  var window = weeks_of([[8000, 3500, 0]])
  window[2].prices["p0"] = price_from([cost(5000, 3000)])
  expect Panel.new(window).prices() == [[8000, 3500, 8000]]
}

test "a link needs a price in the newest week and in a marked one" {
  panel = panel_of([[9, 9, 9], [9, 0, 9], [0, 9, 9], [9, 9, 0], [0, 0, 9], [9, 9, 90]])
  expect panel.links([true, true, false]) == 3
  expect panel.links([true, false, false]) == 2
  expect panel.links([false, false, true]) == 0
}

test "weeks are connected through chains of products" {
  panel = panel_of([[9, 0, 9, 0, 0], [0, 9, 0, 9, 0], [0, 0, 9, 0, 9]])
  expect panel.connected() == [true, false, true, false, true]
}

// A lone seller's product at 20,000 won, with one of these fees in each week.
fn panel_with_fees(fees: [Int]) -> Panel {
  Panel.new(List.filled_by(fees.size, at => WeekPrices {
    week: week(at),
    prices: Map.of_pairs([("p", price_from([cost(20_000, fees[at])]))]),
  }))
}

const usual_fees = [2500, 3000, 5000, 10_000]

test "a slip that was set aside is never what a later price is measured from" (seed: Int) {
  var rng = random.new(seed), fees = List<Int>()
  for _ in 0..6 {
    fees.push(if rng.chance(0.4) { 0 } else { usual_fees[rng.below(4)] })
  }

  slipped = rng.between(2, 5)
  meant = usual_fees[rng.below(4)]
  fees[slipped - 1] = meant
  sound = fees.map(fee => 20_000 + fee)
  fees.insert(slipped, each(meant * 10, meant / 10))
  expect panel_with_fees(fees).prices() == [sound]
}

test "a fee is judged by the last one, however long shipping was free" (seed: Int) {
  var rng = random.new(seed)
  meant = usual_fees[rng.below(4)]
  before = [usual_fees[rng.below(4)], meant] + List.filled(rng.below(6), 0)
  after = List.filled(rng.below(3), 0) + [usual_fees[rng.below(4)]]
  expect panel_with_fees(before + [each(meant * 10, meant / 10)] + after).prices()
    == [(before + after).map(fee => 20_000 + fee)]
}

test "a very different fee may follow free shipping if the price holds, or three sellers ask it" {
  (free, charged) = each(
    (price_from([cost(50_000)]), price_from([cost(20_000, 30_000)])),
    (price_from([cost(20_000); 3]), price_from([cost(20_000, 30_000); 3])),
  )
  var window = weeks_of([[0, 0, 0]])
  for at, price in [price_from([cost(20_000, 3000)]), free, charged] {
    window[at].prices["p0"] = price
  }

  expect Panel.new(window).prices() == [[23_000, free.won, 50_000]]
}
