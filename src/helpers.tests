// Builds weekly prices for tests.
import random
import time { Date }
import ./catalog { Catalog, Price }
import ./levels { levels_in }
import ./listings { Listing, Offer }
import ./panel { Panel }
import ./sales { Sales }
import ./screening { Cost, Fee, Won }
import ./weights { Weighting }
import ./window { WeekPrices }

// A row for each product, named p0, p1 and so on, and a column for each week. 0 is no price.
pub type Grid = List<List<Int>>

pub fn week(number: Int) -> Date {
  Date { year: 2021, month: 1, day: 4 }.plus_days(7 * number) else panic("the date is in range")
}

pub fn cost(price: Won, shipping: Fee = 0) -> Cost {
  Cost { delivered: price + shipping, shipping }
}

pub fn asking(price: Won, shipping: Fee = 0) -> Offer { :in_stock(cost(price, shipping)) }

// Returns the weekly price of a product with a seller for each of these costs.
pub fn price_from(costs: [Cost]) -> Price {
  var catalog = Catalog.new()
  for at, asked in costs {
    offer: Offer = :in_stock(asked)
    catalog.add(Listing { date: week(0), category: "c", product: "p", seller: "s{at}", offer })
  }

  catalog.products("c", week(0))[0].price else panic("the costs agree")
}

// Every price has one seller.
pub fn weeks_of(grid: Grid) -> List<WeekPrices> {
  List.filled_by(grid[0].size, number => {
    var prices = Map<Text, Price>()
    for product, row in grid {
      if Won.of(row[number]) is some(won) { prices["p{product}"] = Price { won, sellers: 1 } }
    }

    WeekPrices { week: week(number), prices }
  })
}

// The sales are laid out as the prices are.
pub fn weeks_with_sales(grid: Grid, sales: Grid) -> List<WeekPrices> {
  var weeks = weeks_of(grid)
  for number, edit each_week in weeks {
    for product, row in grid {
      if row[number] > 0 {
        each_week.sales["p{product}"] = Sales(sales[product][number])
      }
    }
  }

  weeks
}

pub fn panel_of(window: [WeekPrices], weighting: Weighting = :equal) -> Panel {
  Panel.new(window, levels_in(window), weighting)
}

pub fn almost_equal(a: F64, b: F64) -> Bool { (a - b).abs() < 1e-9 }

// Products are missing in about a third of the weeks. They differ widely in price, and no price
// moves enough to look like a typo.
pub fn random_grid(seed: Int, products: Size, weeks: Size) -> Grid {
  var rng = random.new(seed), grid = Grid()
  for _ in 0..products {
    lowest = rng.between(10_000, 3_000_000)
    var row = List<Int>()
    for _ in 0..weeks {
      row.push(if rng.chance(0.35) { 0 } else { lowest + rng.below(lowest) })
    }

    grid.push(row)
  }

  grid
}

// One product, with a seller for each of a week's costs.
pub fn weeks_with_costs(costs: [List<Cost>]) -> List<WeekPrices> {
  List.filled_by(costs.size, at => WeekPrices {
    week: week(at),
    prices: Map.of_pairs([("p", price_from(costs[at]))]),
  })
}

// Returns what the first product's prices count as, to the nearest won.
pub fn counted_in(window: [WeekPrices]) -> Text {
  points = levels_in(window)[0].points
  points.map(point => (F64(point.won) * point.offset.exp()).to_fixed(0)).join(" ")
}
