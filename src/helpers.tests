// Builds weekly prices for tests.
import time { Date }
import ./catalog { Price }
import ./panel { WeekPrices }
import ./screening { Won }

// A row for each product, named p0, p1 and so on, and a column for each week. 0 is no price.
pub type Grid = List<List<Int>>

pub fn week(number: Int) -> Date {
  Date { year: 2021, month: 1, day: 4 }.plus_days(7 * number) else panic("the date is in range")
}

// Every price has one seller.
pub fn weeks_of(grid: Grid) -> List<WeekPrices> {
  List.filled_by(grid[0].size, number => {
    var prices = Map<Text, Price>()
    for product, row in grid {
      if Won.of(row[number]) is some(won) { prices["p{product}"] = Price { won, sellers: 1 } }
    }

    WeekPrices { week: week(number), prices }
  })
}
