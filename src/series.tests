import ./helpers { Grid, random_grid, week, weeks_of }

const small = Rules { window: 4, min_links: 2 }

fn series_of(grid: Grid, rules: Rules = small) -> Series {
  var series = Series.new()
  for prices in weeks_of(grid) { series.add_week(prices, rules) }
  series
}

// Returns the published index, with a dash for a blank week.
fn index_of(grid: Grid, rules: Rules = small) -> Text {
  series_of(grid, rules).entries
    .map(entry => entry.log_index().map(log => (100.0 * log.exp()).to_fixed(1)) else "-")
    .join(" ")
}

test "a steady fall is followed beyond the window" {
  grid: Grid = [[1000, 900, 810, 729], [2000, 1800, 1620, 1458]]
  expect index_of(grid, Rules { ..small, window: each(2, 3, 9) }) == "100.0 90.0 81.0 72.9"
}

test "dearer new models don't hide a fall" {
  grid: Grid = [[100, 90, 0], [200, 180, 0], [0, 5000, 4500], [0, 7000, 6300]]
  expect index_of(grid) == "100.0 90.0 81.0"
}

test "a week is blank below the fewest links, and the next is spliced across it" {
  grid: Grid = [[100, 90, 70, 80], [100, 90, 70, 80], [100, 90, 0, 80]]
  expect index_of(grid) == "100.0 90.0 70.0 80.0"
  strict = Rules { ..small, min_links: 3 }
  expect index_of(grid, strict) == "100.0 90.0 - 80.0"
  expect series_of(grid, strict).entries[3].outcome is :linked(last) and last.since == week(1)
}

test "a link to a blank week doesn't count" {
  expect index_of([[9, 9, 9, 9], [9, 9, 0, 0], [0, 0, 9, 9], [0, 0, 9, 9]]) == "100.0 100.0 - -"
}

test "a link doesn't reach past the window" {
  grid: Grid = [[10, 10, 0, 0, 8], [10, 10, 0, 0, 8]]
  expect index_of(grid) == "100.0 100.0 - - 80.0"
  expect index_of(grid, Rules { ..small, window: 3 }) == "100.0 100.0 - - -"
}

test "the base is the first week that a later one links to" {
  expect index_of([[10], [10]]) == ""
  expect index_of([[10, 0, 9], [10, 0, 9]]) == "100.0 - 90.0"
  expect series_of([[7, 0, 0], [7, 10, 9], [0, 10, 9]]).entries[0].week == week(1)
}

test "a lone seller's typo in any week doesn't move the index" {
  var grid: Grid = [[1000, 900, 800, 700], [2000, 1800, 1600, 1400], [3000, 2700, 2400, 2100]]
  edit price = grid[0][each(0..4)]
  price = each(price * 10, price / 10)
  expect index_of(grid) == "100.0 90.0 80.0 70.0"
}

type WeekNumber = Int where 0 <= it < 8

test "products seen in only one week have no effect" (seed: Int, extras: List<(WeekNumber, u32)>) {
  grid = random_grid(seed, 4, 8)
  once: Grid =
    extras.map(((seen, won)) => List.filled_by(8, at => if at == seen { Int(won) } else { 0 }))
  expect series_of(grid + once).entries.map(entry => (entry.week, entry.links, entry.outcome))
    == series_of(grid).entries.map(entry => (entry.week, entry.links, entry.outcome))
}

test "if no product's price changes, neither does the index" (seed: Int) {
  grid = random_grid(seed, 6, 8).map(row => row.map(won => if won > 0 { row.sum() } else { 0 }))
  for entry in series_of(grid).entries {
    expect entry.outcome is :blank or entry.log_index() == 0.0
  }
}

test "links match a count made straight from the prices" (seed: Int) {
  grid = random_grid(seed, 4, 10)
  entries = series_of(grid).entries
  first = 10 - entries.size
  for now in first + 1..10 {
    var linking = Set<Int>()
    for before in max(first, now - 3)..now {
      if entries[before - first].outcome is :blank { continue }
      for product, row in grid {
        if row[before] > 0 and row[now] > 0 { linking.add(product) }
      }
    }

    expect entries[now - first].links == linking.size
    expect (entries[now - first].outcome is :blank) == (linking.size < 2)
  }
}
