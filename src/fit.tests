import ./helpers { Grid, is_near, random_grid, weeks_of }

fn compared(grid: Grid, anchor: Size) -> Comparison { compare(Panel.new(weeks_of(grid)), anchor) }

test "with two weeks, the change is the geometric mean of the products' own changes" {
  comparison = compared([[100, 90], [2000, 2400], [70, 70]], 0)
  expect is_near(comparison.log_change, (0.9 * 1.2).ln() / 3.0)
  expect is_near(comparison.shares[0].contribution, (0.9).ln() / 3.0)
  expect comparison.shares[2].contribution == 0.0
}

test "weeks with no product in common are compared through a third" {
  expect is_near(compared([[100, 110, 0], [500, 0, 440]], 1).log_change, (0.8).ln())
}

test "weeks that aren't connected are left out" {
  comparison = compared([[100, 200, 0, 0], [0, 0, 100, 90]], 2)
  expect is_near(comparison.log_change, (0.9).ln())
  expect comparison.shares.map(share => share.product) == ["p1"]
}

test "a product with two tracks contributes through both" {
  comparison = compared([[100, 1000, 110, 1300], [100, 105, 90, 95]], 2)
  totals = comparison.by_product(share => share.contribution)
  expect (comparison.shares.size, totals.size) == (3, 2)
  expect is_near(totals.values().sum(), comparison.log_change)
}

// Least squares the slow way: set each effect in turn to the mean of what the others leave over.
fn plain_week_effects(grid: Grid) -> List<F64> {
  var weeks = List.filled(grid[0].size, 0.0), products = List.filled(grid.size, 0.0)
  var cells = List<(Int, Int, F64)>()
  for product, row in grid {
    for week, won in row {
      if won > 0 { cells.push((product, week, F64(won).ln())) }
    }
  }

  by_product = cells.group_by(cell => cell.0)
  by_week = cells.group_by(cell => cell.1)
  loop {
    for product, own in by_product {
      products[product] = own.sum(cell => cell.2 - weeks[cell.1]) / F64(own.size)
    }

    var moved = 0.0
    for week, own in by_week {
      effect = own.sum(cell => cell.2 - products[cell.0]) / F64(own.size)
      moved += (effect - weeks[week]).abs()
      weeks[week] = effect
    }

    if moved < 1e-12 { return weeks }
  }
}

test "the fit matches plain least squares, and its shares add up" (seed: Int) {
  grid = random_grid(seed, 7, 5)
  expected = plain_week_effects(grid)
  panel = Panel.new(weeks_of(grid))
  for anchor in 0..4 {
    if not panel.connected()[anchor] { continue }
    comparison = compare(panel, anchor)
    expect is_near(comparison.log_change, expected[4] - expected[anchor])
    expect is_near(comparison.shares.sum(share => share.contribution), comparison.log_change)
    expect is_near(comparison.shares.sum(share => share.influence), 0.0)
  }
}

test "a product in both weeks contributes its own change, whatever else comes and goes" (
  seed: Int,
) {
  grid = random_grid(seed, 7, 5)
  panel = Panel.new(weeks_of(grid))
  fitted = grid.count(row => row[4] > 0 and row[..4].any(won => won > 0))
  for anchor in 0..4 {
    if not panel.connected()[anchor] { continue }
    totals = compare(panel, anchor).by_product(share => share.contribution)
    for product, row in grid {
      contribution = totals.get("p{product}") else 0.0
      if row[anchor] > 0 and row[4] > 0 {
        expect is_near(contribution, (F64(row[4]) / F64(row[anchor])).ln() / F64(fitted))
      } else if row[anchor] == 0 and row[4] == 0 {
        expect contribution == 0.0
      }
    }
  }
}
