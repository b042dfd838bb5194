import random
import ./helpers { Grid, almost_equal, panel_of, random_grid, weeks_of, weeks_with_sales }
import ./weights { parts_per_won }

fn compared(grid: Grid, anchor: Size) -> Comparison { compare(panel_of(weeks_of(grid)), anchor) }

test "with two weeks, the change is the geometric mean of the products' own changes" {
  comparison = compared([[100, 90], [2000, 2400], [70, 70]], 0)
  expect almost_equal(comparison.log_change, (0.9 * 1.2).ln() / 3.0)
  expect almost_equal(comparison.attributions[0].contribution, (0.9).ln() / 3.0)
  expect comparison.attributions[2].contribution == 0.0
}

test "weeks with no product in common are compared through a third" {
  expect almost_equal(compared([[100, 110, 0], [500, 0, 440]], 1).log_change, (0.8).ln())
}

test "weeks that aren't connected are left out" {
  comparison = compared([[100, 200, 0, 0], [0, 0, 100, 90]], 2)
  expect almost_equal(comparison.log_change, (0.9).ln())
  expect comparison.attributions.map(each => each.product) == ["p1"]
}

test "a product that has jumped has one attribution, for its change since the anchor" {
  comparison = compared([[100, 1000, 110, 1300], [100, 105, 90, 95]], 2)
  expect comparison.attributions.size == 2
  expect almost_equal(comparison.attributions[0].contribution, (1.3 / 1.1).ln() / 2.0)
  expect almost_equal(comparison.attributions.sum(each => each.contribution), comparison.log_change)
}

// Least squares the slow way: set each effect in turn to the mean of what the others leave over.
fn plain_week_effects(grid: Grid, weights: [F64]) -> List<F64> {
  var weeks = List.filled(grid[0].size, 0.0), products = List.filled(grid.size, 0.0)
  var cells = List<(Int, Int, F64)>()
  for product, row in grid {
    for week, won in row {
      if won > 0 { cells.push((product, week, F64(won).ln())) }
    }
  }

  by_product = cells.group_by(cell => cell.0)
  by_week = cells.group_by(cell => cell.1)
  loop {
    for product, own in by_product {
      products[product] = own.sum(cell => cell.2 - weeks[cell.1]) / F64(own.size)
    }

    var moved = 0.0
    for week, own in by_week {
      effect = own.sum(cell => weights[cell.0] * (cell.2 - products[cell.0]))
        / own.sum(cell => weights[cell.0])
      moved += (effect - weeks[week]).abs()
      weeks[week] = effect
    }

    if moved < 1e-12 { return weeks }
  }
}

test "the fit matches plain least squares, and its attributions add up" (seed: Int) {
  grid = random_grid(seed, 7, 5)
  expected = plain_week_effects(grid, List.filled(7, 1.0))
  panel = panel_of(weeks_of(grid))
  for anchor in 0..4 {
    if not panel.connected()[anchor] { continue }
    comparison = compare(panel, anchor)
    expect almost_equal(comparison.log_change, expected[4] - expected[anchor])
    expect almost_equal(
      comparison.attributions.sum(each => each.contribution),
      comparison.log_change,
    )
    expect almost_equal(comparison.attributions.sum(each => each.influence), 0.0)
  }
}

test "a product in both weeks contributes its own change, whatever else comes and goes" (
  seed: Int,
) {
  grid = random_grid(seed, 7, 5)
  panel = panel_of(weeks_of(grid))
  fitted = grid.count(row => row[4] > 0 and row[..4].any(won => won > 0))
  for anchor in 0..4 {
    if not panel.connected()[anchor] { continue }
    totals = compare(panel, anchor).by_product(each => each.contribution)
    for product, row in grid {
      contribution = totals.get("p{product}") else 0.0
      if row[anchor] > 0 and row[4] > 0 {
        expect almost_equal(contribution, (F64(row[4]) / F64(row[anchor])).ln() / F64(fitted))
      } else if row[anchor] == 0 and row[4] == 0 {
        expect contribution == 0.0
      }
    }
  }
}

// Each product sells the same amount every week.
fn weighted_panel(grid: Grid, sales: [Int]) -> Panel {
  panel_of(
    weeks_with_sales(grid, sales.map(won => List.filled(grid[0].size, won))),
    :from_first_sale,
  )
}

test "the weighted fit matches plain weighted least squares, with the weights cut to the cap" (
  seed: Int,
) {
  var rng = random.new(seed)
  grid = random_grid(seed, 7, 5)
  sales = grid.map(_ => rng.between(1, 9))
  weights = sales.map(won => F64(min(won, 6)))
  expected = plain_week_effects(grid, weights)
  on_sale = List
    .filled_by(7, at => at)
    .filter(at => grid[at][4] > 0 and grid[at][..4].any(won => won > 0))
    .sum(at => weights[at])
  panel = weighted_panel(grid, sales)
  for anchor in 0..4 {
    if not panel.connected()[anchor] { continue }
    comparison = compare(panel, anchor, 6 * parts_per_won)
    expect almost_equal(comparison.log_change, expected[4] - expected[anchor])
    expect almost_equal(
      comparison.attributions.sum(each => each.contribution),
      comparison.log_change,
    )
    totals = comparison.by_product(each => each.contribution)
    for product, row in grid {
      if row[anchor] == 0 or row[4] == 0 { continue }
      change = (F64(row[4]) / F64(row[anchor])).ln()
      expect almost_equal(totals.get("p{product}") else 0.0, change * weights[product] / on_sale)
    }
  }
}

test "a product that weighs three has the influence of three copies that weigh one" (seed: Int) {
  var rng = random.new(seed)
  grid = random_grid(seed, 7, 5)
  sales = grid.map(_ => rng.between(1, 4))
  owners = List.filled_by(7, at => List.filled(sales[at], at)).flat_map(copies => copies)
  panel = weighted_panel(grid, sales)
  for anchor in 0..4 {
    if not panel.connected()[anchor] { continue }
    found = compare(panel, anchor, 4 * parts_per_won).by_product(each => each.influence)
    copied = compared(owners.map(owner => grid[owner]), anchor).by_product(each => each.influence)
    for at, owner in owners {
      expect almost_equal(
        found.get("p{owner}") else 0.0,
        F64(sales[owner]) * (copied.get("p{at}") else 0.0),
      )
    }
  }
}

test "sales of a few won still join two weeks, beside the largest sales there can be" {
  // Only the last two products join the first two weeks to the last two.
  grid: Grid = [
    [100, 110, 0, 0],
    [100, 130, 0, 0],
    [0, 0, 100, 70],
    [0, 0, 100, 90],
    [0, 100, 0, 80],
    [0, 100, 0, 120],
  ]
  panel = weighted_panel(grid, List.filled(4, Int.max_value()) + [1, 3])
  comparison = compare(panel, 1, i128(Int.max_value()) * parts_per_won)
  expect almost_equal(comparison.log_change, ((0.8).ln() + 3.0 * (1.2).ln()) / 4.0)
  for product, influence in comparison.by_product(each => each.influence) {
    expect almost_equal(influence.abs(), if product < "p4" { 0.0 } else { 3.0 / 16.0 * (1.5).ln() })
  }
}
