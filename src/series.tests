import random
import ./helpers {
  Grid, almost_equal, cost, panel_of, price_from, random_grid, week, weeks_of, weeks_with_sales,
}
import ./jumps { are_comparable }
import ./weights { parts_per_won }

const small = Rules { window: 4, min_links: 2 }

// The sales are laid out as the prices are.
fn series_of(grid: Grid, rules: Rules = small, sales: Grid = []) -> Series {
  weeks = if rules.weighted { weeks_with_sales(grid, sales) } else { weeks_of(grid) }
  var series = Series.new()
  for prices in weeks { _ = series.add_week(prices, rules) }
  series
}

// Returns the published index, with a dash for a blank week.
fn index_of(grid: Grid, rules: Rules = small) -> Text {
  series_of(grid, rules).entries
    .map(entry => entry.log_index().map(log => (100.0 * log.exp()).to_fixed(1)) else "-")
    .join(" ")
}

test "a steady fall is followed beyond the window" {
  grid: Grid = [[1000, 900, 810, 729], [2000, 1800, 1620, 1458]]
  expect index_of(grid, Rules { ..small, window: each(2, 3, 9) }) == "100.0 90.0 81.0 72.9"
}

test "dearer new models don't hide a fall" {
  grid: Grid = [[100, 90, 0], [200, 180, 0], [0, 5000, 4500], [0, 7000, 6300]]
  expect index_of(grid) == "100.0 90.0 81.0"
}

test "a week is blank below the fewest links, and the next is spliced across it" {
  grid: Grid = [[100, 90, 70, 80], [100, 90, 70, 80], [100, 90, 0, 80]]
  expect index_of(grid) == "100.0 90.0 70.0 80.0"
  strict = Rules { ..small, min_links: 3 }
  expect index_of(grid, strict) == "100.0 90.0 - 80.0"
  expect series_of(grid, strict).entries[3].outcome is :linked(last) and last.since == week(1)
}

test "a link to a blank week doesn't count" {
  expect index_of([[9, 9, 9, 9], [9, 9, 0, 0], [0, 0, 9, 9], [0, 0, 9, 9]]) == "100.0 100.0 - -"
}

test "a link doesn't reach past the window" {
  grid: Grid = [[10, 10, 0, 0, 8], [10, 10, 0, 0, 8]]
  expect index_of(grid) == "100.0 100.0 - - 80.0"
  expect index_of(grid, Rules { ..small, window: 3 }) == "100.0 100.0 - - -"
}

test "the base is the first week that a later one links to" {
  expect index_of([[10], [10]]) == ""
  expect index_of([[10, 0, 9], [10, 0, 9]]) == "100.0 - 90.0"
  expect series_of([[7, 0, 0], [7, 10, 9], [0, 10, 9]]).entries[0].week == week(1)
}

test "a lone seller's typo in any week counts as no change" {
  var grid: Grid = [[1000, 900, 800, 700], [2000, 1800, 1600, 1400], [3000, 2700, 2400, 2100]]
  (slipped, expected) = each(
    (0, "100.0 93.2 82.9 72.5"),
    (1, "100.0 93.2 80.0 70.0"),
    (2, "100.0 90.0 83.2 70.0"),
    (3, "100.0 90.0 80.0 73.2"),
  )
  edit price = grid[0][slipped]
  price = each(price * 10, price / 10)
  expect index_of(grid) == expected
}

type WeekNumber = Int where 0 <= it < 8

test "products seen in only one week have no effect" (seed: Int, extras: List<(WeekNumber, u32)>) {
  grid = random_grid(seed, 4, 8)
  once: Grid =
    extras.map(((seen, won)) => List.filled_by(8, at => if at == seen { Int(won) } else { 0 }))
  expect series_of(grid + once).entries.map(entry => (entry.week, entry.links, entry.outcome))
    == series_of(grid).entries.map(entry => (entry.week, entry.links, entry.outcome))
}

test "if no product's price changes, neither does the index" (seed: Int) {
  grid = random_grid(seed, 6, 8).map(row => row.map(won => if won > 0 { row.sum() } else { 0 }))
  for entry in series_of(grid).entries {
    expect entry.outcome is :blank or entry.log_index() == 0.0
  }
}

test "links match a count made straight from the prices" (seed: Int) {
  grid = random_grid(seed, 4, 10)
  entries = series_of(grid).entries
  first = 10 - entries.size
  for now in first + 1..10 {
    var linking = Set<Int>()
    for before in max(first, now - 3)..now {
      if entries[before - first].outcome is :blank { continue }
      for product, row in grid {
        if row[before] > 0 and row[now] > 0 { linking.add(product) }
      }
    }

    expect entries[now - first].links == linking.size
    expect (entries[now - first].outcome is :blank) == (linking.size < 2)
  }
}

test "links and prices set aside match a plain count when prices jump" (seed: Int) {
  // A product's prices are within twice each other, before some get one or two extra zeros. So two
  // of them are comparable exactly if they got the same number.
  var rng = random.new(seed), grid = random_grid(seed, 5, 10), zeros = Grid()
  for edit row in grid {
    extra = row.map(_ => if rng.chance(0.3) { rng.between(1, 2) } else { 0 })
    for at, count in extra { row[at] *= (10).pow(count) }
    zeros.push(extra)
  }

  min_links: AtLeastTwo = each(2, 3)
  entries = series_of(grid, Rules { window: 4, min_links }).entries
  first = 10 - entries.size
  for now in first + 1..10 {
    var links = 0, jumped = List<Text>()
    for product, row in grid {
      if row[now] == 0 { continue }
      earlier =
        List.filled_by(now, at => at).filter(at => at >= max(first, now - 3) and row[at] > 0)
      alike = earlier.filter(at => zeros[product][at] == zeros[product][now])
      if alike.any(at => entries[at - first].outcome is not :blank) { links += 1 }
      if alike.is_empty() and not earlier.is_empty() { jumped.push("p{product}") }
    }

    entry = entries[now - first]
    expect (entry.week, entry.links, entry.jumped) == (week(now), links, jumped)
    expect (entry.outcome is :blank) == (links < min_links)
  }
}

test "products that jumped don't start a series" {
  expect series_of([[100, 1000, 900], [100, 100, 90]]).entries[0].week == week(1)
}

fn last_estimate(grid: Grid) -> Estimate {
  some(:linked(estimate)) = series_of(grid).entries.last()?.outcome else panic("expected an index")
  estimate
}

test "with no turnover, each error is the standard error of a mean of log changes" {
  estimate = last_estimate([[100, 50, 90], [100, 110, 110]])
  expect almost_equal(estimate.index_error, (1.1 / 0.9).ln() / 2.0)
  expect almost_equal(estimate.change_error, (1.8).ln() / 2.0)
}

// Prices fall 1% a week, with noise, and each product also wanders from that trend for good. A
// product lasts eight weeks, so none spans all twelve.
fn simulated_market(edit rng: random.Rng) -> Grid {
  var grid = Grid()
  for _ in 0..100 {
    launch = rng.between(-7, 11)
    var row = List.filled(12, 0), own_effect = 14.0 + 0.1 * F64(launch)
    for now in max(launch, 0)..min(launch + 8, 12) {
      own_effect += 0.02 * rng.normal()
      price = (own_effect - 0.01 * F64(now) + 0.04 * rng.normal()).exp()
      if rng.chance(0.9) {
        row[now] = price.round().to_int() else panic("the price fits")
      }
    }

    grid.push(row)
  }

  grid
}

test "over many markets, the stated errors are about as large as the real ones" {
  var rng = random.new(1), estimates = List<Estimate>()
  for _ in 0..300 { estimates.push(last_estimate(simulated_market(edit rng))) }
  index_ratio = estimates.sum(each => each.index_error.powi(2))
    / estimates.sum(each => (each.log_index + 0.11).powi(2))
  change_ratio = estimates.sum(each => each.change_error.powi(2))
    / estimates.sum(each => (each.log_change + 0.01).powi(2))
  expect 0.9 < index_ratio.sqrt() < 1.1
  expect 0.9 < change_ratio.sqrt() < 1.1
  expect (estimates.sum(each => each.log_index) / 300.0 + 0.11).abs() < 0.005
}

test "movers come largest first, add up to the change and leave out steady prices" {
  estimate = last_estimate([[100, 105], [100, 100], [100, 70], [0, 900]])
  expect estimate.movers.map(mover => (mover.product, mover.points > 0.0))
    == [("p2", false), ("p0", true)]
  expect almost_equal(
    estimate.movers.sum(mover => mover.points),
    100.0 * estimate.log_change.exp() - 100.0,
  )
}

test "only the top five movers are kept, and ties go by name" {
  movers = last_estimate(List.filled(7, [100, 90])).movers
  expect movers.map(mover => mover.product) == ["p0", "p1", "p2", "p3", "p4"]
}

expect last_estimate([[100, 93, 71, 71], [100, 117, 131, 131]]).movers.is_empty()

test "if all prices move together, the week's linked products share its change" (seed: Int) {
  trend = random_grid(seed, 1, 8)[0].map(won => 1000 + won % 1000)
  var grid = random_grid(seed, 5, 8)
  for product, edit row in grid {
    for at, edit won in row { won = min(won, 1) * (product + 1) * trend[at] }
  }

  weeks = weeks_of(grid)
  for entry in series_of(grid).entries {
    :linked(estimate) = entry.outcome else continue
    on_sale = weeks.first_where(each => each.week == entry.week) else panic("the week was added")
    percent = 100.0 * estimate.log_change.expm1()
    expect almost_equal(estimate.movers.sum(mover => mover.points), percent)
    for mover in estimate.movers {
      expect on_sale.prices.has(mover.product)
      expect almost_equal(mover.points, percent / F64(estimate.movers.size))
    }
  }
}

test "a product that's measured from another week doesn't help to choose the base" {
  expect index_of([[100, 400, 256, 256], [9, 9, 9, 9]]) == "100.0 80.0 80.0"
}

test "however prices jump, a base comes with a week that's spliced onto it" (seed: Int) {
  var rng = random.new(seed), grid = random_grid(seed, 4, 8), series = Series.new()
  for edit row in grid {
    for edit won in row { won *= rng.between(1, 6) }
  }

  for prices in weeks_of(grid) {
    _ = series.add_week(prices, small)
    expect series.entries.is_empty() or series.entries.any(entry => entry.outcome is :linked(_))
  }
}

test "the index's error leaves out a week that the splice passed over" {
  grid: Grid = [[9, 9, 9, 0, 9], [9, 9, 9, 0, 9], [100, 0, 0, 70, 0], [100, 0, 0, 130, 0]]
  estimate = last_estimate(grid)
  expect (estimate.since, estimate.index_error.to_fixed(3)) == (week(2), "0.000")
}

// All six products are on sale in the first week. After that, it's either the first three or the
// others, and neither group is away for more than two weeks.
fn market_in_turns(edit rng: random.Rng) -> Grid {
  var grid: Grid = List.filled(6, [1000]), group = 0
  for _ in 0..8 {
    for _ in 0..=rng.below(2) {
      for product, edit row in grid {
        row.push(if product / 3 == group { rng.between(700, 1400) } else { 0 })
      }
    }

    group = 1 - group
  }

  grid
}

test "the index's error comes from just the splices that lead back to the base" (seed: Int) {
  var rng = random.new(seed)
  grid = market_in_turns(edit rng)
  weeks = weeks_of(grid)
  entries = series_of(grid).entries

  // This model keeps every week's influences, and adds each splice's to its anchor's.
  var by_week: List<Map<Text, F64>> = [Map()]
  for now in 1..weeks.size {
    :linked(estimate) = entries[now].outcome else panic("every week has three links")
    since = time.days_between(week(0), estimate.since) / 7
    first = max(now - 3, 0)
    var totals = copy by_week[since]
    for each in fit.compare(panel_of(weeks[first..now + 1]), since - first).attributions {
      totals.get_or_insert(each.product, 0.0) += each.influence * (3.0 / 2.0).sqrt()
    }

    expect almost_equal(estimate.index_error, standard_error(totals))
    by_week.push(totals)
  }
}

test "one product doesn't set the index by joining a week to the one before" {
  // The last week has only the first two products, whose prices never change.
  grid: Grid = [[9, 9, 0, 9], [9, 9, 0, 9], [9, 0, 9, 0], [9, 0, 9, 0], [0, 1000, 500, 0]]
  expect index_of(grid, Rules { ..small, window: 3 }) == "100.0 100.0 70.7 100.0"
}

test "a week is spliced onto one that its links reach, whatever a stray product does" (seed: Int) {
  var rng = random.new(seed)
  var grid = market_in_turns(edit rng)
  grid.append(random_grid(seed, 1, grid[0].size))
  entries = series_of(grid).entries

  // From here on, the first week is out of the window, and only the stray joins the two groups.
  for now in 4..entries.size {
    same_group = grid[0][..now].find_last_where(won => (won > 0) == (grid[0][now] > 0))
    expect entries[now].outcome is :linked(estimate) and estimate.since == same_group.map(week)
  }
}

test "of a product's two saved prices, the one with more sellers is kept, and then the lower" {
  (kept, dropped) = each(
    (price_from([cost(900); 2]), price_from([cost(800)])),
    (price_from([cost(800)]), price_from([cost(700, 200)])),
    (price_from([cost(700, 100)]), price_from([cost(800)])),
  )
  (first, second) = each((kept, dropped), (dropped, kept))
  prices = Map<Text, Price>.of_pairs([("gram 14", first), ("gram\u{a0}14", second)])
  var series = Series { window: [WeekPrices { week: week(0), prices }] }
  series.use_plain_names(small)
  expect series.window[0].prices == Map.of_pairs([("gram 14", kept)])
}

test "the influences that were saved under a product's spellings are added up" {
  by_product = Map<Text, F64>.of_pairs([("gram 14", 0.5), ("gram\u{a0}14", -0.125)])
  var series = Series { influences: by_product, shifts: [Shift { week: week(1), by_product }] }
  series.use_plain_names(small)
  expect series.influences == Map.of_pairs([("gram 14", 0.375)])
  expect series.shifts[0].by_product == series.influences
}

// Returns the weeks from `first` on that `fewest` products join to `now`, directly or through
// others.
fn weeks_joined(grid: Grid, first: Int, now: Int, fewest: Int) -> List<Int> {
  var joined: List<Int> = [now]
  for _ in first..now {
    for other in first..now {
      if grid.count(row => row[other] > 0 and joined.any(at => row[at] > 0)) >= fewest {
        _ = joined.push_unique(other)
      }
    }
  }

  joined[1..]
}

test "a week is spliced onto the latest of the best joined, up to the fewest links" (seed: Int) {
  // After the first week, each product is on sale so seldom that a week's links are scattered.
  var rng = random.new(seed)
  grid: Grid = List.filled_by(30, _ => {
    List.filled_by(12, at => if at == 0 or rng.chance(0.25) { rng.between(700, 1400) } else { 0 })
  })

  min_links: AtLeastTwo = each(2, 3, 5, 6)
  entries = series_of(grid, Rules { window: 4, min_links }).entries
  base = 12 - entries.size
  for now in base..12 {
    :linked(estimate) = entries[now - base].outcome else continue
    var expected: Int? = none
    for fewest in reverse 1..=min_links {
      expected = expected
        else weeks_joined(grid, max(now - 3, base), now, fewest)
          .filter(at => entries[at - base].outcome is not :blank)
          .max()
    }

    expect estimate.since == expected.map(week)
  }
}

const by_sales = Rules { ..small, weighted: true }

// A third of the sales are 0, and the rest run from one won to the most that a row can have.
fn random_sales(edit rng: random.Rng, grid: Grid) -> Grid {
  grid.map(row => {
    row.map(_ => if rng.chance(0.3) { 0 } else { Int.max_value() >> rng.below(63) })
  })
}

// Some prices get an extra zero.
fn grid_with_jumps(edit rng: random.Rng) -> Grid {
  random_grid(rng.below(1_000_000), 8, 8)
    .map(row => row.map(won => if rng.chance(0.1) { 10 * won } else { won }))
}

test "when the best sellers fall 20%, the index falls by their share of the spending" {
  grid: Grid = List.filled_by(100, at => [1000, if at < 10 { 800 } else { 1000 }])
  sales: Grid = List.filled_by(100, at => [if at < 10 { 504 } else { 44 }, 0])
  entry = series_of(grid, Rules { ..by_sales, min_links: 5 }, sales).entries[1]
  expect entry.log_index() is some(log) and almost_equal(log, 0.56 * (0.8).ln())
}

test "however much one product sells, it has at most its part of the change" {
  grid: Grid = [[1000, 500], [9, 9], [9, 9], [9, 9], [9, 9]]
  sales: Grid = [[Int.max_value(), 0], [1, 0], [2, 0], [3, 0], [4, 0]]
  min_links: AtLeastTwo = each(2, 3, 4, 5)
  entry = series_of(grid, Rules { ..by_sales, min_links }, sales).entries[1]
  expect entry.log_index() is some(log) and almost_equal(log, (0.5).ln() / F64(min_links))
}

test "products that all sell the same give the unweighted figures, to the last bit" (seed: Int) {
  var rng = random.new(seed)
  grid = grid_with_jumps(edit rng)
  won = Int.max_value() >> rng.below(63)
  rules = Rules { window: each(2, 7), min_links: each(2, 3) }
  sales = grid.map(row => row.map(_ => won))
  expect series_of(grid, Rules { ..rules, weighted: true }, sales).entries
    == series_of(grid, rules).entries
}

test "a week's own sales don't change what's published for it" (seed: Int) {
  var rng = random.new(seed)
  grid = grid_with_jumps(edit rng)
  weeks = weeks_with_sales(grid, random_sales(edit rng, grid))
  var series = Series.new()
  for number, with_other_sales in weeks_with_sales(grid, random_sales(edit rng, grid)) {
    var other = copy series
    _ = other.add_week(with_other_sales, by_sales)
    _ = series.add_week(weeks[number], by_sales)
    expect other.entries == series.entries
  }
}

test "products that never sell, or are seen once, have no effect on a weighted index" (seed: Int) {
  var rng = random.new(seed)
  grid = grid_with_jumps(edit rng)
  sales = random_sales(edit rng, grid)
  unsold = grid_with_jumps(edit rng)
  once: Grid = List.filled_by(8, seen => List.filled_by(8, at => if at == seen { 500 } else { 0 }))
  more_sales = sales + List.filled(8, List.filled(8, 0)) + random_sales(edit rng, once)
  expect series_of(grid + unsold + once, by_sales, more_sales).entries
      .map(entry => (entry.week, entry.links, entry.outcome))
    == series_of(grid, by_sales, sales).entries
      .map(entry => (entry.week, entry.links, entry.outcome))
}

test "if no product's price changes, neither does the index, however sales shift" (seed: Int) {
  var rng = random.new(seed)
  grid = random_grid(seed, 8, 8).map(row => row.map(won => if won > 0 { row.sum() } else { 0 }))
  for entry in series_of(grid, by_sales, random_sales(edit rng, grid)).entries {
    expect entry.outcome is :blank or entry.log_index() == 0.0
  }
}

test "sales from before the base give no weight" {
  // The first week has too few products to be the base.
  grid: Grid = [[9, 9, 9], [0, 9, 9], [0, 9, 9]]
  entries = series_of(grid, by_sales, [[5, 0, 5], [0, 5, 5], [0, 5, 5]]).entries
  expect entries.map(entry => (entry.week, entry.products, entry.links))
    == [(week(1), 3, 0), (week(2), 3, 2)]
}

test "a product that weighs nothing doesn't make up the number that a base has in common" {
  // The second product links the first week to the last only through the week between.
  grid: Grid = [[9, 0, 9], [100, 250, 600], [9, 0, 9]]
  expect series_of(grid, by_sales, [[5, 5, 5], [5, 5, 5], [0, 0, 0]]).entries.is_empty()
  expect series_of(grid, by_sales, List.filled(3, [5, 5, 5])).entries.size == 3
}

test "the weights that are shown are the fit's, and none has more than its share" (seed: Int) {
  var rng = random.new(seed), series = Series.new()
  grid = grid_with_jumps(edit rng)
  rules = Rules { ..by_sales, min_links: each(2, 3) }
  weeks = weeks_with_sales(grid, random_sales(edit rng, grid))
  for now in weeks {
    _ = series.add_week(now, rules)
    shown = series.last_weights(rules)
    some(:linked(estimate)) = series.entries.last()?.outcome else {
      expect shown.is_empty()
      continue
    }

    total = shown.sum(each => i128(each.capped))
    expect total > 0 and shown.all(each => each.capped * rules.min_links <= total)

    then = weeks.first_where(each => each.week == estimate.since) else panic("the week was added")
    points_per_log = 100.0 * estimate.log_change.expm1() / estimate.log_change
    for each in shown {
      mover = estimate.movers.first_where(mover => mover.product == each.product) else continue
      was = then.prices.get(each.product) else continue
      price = now.prices.get(each.product) else panic("only the week's products are shown")

      // A product that has jumped needn't count at its price.
      if series.window.any(
        other => other.prices.get(each.product) is some(one) and not are_comparable(one, price)
      ) {
        continue
      }

      change = (F64(price.won) / F64(was.won)).ln()
      expect almost_equal(mover.points, points_per_log * change * F64(each.capped) / F64(total))
    }
  }
}

test "a model that waits four weeks has its whole weight from its sixth, and none before" {
  grid: Grid = [List.filled(10, 9), List.filled(10, 9), [0] + List.filled(9, 9)]
  sales: Grid = [List.filled(10, 5), List.filled(10, 5), List.filled(5, 0) + List.filled(5, 5)]
  rules = Rules { ..by_sales, window: 26 }
  var series = Series.new()
  for age, prices in weeks_with_sales(grid, sales) {
    _ = series.add_week(prices, rules)
    own = series.last_weights(rules).filter(each => each.product == "p2")
    expect own.sum(each => i128(each.weight)) == if age < 6 { 0 } else { 5 * parts_per_won }
  }
}

// Each product has a few prices, far enough apart that many moves between them are jumps. Now and
// then, all go back to those of an earlier week.
fn weeks_with_promotions(edit rng: random.Rng, weeks: Size) -> List<Map<Text, Price>> {
  menus = List.filled_by(6, _ => List.filled_by(rng.between(1, 6), _ => {
    price = [200_000, 190_000, 100_000, 60_000, 20_000][rng.below(5)]
    price_from(List.filled_by(rng.between(1, 3), _ => cost(price, [0, 3000, 30_000][rng.below(3)])))
  }))

  var by_week = List<Map<Text, Price>>()
  for now in 0..weeks {
    var prices = Map<Text, Price>()
    for product, menu in menus { prices["p{product}"] = menu[rng.below(menu.size)] }
    if now > 0 and rng.chance(0.4) { prices = by_week[max(now - rng.between(1, 6), 0)] }
    by_week.push(prices)
  }

  by_week
}

test "when every price is back to that of a week in the window, so is the index" (seed: Int) {
  var rng = random.new(seed), series = Series.new()
  rules = Rules { window: each(2, 4, 7), min_links: 2 }
  by_week = weeks_with_promotions(edit rng, 20)
  for now, prices in by_week {
    // Each week is published by a run of its own.
    series = json.decode<Series>(json.encode(series))
    _ = series.add_week(WeekPrices { week: week(now), prices }, rules)
    index = series.log_index_of(week(now)) else continue
    for then in max(now + 1 - rules.window, 0)..now {
      was = series.log_index_of(week(then)) else continue
      if prices.all((product, price) => by_week[then].get(product)?.won == price.won) {
        expect almost_equal(index, was)
      }
    }
  }
}

test "a price that's set aside gives the index of an unchanged one, but is no link" (seed: Int) {
  // Two products have no gaps, so no week is blank.
  var grid = random_grid(seed, 8, 7) + [List.filled(7, 500), List.filled(7, 900)]
  grid[0][6] = grid[0][..6].last_where(won => won > 0) else return
  rules = Rules { window: 7, min_links: 2 }
  unchanged = series_of(grid, rules).entries[6]
  grid[0][6] *= 10
  slipped = series_of(grid, rules).entries[6]
  expect (slipped.jumped, slipped.links) == (["p0"], unchanged.links - 1)
  expect (slipped.log_index(), unchanged.log_index()) is (some(found), some(expected))
    and almost_equal(found, expected)
}

test "a new product's cut moves the index by at most its part, whoever missed its launch" (
  seed: Int,
) {
  // Only the first product's price changes. The next four have no gaps, so no week is blank.
  var rng = random.new(seed)
  var grid: Grid = random_grid(seed, 12, 5).map(row => row.map(won => min(won, 1000)))
  grid[0] = [0, 0, 0, 1000, 500]
  for product in 1..5 { grid[product] = List.filled(5, 1000) }
  sales = grid.map(_ => List.filled(5, (100).pow(rng.below(4))))
  min_links: AtLeastTwo = each(2, 3, 4)
  entry = series_of(grid, Rules { window: 5, min_links, weighted: true }, sales).entries[4]
  expect entry.log_index() is some(log) and (0.5).ln() / F64(min_links) - 1e-9 <= log < 0.0
}

test "no weights are shown for a week that an earlier build left blank" {
  var series = series_of([[100, 50, 30, 100], [9, 9, 9, 9]], by_sales, List.filled(2, [5, 5, 5, 5]))
  expect series.last_weights(by_sales).size == 2
  series.entries[3].outcome = :blank
  expect series.last_weights(by_sales).is_empty()
}
