import random
import time { Date }
import ./catalog { Price }
import ./helpers { almost_equal, asking, week }
import ./listings { Listing, Offer }
import ./sales { Ledger }
import ./window { WeekPrices }

const small = Rules { window: 3, min_links: 2 }

fn day(number: Int) -> Date { week(0).plus_days(number) else panic("the date is in range") }
fn sunday(week_number: Int) -> Date { day(7 * week_number + 6) }

fn catalog_of(listings: [Listing]) -> Catalog {
  var catalog = Catalog.new()
  for listing in listings { catalog.add(listing) }
  catalog
}

// Lists the same two laptops on each of these dates.
fn laptops_on(dates: [Date], offer: Offer = asking(1000)) -> List<Listing> {
  dates.flat_map(date => {
    ["a", "b"].map(product => Listing { date, category: "laptops", product, seller: "s", offer })
  })
}

fn Publication.publish_from(
  edit self,
  catalog: Catalog,
  ledger: Ledger,
  through: Date,
  allow_empty: Bool,
  allow_thin: Bool = false,
) -> List<(Text, Notice)> {
  @publish(Request { catalog, ledger, through, allow_empty, allow_thin })
}

// This allows empty weeks. end_to_end/refused_weeks.tests has the runs that are refused for one.
fn Publication.run(edit self, listings: [Listing], through: Date) -> List<Notice> {
  @publish_from(catalog_of(listings), Ledger.new(), through, allow_empty: true)
    .map(notice => notice.1)
}

fn Publication.blanks(self) -> List<Bool> {
  @entries("laptops").map(entry => entry.outcome is :blank)
}

test "a week waits until its Sunday" {
  var publication = Publication.new(small)
  listings = laptops_on([week(0), week(1)])
  expect publication.run(listings, day(12)) == [:unfinished(1), :no_base]
  expect publication.run(listings, day(13)) == [:already_added(1)]
  expect publication.blanks() == [false, false]
}

test "a week with no listings waits, and is blank once a later week has some" {
  var publication = Publication.new(small)
  expect publication.run(laptops_on([week(0), week(1)]), sunday(2)) == [:no_listings_after(week(1))]
  expect publication.run([], sunday(2)) == [:no_listings_after(week(1))]
  expect publication.run(laptops_on([week(3)]), sunday(3)) == []
  expect publication.blanks() == [false, false, true, false]
}

test "weeks with nothing in stock are blank, and a window of them breaks the series" {
  var publication = Publication.new(small)
  _ = publication.run(laptops_on([week(0), week(1)]), sunday(1))
  expect publication.run(laptops_on([week(2)], :out_of_stock), sunday(2)) == []
  expect publication.run(laptops_on([week(3)], :out_of_stock), sunday(3)) == [:broken]
  expect publication.blanks() == [false, false, true, true]
}

test "dates at the ends of the calendar do no harm" {
  var publication = Publication.new(small)
  dates = [
    Date { year: 0, month: 1, day: 1 },
    Date { year: 9999, month: 12, day: 31 },
    week(1),
    week(0),
  ]
  expect publication.run(laptops_on(dates), sunday(1)) == [:unfinished(1)]
  expect publication.has_weeks_in_order()
  expect publication.blanks() == [false, false]
}

// Eight weeks of two categories, with typos, gaps and listings that are out of stock.
fn random_listings(seed: Int) -> List<Listing> {
  var rng = random.new(seed), listings = List<Listing>()
  for _ in 0..120 {
    listings.push(Listing {
      date: day(rng.below(56)),
      category: if rng.chance(0.7) { "laptops" } else { "phones" },
      product: "p{rng.below(6)}",
      seller: "s{rng.below(3)}",
      offer: match rng.below(10) {
        0 | 1 => :out_of_stock
        2 => asking(rng.between(10_000, 20_000))
        else => asking(rng.between(1000, 2000))
      },
    })
  }

  listings
}

fn published_at_once(listings: [Listing]) -> Publication {
  var publication = Publication.new(small)
  _ = publication.run(listings, sunday(7))
  publication
}

test "publishing each week from its own listings matches publishing them all at once" (seed: Int) {
  listings = random_listings(seed)
  var weekly = Publication.new(small)
  for number in 0..8 {
    _ = weekly.run(listings.filter(each => each.date.monday() == week(number)), sunday(number))
    expect weekly.has_weeks_in_order()
  }

  expect weekly == published_at_once(listings)
}

test "late listings for published weeks change nothing, then or later" (seed: Int, late_seed: Int) {
  listings = random_listings(seed)
  late = random_listings(late_seed).filter(listing => listing.date <= sunday(2))
  var publication = Publication.new(small)
  _ = publication.run(listings + laptops_on([week(2)]), sunday(2))
  _ = publication.run(listings + late, sunday(7))
  expect publication.entries("laptops")
    == published_at_once(listings + laptops_on([week(2)])).entries("laptops")
}

test "other categories and listings that are out of stock have no effect" (seed: Int) {
  listings = random_listings(seed) + laptops_on([week(7)])
  counted = listings.filter(each => each.category == "laptops" and each.offer is not :out_of_stock)
  expect published_at_once(listings).entries("laptops")
    == published_at_once(counted).entries("laptops")
}

// This is what an earlier build saved for the two laptops, with a no-break space after each name.
fn saved_series(weeks: Size) -> Series {
  var series = Series.new()
  price = Price { won: 1000, sellers: 1 }
  for number in 0..weeks {
    prices = Map<Text, Price>.of_pairs([("a\u{a0}", price), ("b\u{a0}", price)])
    _ = series.add_week(WeekPrices { week: week(number), prices }, small)
  }

  series
}

test "of saved categories that look the same, the longer carries on, or else the first shown" {
  (first, second) = each(("laptops", "laptops\u{a0}"), ("laptops\u{a0}", "\u{3000}laptops"))
  (first_weeks, second_weeks) = (each(1..=3), each(1..=3))
  var publication = Publication.new(small)
  publication.categories[second] = saved_series(second_weeks)
  publication.categories[first] = saved_series(first_weeks)
  before = copy publication
  (kept, left) = if second_weeks > first_weeks { (second, first) } else { (first, second) }

  catalog = catalog_of(laptops_on(List.filled_by(5, week)))
  _ = publication.publish_from(catalog, Ledger.new(), sunday(0), allow_empty: false)
  expect publication == before

  for number in 3..=4 {
    notices = publication.publish_from(catalog, Ledger.new(), sunday(number), allow_empty: false)
    expect notices.all(((category, _)) => category == kept)
  }

  expect publication.entries(kept).map(entry => entry.links) == [0, 2, 2, 2, 2]
  expect publication.categories.get(left) == before.categories.get(left)
  expect publication.categories.size == 2
}

test "a saved series that only its spellings kept from starting gets the same base" {
  // The third week's products are new in the second, so only the second can link to the first.
  price = Price { won: 1000, sellers: 1 }
  first_week: List<Text> = each(["c", "d"], ["c\u{a0}", "d\u{a0}"])
  var series = Series.new(), publication = Publication.new(small)
  for number, products in [first_week, ["a", "b", "c", "d"]] {
    prices = Map.of(products, product => (product, price))
    _ = series.add_week(WeekPrices { week: week(number), prices }, small)
  }

  publication.categories["laptops"] = series
  expect publication.run(laptops_on([week(2)]), sunday(2)) == []
  expect publication.entries("laptops").map(entry => (entry.week, entry.links))
    == [(week(0), 0), (week(1), 2), (week(2), 2)]
}

const by_sales = Rules { ..small, weighted: true }

data Sale { date: Date, category: Text = "laptops", product: Text, won: Int = 100 }

fn ledger_of(sales: [Sale]) -> Ledger {
  var ledger = Ledger.new(), text = "date,category,product,sales\n"
  for sale in sales {
    text.add("{sale.date},{sale.category},{sale.product},{sale.won}\n")
  }

  ledger.add_csv(text) catch _ { panic("the sales can be read") }
  ledger
}

fn sales_on(dates: [Date]) -> List<Sale> {
  dates.flat_map(date => ["a", "b"].map(product => Sale { date, product }))
}

test "a notice counts each product whose sales in a new week have no price" {
  var publication = Publication.new(by_sales)
  weeks = [week(0), week(1)]
  unusable = [
    Listing { ..laptops_on(weeks)[0], product: "sold out", offer: :out_of_stock },
    Listing { ..laptops_on(weeks)[0], product: "mistyped", offer: :impossible },
  ]
  ledger = ledger_of(
    sales_on(weeks) + [
      Sale { date: week(0), product: "sold out" },
      Sale { date: week(0), product: "mistyped" },
      Sale { date: week(0), product: "unlisted" },
      Sale { date: week(1), product: "unlisted" },
      Sale { date: week(2), product: "unfinished" },
    ]
  )
  expect publication.publish_from(
    catalog_of(laptops_on(weeks) + unusable),
    ledger,
    sunday(1),
    false,
  ) == [("laptops", :no_price(3)), ("laptops", :screened_out(1))]
  expect publication.publish_from(Catalog.new(), ledger, sunday(1), false).is_empty()
}

test "sales alone start no category and close no week" {
  var publication = Publication.new(by_sales)
  weeks = [week(0), week(1)]
  _ = publication.publish_from(
    catalog_of(laptops_on(weeks)),
    ledger_of(sales_on(weeks)),
    sunday(1),
    false,
  )
  before = copy publication
  ledger =
    ledger_of(sales_on([week(2)]) + [Sale { date: week(2), category: "cables", product: "a" }])
  expect publication.publish_from(Catalog.new(), ledger, sunday(2), allow_empty: each(false, true))
    == [
      ("cables", :no_price(1)),
      ("laptops", :no_price(2)),
      ("laptops", :no_listings_after(week(1))),
    ]
  expect publication == before
}

test "any sales row lets a week close, and a week without one can still have an index" {
  listings = catalog_of(laptops_on([week(0), week(1)]))
  var refused = Publication.new(by_sales)
  expect refused.publish_from(
    listings,
    ledger_of(sales_on([week(0)])),
    sunday(1),
    false,
  ) fails RefusedWeeks { weeks: [RefusedWeek { fault: :no_sales_row, .. }] }

  (rows, allow_empty): (List<Sale>, Bool) = each(
    ([], true),
    ([Sale { date: sunday(1), product: "a", won: 0 }], false),
    ([Sale { date: week(1), product: "unlisted", won: -5 }], false),
  )
  var publication = Publication.new(by_sales)
  _ = publication.publish_from(
    listings,
    ledger_of(sales_on([week(0)]) + rows),
    sunday(1),
    allow_empty,
    allow_thin: not allow_empty,
  )
  expect publication.blanks() == [false, false]
}

// Each product that `random_listings` has may have a sale or a refund on each of its days.
fn random_sales(seed: Int) -> List<Sale> {
  var rng = random.new(seed), sales = List<Sale>()
  for number in 0..56 {
    for product in 0..12 {
      if rng.chance(0.7) { continue }
      category = if product < 6 { "laptops" } else { "phones" }
      won = rng.between(-500, 1000)
      sales.push(Sale { date: day(number), category, product: "p{product % 6}", won })
    }
  }

  sales
}

test "a run uses only the sales of the weeks that it closes" (seed: Int, other_seed: Int) {
  sales = random_sales(seed)
  others = random_sales(other_seed)

  // A listing in every week keeps each from waiting for a later run.
  sold_out = laptops_on(List.filled_by(8, week), :out_of_stock)
  catalog = catalog_of(
    random_listings(seed) + sold_out + sold_out.map(each => Listing { ..each, category: "phones" })
  )
  var weekly = Publication.new(by_sales), at_once = Publication.new(by_sales)
  for number in 0..8 {
    given = sales.filter(sale => sale.date.monday() == week(number))
      + others.filter(sale => sale.date.monday() != week(number))
    _ = weekly.publish_from(
      catalog,
      ledger_of(given),
      sunday(number),
      allow_empty: true,
      allow_thin: true,
    )
  }

  _ = at_once.publish_from(
    catalog,
    ledger_of(sales),
    sunday(7),
    allow_empty: true,
    allow_thin: true,
  )
  expect weekly == at_once
}

test "however a slip's days and the other sellers fall, a steady index stays at 100" (seed: Int) {
  var rng = random.new(seed), listings = laptops_on(List.filled_by(6, week))
  (price, fee) = ([3000, 20_000, 1_000_000][rng.below(3)], [2500, 3000, 5000][rng.below(3)])
  (typed_price, typed_fee) =
    each((price * 10, fee), (price / 10, fee), (price, fee * 10), (price, fee / 10))
  typed = asking(typed_price, typed_fee)

  // The slip starts after the first week, and lasts into the next.
  first_day = rng.between(7, 27)
  last_day = first_day / 7 * 7 + rng.between(7, 13)
  lamp = Listing { ..listings[0], product: "lamp" }
  for number in 0..42 {
    offer = if first_day <= number <= last_day { typed } else { asking(price, fee) }
    listings.push(Listing { ..lamp, date: day(number), offer })
  }

  // The other sellers ask the same with shipping, and come and go.
  for rival in 0..rng.below(4) {
    own_fee = [0, 2500, 3000, 5000][rng.below(4)]
    own_price = price + fee - own_fee

    // As README.md says, a slip can pass if it's no jump from what another seller really asks.
    if typed_fee != fee and max(typed_fee, own_fee) <= 5 * min(typed_fee, own_fee) { continue }
    if typed_price != price and max(typed_price, own_price) <= 3 * min(typed_price, own_price) {
      continue
    }

    offer = asking(own_price, own_fee)
    for number in 0..6 {
      if rng.chance(0.3) { continue }
      listings.push(Listing { ..lamp, date: week(number), seller: "rival {rival}", offer })
    }
  }

  var publication = Publication.new(Rules { window: 26, min_links: 2 })
  _ = publication.run(listings, sunday(5))
  expect publication.entries("laptops")
      .map(entry => entry.log_index().map(log => almost_equal(log, 0.0)))
    == List.filled(6, some(true))
}

test "a run is refused just when a week's unsold products hold over half its shares" (seed: Int) {
  var rng = random.new(seed), publication = Publication.new(by_sales)
  for number in 0..8 {
    var listings = laptops_on([week(number)]), sales = List<Sale>()
    for product in ["c", "d", "e"] {
      if rng.chance(0.2) { continue }
      offer = asking(if rng.chance(0.2) { 10_000 } else { 1000 })
      listings.push(Listing { ..listings[0], product, offer })
    }

    for listing in listings {
      if rng.chance(0.3) { continue }
      sales.push(Sale { date: week(number), product: listing.product, won: rng.between(-1, 3) })
    }

    (catalog, ledger) = (catalog_of(listings), ledger_of(sales))
    var strict = copy publication, is_refused = false
    _ = strict.publish_from(catalog, ledger, sunday(number), allow_empty: true) catch _ {
      is_refused = true
      []
    }

    _ = publication.publish_from(
      catalog,
      ledger,
      sunday(number),
      allow_empty: true,
      allow_thin: true,
    )
    shares = publication.last_weights("laptops")
    unsold =
      shares.filter(each => not sales.any(sale => sale.product == each.product and sale.won > 0))
    is_thin = 2 * unsold.sum(each => i128(each.capped)) > shares.sum(each => i128(each.capped))

    // A week with no sales row at all needs only `allow_empty`.
    expect is_refused == (is_thin and not sales.is_empty())
    expect is_refused or strict == publication
  }
}

test "no week is closed without a day that an earlier run had, and no other is refused" (
  seed: Int,
) {
  var rng = random.new(seed), publication = Publication.new(small)
  var seen = Set<Int>(), first_open: Int? = none
  for _ in 0..12 {
    // Each run has some days from around its last, which may be earlier than the run before's.
    through = 7 * (first_open else 0) + rng.below(16)
    first = max(through - rng.below(18), 0)
    days = List.filled_by(through + 3 - first, at => first + at).filter(_ => rng.chance(0.9))
    stocked = days.filter(_ => rng.chance(0.8))
    catalog = catalog_of(laptops_on(stocked.map(day)) + laptops_on(days.map(day), :out_of_stock))

    // A run closes the weeks up to the last finished one that it has a listing for.
    last = days.filter(number => number / 7 * 7 + 6 <= through).max().map(number => number / 7)
    from = first_open else ((seen.keys() + days).min() else 0) / 7
    closing = List.filled_by(max((last else -1) + 1 - from, 0), at => from + at)
    lacking = closing.first_where(number => {
      not stocked.any(each => each / 7 == number)
        or seen.any(each => each / 7 == number and not days.has(each))
    })

    var strict = copy publication, named = List<Date>()
    _ = strict.publish_from(catalog, Ledger.new(), day(through), allow_empty: false) catch refused {
      named = refused.weeks.map(each => each.week)
      []
    }

    expect named == if lacking is some(number) { [week(number)] } else { [] }
    if lacking is not none and rng.chance(0.7) { continue }
    _ = publication.publish_from(catalog, Ledger.new(), day(through), allow_empty: true)
    seen.extend(days.filter(number => number <= through))
    if closing.last() is some(closed) { first_open = closed + 1 }
  }
}
