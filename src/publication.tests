import random
import ./helpers { asking, week }
import ./listings { Listing, Offer }

const small = Rules { window: 3, min_links: 2 }

fn day(number: Int) -> Date { week(0).plus_days(number) else panic("the date is in range") }
fn sunday(week_number: Int) -> Date { day(7 * week_number + 6) }

fn catalog_of(listings: [Listing]) -> Catalog {
  var catalog = Catalog.new()
  for listing in listings { catalog.add(listing) }
  catalog
}

// Lists the same two laptops on each of these dates.
fn laptops_on(dates: [Date], offer: Offer = asking(1000)) -> List<Listing> {
  dates.flat_map(date => {
    ["a", "b"].map(product => Listing { date, category: "laptops", product, seller: "s", offer })
  })
}

// This allows empty weeks. The runs that are refused for one are tested in main.tests.
fn Publication.run(edit self, listings: [Listing], through: Date) -> List<Notice> {
  @publish(catalog_of(listings), Ledger.new(), through, allow_empty: true).map(notice => notice.1)
}

fn Publication.blanks(self) -> List<Bool> {
  @entries("laptops").map(entry => entry.outcome is :blank)
}

test "a week waits until its Sunday" {
  var publication = Publication.new(small)
  listings = laptops_on([week(0), week(1)])
  expect publication.run(listings, day(12)) == [:unfinished(1), :no_base]
  expect publication.run(listings, day(13)) == [:already_added(1)]
  expect publication.blanks() == [false, false]
}

test "a week with no listings waits, and is blank once a later week has some" {
  var publication = Publication.new(small)
  expect publication.run(laptops_on([week(0), week(1)]), sunday(2)) == [:no_listings_after(week(1))]
  expect publication.run([], sunday(2)) == [:no_listings_after(week(1))]
  expect publication.run(laptops_on([week(3)]), sunday(3)) == []
  expect publication.blanks() == [false, false, true, false]
}

test "weeks with nothing in stock are blank, and a window of them breaks the series" {
  var publication = Publication.new(small)
  _ = publication.run(laptops_on([week(0), week(1)]), sunday(1))
  expect publication.run(laptops_on([week(2)], :out_of_stock), sunday(2)) == []
  expect publication.run(laptops_on([week(3)], :out_of_stock), sunday(3)) == [:broken]
  expect publication.blanks() == [false, false, true, true]
}

test "dates at the ends of the calendar do no harm" {
  var publication = Publication.new(small)
  dates = [
    Date { year: 0, month: 1, day: 1 },
    Date { year: 9999, month: 12, day: 31 },
    week(1),
    week(0),
  ]
  expect publication.run(laptops_on(dates), sunday(1)) == [:unfinished(1)]
  expect publication.has_weeks_in_order()
  expect publication.blanks() == [false, false]
}

// Eight weeks of two categories, with typos, gaps and listings that are out of stock.
fn random_listings(seed: Int) -> List<Listing> {
  var rng = random.new(seed), listings = List<Listing>()
  for _ in 0..120 {
    listings.push(Listing {
      date: day(rng.below(56)),
      category: if rng.chance(0.7) { "laptops" } else { "phones" },
      product: "p{rng.below(6)}",
      seller: "s{rng.below(3)}",
      offer: match rng.below(10) {
        0 | 1 => :out_of_stock
        2 => asking(rng.between(10_000, 20_000))
        else => asking(rng.between(1000, 2000))
      },
    })
  }

  listings
}

fn published_at_once(listings: [Listing]) -> Publication {
  var publication = Publication.new(small)
  _ = publication.run(listings, sunday(7))
  publication
}

test "publishing each week from its own listings matches publishing them all at once" (seed: Int) {
  listings = random_listings(seed)
  var weekly = Publication.new(small)
  for number in 0..8 {
    _ = weekly.run(listings.filter(each => each.date.monday() == week(number)), sunday(number))
    expect weekly.has_weeks_in_order()
  }

  expect weekly == published_at_once(listings)
}

test "late listings for published weeks change nothing, then or later" (seed: Int, late_seed: Int) {
  listings = random_listings(seed)
  late = random_listings(late_seed).filter(listing => listing.date <= sunday(2))
  var publication = Publication.new(small)
  _ = publication.run(listings + laptops_on([week(2)]), sunday(2))
  _ = publication.run(listings + late, sunday(7))
  expect publication.entries("laptops")
    == published_at_once(listings + laptops_on([week(2)])).entries("laptops")
}

test "other categories and listings that are out of stock have no effect" (seed: Int) {
  listings = random_listings(seed) + laptops_on([week(7)])
  counted = listings.filter(each => each.category == "laptops" and each.offer is not :out_of_stock)
  expect published_at_once(listings).entries("laptops")
    == published_at_once(counted).entries("laptops")
}

// This is what an earlier build saved for the two laptops, with a no-break space after each name.
fn saved_series(weeks: Size) -> Series {
  var series = Series.new()
  price = Price { won: 1000, sellers: 1 }
  for number in 0..weeks {
    prices = Map<Text, Price>.of_pairs([("a\u{a0}", price), ("b\u{a0}", price)])
    series.add_week(WeekPrices { week: week(number), prices }, small)
  }

  series
}

test "of saved categories that look the same, the longer carries on, or else the first shown" {
  (first, second) = each(("laptops", "laptops\u{a0}"), ("laptops\u{a0}", "\u{3000}laptops"))
  (first_weeks, second_weeks) = (each(1..=3), each(1..=3))
  var publication = Publication.new(small)
  publication.categories[second] = saved_series(second_weeks)
  publication.categories[first] = saved_series(first_weeks)
  before = copy publication
  (kept, left) = if second_weeks > first_weeks { (second, first) } else { (first, second) }

  catalog = catalog_of(laptops_on(List.filled_by(5, week)))
  _ = publication.publish(catalog, Ledger.new(), sunday(0), allow_empty: false)
  expect publication == before

  for number in 3..=4 {
    notices = publication.publish(catalog, Ledger.new(), sunday(number), allow_empty: false)
    expect notices.all(((category, _)) => category == kept)
  }

  expect publication.entries(kept).map(entry => entry.links) == [0, 2, 2, 2, 2]
  expect publication.categories.get(left) == before.categories.get(left)
  expect publication.categories.size == 2
}

test "a saved series that only its spellings kept from starting gets the same base" {
  // The third week's products are new in the second, so only the second can link to the first.
  price = Price { won: 1000, sellers: 1 }
  first_week: List<Text> = each(["c", "d"], ["c\u{a0}", "d\u{a0}"])
  var series = Series.new(), publication = Publication.new(small)
  for number, products in [first_week, ["a", "b", "c", "d"]] {
    prices = Map.of(products, product => (product, price))
    series.add_week(WeekPrices { week: week(number), prices }, small)
  }

  publication.categories["laptops"] = series
  expect publication.run(laptops_on([week(2)]), sunday(2)) == []
  expect publication.entries("laptops").map(entry => (entry.week, entry.links))
    == [(week(0), 0), (week(1), 2), (week(2), 2)]
}
