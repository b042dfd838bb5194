import ./listings { Offer }

const monday = Date { year: 2026, month: 1, day: 5 }

fn day(offset: Int) -> Date { monday.plus_days(offset) else panic("the date is in range") }

// Each listing is a seller, a number of days after `monday` and an offer.
fn catalog_of(offers: [(Str, Int, Offer)]) -> Catalog {
  var catalog = Catalog.new()
  for (seller, offset, offer) in offers {
    catalog.add(Listing { date: day(offset), category: "laptops", product: "gram", seller, offer })
  }

  catalog
}

fn reduced(offers: [(Str, Int, Offer)]) -> List<ProductWeek> {
  catalog_of(offers).products("laptops", monday)
}

test "a week runs from Monday to Sunday" {
  offers: List<(Str, Int, Offer)> = [
    ("a", 7, :delivered(150)),
    ("a", -1, :delivered(160)),
    ("a", 0, :delivered(100)),
    ("a", 6, :delivered(110)),
  ]
  expect catalog_of(offers).weeks("laptops") == [day(-7), monday, day(7)]
  expect reduced(offers)[0].price == Price { won: 105, sellers: 1 }
}

test "a seller who lists every day has one say" {
  var offers: List<(Str, Int, Offer)> = [("b", 0, :delivered(120)), ("c", 0, :delivered(130))]
  for offset in 0..7 { offers.push(("a", offset, :delivered(100))) }
  expect reduced(offers)[0].price == Price { won: 120, sellers: 3 }
}

test "typos are screened out within a seller and between sellers" {
  [gram] = reduced([
    ("a", 0, :delivered(100)),
    ("a", 1, :delivered(1000)),
    ("a", 2, :delivered(100)),
    ("b", 0, :delivered(110)),
    ("c", 0, :delivered(12)),
    ("d", 0, :impossible),
  ]) else panic("expected one product")
  expect gram.price == Price { won: 105, sellers: 2 }
  expect gram.screened_out == [
    Quote { seller: "a", date: day(1), won: 1000 },
    Quote { seller: "c", date: monday, won: 12 },
    Quote { seller: "d", date: monday, won: none },
  ]
}

type Seller = a | b | c
type Weekday = Int where 0 <= it <= 6

test "order, repeats and out-of-stock listings make no difference" (
  drawn: List<(Seller, Weekday, Offer)>,
) {
  offers: List<(Str, Int, Offer)> =
    drawn.map(((seller, offset, offer)) => (seller.name, offset, offer))
  in_stock = offers.filter(listing => listing.2 is not :out_of_stock)
  expect reduced(offers.reversed() + offers.first_items(2)) == reduced(in_stock)
}
