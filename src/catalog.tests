import ./helpers { asking, cost }
import ./listings { Offer }

const monday = Date { year: 2026, month: 1, day: 5 }

fn day(offset: Int) -> Date { monday.plus_days(offset) else panic("the date is in range") }

// Each listing is a seller, a number of days after `monday` and an offer.
fn catalog_of(offers: [(Str, Int, Offer)]) -> Catalog {
  var catalog = Catalog.new()
  for (seller, offset, offer) in offers {
    catalog.add(Listing { date: day(offset), category: "laptops", product: "gram", seller, offer })
  }

  catalog
}

fn reduced(offers: [(Str, Int, Offer)]) -> List<ProductWeek> {
  catalog_of(offers).products("laptops", monday)
}

fn free_shipping(won: Won, sellers: Size, prices: Span) -> Price {
  Price { won, sellers, parts: Parts { prices, fees: none } }
}

test "a week runs from Monday to Sunday" {
  offers: List<(Str, Int, Offer)> = [
    ("a", 7, asking(150)),
    ("a", -1, asking(160)),
    ("a", 0, asking(100)),
    ("a", 6, asking(110)),
  ]
  expect catalog_of(offers).weeks("laptops") == [day(-7), monday, day(7)]
  expect reduced(offers)[0].price == free_shipping(105, 1, Span { least: 100, most: 110 })
}

test "a seller who lists every day has one say" {
  var offers: List<(Str, Int, Offer)> = [("b", 0, asking(120)), ("c", 0, asking(130))]
  for offset in 0..7 { offers.push(("a", offset, asking(100))) }
  expect reduced(offers)[0].price == free_shipping(120, 3, Span { least: 100, most: 130 })
}

test "typos are screened out within a seller and between sellers" {
  [gram] = reduced([
    ("a", 0, asking(100)),
    ("a", 1, asking(1000)),
    ("a", 2, asking(100)),
    ("b", 0, asking(110)),
    ("c", 0, asking(12)),
    ("d", 0, :impossible),
  ]) else panic("expected one product")
  expect gram.price == free_shipping(105, 2, Span { least: 100, most: 110 })
  expect gram.screened_out == [
    Quote { seller: "a", date: day(1), cost: cost(1000) },
    Quote { seller: "c", date: monday, cost: cost(12) },
    Quote { seller: "d", date: monday, cost: none },
  ]
}

test "a slip that shipping hides is screened out within a seller and between sellers" {
  [gram] = reduced([
    ("a", 0, asking(5000, 3000)),
    ("a", 1, asking(500, 3000)),
    ("a", 2, asking(5200, 3000)),
    ("b", 0, asking(8300)),
    ("c", 0, asking(510, 2500)),
  ]) else panic("expected one product")
  expect gram.price == Price {
    won: 8200,
    sellers: 2,
    parts: Parts {
      prices: Span { least: 5000, most: 8300 },
      fees: Span { least: 3000, most: 3000 },
    },
  }

  expect gram.screened_out.map(quote => quote.cost?.delivered) == [3500, 3010]
}

test "listings with the same seller, date and delivered price count once" {
  offers: List<(Str, Int, Offer)> = [
    ("a", 0, asking(8000)),
    ("a", 0, asking(5000, 3000)),
    ("a", 1, asking(9000)),
  ]
  expect reduced(offers)[0].price?.won == 8500
}

type Seller = a | b | c
type Weekday = Int where 0 <= it <= 6

test "order, repeats and out-of-stock listings make no difference" (
  drawn: List<(Seller, Weekday, Offer)>,
) {
  offers: List<(Str, Int, Offer)> =
    drawn.map(((seller, offset, offer)) => (seller.name, offset, offer))
  in_stock = offers.filter(listing => listing.2 is not :out_of_stock)
  expect reduced(offers.reversed() + offers.first_items(2)) == reduced(in_stock)
}
