// Reduces listings to one delivered price for each product and week.
import time { Date }
import ./listings { Listing }
import ./screening { Cost, Won, consensus }

// `sellers` is how many sellers agree on the price. `parts` is none if an earlier build saved it.
pub data Price { won: Won, sellers: Size, parts: Parts? = none }

// The amounts that were typed in the listings behind a price. `fees` leaves out free shipping.
pub data Parts { prices: Span, fees: Span? }
pub data Span { least: Won, most: Won }

// What an in-stock listing asks. An impossible price is none.
pub data Quote { seller: Text, date: Date, cost: Cost? }

// `price` is none if every quote was screened out.
pub data ProductWeek { product: Text, price: Price?, screened_out: List<Quote> }

// A week is named by its Monday, here and everywhere else.
pub type Catalog {
  listed_weeks: Map<Text, Set<Date>> = Map(),                 // by category
  quotes: Map<(Text, Date), Map<Text, List<Quote>>> = Map(),  // by category and week, then product
}

pub fn Catalog.new() -> Catalog { Catalog {} }

pub fn Catalog.add(edit self, listing: Listing) {
  // Prices are made from the quotes alone, so a listing that's out of stock never counts.
  claim if listing.offer is :out_of_stock { identical(@quotes, old @quotes) }

  week = listing.date.monday()
  @listed_weeks.get_or_insert(listing.category, Set()).add(week)
  cost: Cost? = match listing.offer {
    :out_of_stock => return
    :impossible => none
    :in_stock(asked) => asked
  }

  edit by_product = @quotes.get_or_insert((listing.category, week), Map())
  quote = Quote { seller: listing.seller, date: listing.date, cost }
  by_product.get_or_insert(listing.product, []).push(quote)
}

pub fn Catalog.categories(self) -> List<Text> { @listed_weeks.keys().sorted() }

// Returns the weeks in which the category has any listing, in order.
pub fn Catalog.weeks(self, category: Str) -> List<Date> {
  listed = @listed_weeks.get(category) else return []
  listed.keys().sorted()
}

// Returns the products that were in stock that week, in order of name.
pub fn Catalog.products(self, category: Str, week: Date) -> List<ProductWeek> {
  by_product = @quotes.get((category, week)) else return []
  by_product.map((product, quotes) => reduce(product, quotes)).sorted_by(each => each.product[..])
}

// Each seller's quotes are reduced first, so that listing a product often gives it no more say.
fn reduce(product: Str, quotes: [Quote]) -> ProductWeek {
  // Exports that overlap repeat some listings.
  var distinct = quotes.sorted_by(quote => {
    (quote.seller[..], quote.date, quote.cost?.delivered else 0, quote.cost?.shipping else 0)
  })

  distinct.dedup_by(quote => (quote.seller[..], quote.date, quote.cost?.delivered))

  by_seller = distinct.chunks_by(quote => quote.seller[..]).list()
  seller_views = by_seller.map(own => consensus(own.filter_map(quote => quote.cost)))
  seller_costs = seller_views.filter_map(view => view.cost)
  market = consensus(seller_costs)

  var counted = List<Cost>(), screened_out = List<Quote>()
  for at, view in seller_views {
    is_trusted = view.cost is some(usual) and not market.typos.has(usual)
    for quote in by_seller[at] {
      if is_trusted and quote.cost is some(cost) and not view.typos.has(cost) {
        counted.push(cost)
      } else {
        screened_out.push(quote)
      }
    }
  }

  sellers = seller_costs.size - market.typos.size
  price = market.cost.map(cost => Price { won: cost.delivered, sellers, parts: parts_of(counted) })
  ProductWeek { product, price, screened_out }
}

fn parts_of(costs: [Cost]) -> Parts? {
  Parts {
    prices: try span_of(costs.map(cost => cost.price())),
    fees: span_of(costs.filter_map(cost => Won.of(cost.shipping))),
  }
}

fn span_of(amounts: [Won]) -> Span? { Span { least: try amounts.min(), most: try amounts.max() } }
