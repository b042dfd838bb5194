// Reduces listings to one delivered price for each product and week.
part proofs/catalog

import time { Date }
import ./listings { Listing }
import ./screening { Consensus, Cost, Won, agree, all_agree, consensus }

// `sellers` is how many sellers agree on the price. `parts` is none if an earlier build saved it.
pub data Price { won: Won, sellers: Size, parts: Parts? = none }

// The amounts that were typed in the listings behind a price. `fees` leaves out free shipping.
pub data Parts { prices: Span, fees: Span? }
pub data Span { least: Won, most: Won }

// The price is that of a single listing, with this cost.
pub spec fn is_only(price: Price, cost: Cost) -> Bool {
  price.won == cost.delivered
    and price.sellers == 1
    and price.parts is some(parts)
    and are_parts_of(parts, cost)
}

spec fn are_parts_of(parts: Parts, cost: Cost) -> Bool {
  typed = cost.delivered - cost.shipping
  parts.prices.least == typed
    and parts.prices.most == typed
    and if parts.fees is some(paid) {
      paid.least == cost.shipping and paid.most == cost.shipping
    } else {
      cost.shipping == 0
    }
}

// What an in-stock listing asks. An impossible price is none.
pub data Quote { seller: Text, date: Date, cost: Cost? }

// `price` is none if every quote was screened out.
pub data ProductWeek { product: Text, price: Price?, screened_out: List<Quote> }

// A week is named by its Monday, here and everywhere else.
pub type Catalog {
  listed_days: Map<Text, Set<Date>> = Map(),                  // by category
  quotes: Map<(Text, Date), Map<Text, List<Quote>>> = Map(),  // by category and week, then product
}

pub fn Catalog.new() -> Catalog { Catalog {} }

spec fn Catalog.quotes_for(self, category: Text, week: Date, product: Text) -> [Quote] {
  by_product = @quotes.get((category, week)) else return []
  by_product.get(product) else []
}

pub fn Catalog.add(edit self, listing: Listing) {
  // Prices are made from the quotes alone, so a listing that's out of stock never counts.
  claim if listing.offer is :out_of_stock { identical(@quotes, old @quotes) }

  // One that's in stock is quoted at its cost, for its own product and week and for no other.
  claim if listing.offer is :in_stock(cost) {
    every category: Text, week: Date, product: Text {
      @quotes_for(category, week, product)
        == (old self).quotes_for(category, week, product)
          + if (category, week, product)
              == (listing.category, listing.date.monday(), listing.product) {
                [Quote { seller: listing.seller, date: listing.date, cost }]
              } else {
                []
              }
    }
  }

  week = listing.date.monday()
  @listed_days.get_or_insert(listing.category, Set()).add(listing.date)
  cost: Cost? = match listing.offer {
    :out_of_stock => return
    :impossible => none
    :in_stock(asked) => asked
  }

  edit by_product = @quotes.get_or_insert((listing.category, week), Map())
  quote = Quote { seller: listing.seller, date: listing.date, cost }
  by_product.get_or_insert(listing.product, []).push(quote)
}

pub fn Catalog.categories(self) -> List<Text> { @listed_days.keys().sorted() }

// Returns the days on which the category has any listing, in order.
pub fn Catalog.days(self, category: Str) -> List<Date> {
  listed = @listed_days.get(category) else return []
  listed.keys().sorted()
}

// Returns the weeks in which the category has any listing, in order.
pub fn Catalog.weeks(self, category: Str) -> List<Date> {
  var weeks = @days(category).map(day => day.monday())
  weeks.dedup()
  weeks
}

// Returns the products that were in stock that week, in order of name.
pub fn Catalog.products(self, category: Str, week: Date) -> List<ProductWeek> {
  // Each product's price is made from its own quotes for that week, and none is left out.
  claim every reduced in result {
    reduced == reduce(reduced.product, @quotes_for(category, week, reduced.product))
  }

  claim every product: Text {
    @quotes_for(category, week, product).is_empty() or result.any(each => each.product == product)
  }

  by_product = @quotes.get((category, week)) else return []
  by_product.map((product, quotes) => reduce(product, quotes)).sorted_by(each => each.product[..])
}

// Some quote asks no more than this, and some quote no less.
spec fn spans(quotes: [Quote], won: Int) -> Bool {
  (any quote in quotes { quote.cost is some(cost) and cost.delivered <= won })
    and (any quote in quotes { quote.cost is some(cost) and cost.delivered >= won })
}

spec fn quotes_agree(quotes: [Quote]) -> Bool {
  every a in quotes {
    every b in quotes {
      a.cost is some(one) and b.cost is some(other) and agree(one, other)
    }
  }
}

// Each seller's quotes are reduced first, so that listing a product often gives it no more say.
fn reduce(product: Str, quotes: [Quote]) -> ProductWeek {
  claim result.product == product

  // A price is never outside the range of what was quoted.
  claim if result.price is some(price) { spans(quotes, price.won) }

  // If the quotes agree with each other, they all count, and there's a price.
  claim if quotes_agree(quotes) {
    result.screened_out.is_empty() and (result.price is none) == quotes.is_empty()
  }

  claim if quotes is [only] and only.cost is some(cost) {
    result.price is some(price) and is_only(price, cost)
  }

  distinct = without_repeats(quotes)
  by_seller = distinct.chunks_by(quote => quote.seller[..]).list()
  seller_views = by_seller.map(own => seller_view(own))
  seller_costs = seller_views.filter_map(view => view.cost)
  market = consensus(seller_costs)
  prove if quotes is [only] { distinct == [only] }
  prove if quotes is [only] { by_seller.size == 1 and by_seller[0] == [only] }
  prove if quotes is [only] and only.cost is some(cost) {
    seller_views.size == 1 and seller_views[0].cost == cost and seller_views[0].typos.is_empty()
  }

  prove if quotes is [only] and only.cost is some(cost) { seller_costs == [cost] }
  prove if quotes is [only] and only.cost is some(cost) {
    market.cost == cost and market.typos.is_empty()
  }

  proof views_within_quotes(quotes, by_seller, seller_views)
  prove if quotes_agree(quotes) { all_agree(seller_costs) } by {
    views_agree(quotes, by_seller, seller_views)
  }

  (counted, screened_out) = sort_out(by_seller, seller_views, market)
  sellers = seller_costs.size - market.typos.size
  price = market.cost.map(cost => Price { won: cost.delivered, sellers, parts: parts_of(counted) })
  ProductWeek { product, price, screened_out }
}

// Exports that overlap repeat some listings. This returns each one once, in order of seller.
fn without_repeats(quotes: [Quote]) -> List<Quote> {
  claim every quote in result { quotes.has(quote) }
  claim every quote in quotes {
    any kept in result {
      kept.seller == quote.seller
        and kept.date == quote.date
        and kept.cost?.delivered == quote.cost?.delivered
    }
  }

  var distinct = quotes.sorted_by(quote => {
    (quote.seller[..], quote.date, quote.cost?.delivered else 0, quote.cost?.shipping else 0)
  })

  distinct.dedup_by(quote => (quote.seller[..], quote.date, quote.cost?.delivered))
  distinct
}

// Whatever agrees with all of the quotes agrees with this cost.
spec fn is_typical(typical: Cost, quotes: [Quote]) -> Bool {
  every other: Cost {
    agree(other, typical)
      or any quote in quotes { quote.cost is some(cost) and not agree(other, cost) }
  }
}

fn seller_view(own: [Quote]) -> Consensus {
  claim if result.cost is some(agreed) { spans(own, agreed.delivered) and is_typical(agreed, own) }
  claim if quotes_agree(own) {
    result.typos.is_empty() and (result.cost is none) == own.is_empty()
  }

  consensus(own.filter_map(quote => quote.cost))
}

// Returns the costs that passed both screens, and the quotes that didn't.
fn sort_out(
  by_seller: [[Quote]],
  views: [Consensus],
  market: Consensus,
) -> (List<Cost>, List<Quote>) {
  require by_seller.size == views.size
  spec all_pass = market.typos.is_empty() and every at, view in views {
    view.typos.is_empty()
      and view.cost is not none
      and every quote in by_seller[at] { quote.cost is not none }
  }

  claim if all_pass { result.1.is_empty() }
  claim if all_pass and by_seller is [[only]] { result.0 is [cost] and only.cost == cost }

  market_typos = Set.of(market.typos)
  var counted = List<Cost>(), screened_out = List<Quote>()
  for at, view in views {
    invariant if all_pass and by_seller is [[only]] {
      counted.size == at and every cost in counted { only.cost == cost }
    }

    is_trusted = view.cost is some(usual) and not market_typos.has(usual)
    own_typos = Set.of(view.typos)
    for quote in by_seller[at] {
      if is_trusted and quote.cost is some(cost) and not own_typos.has(cost) {
        counted.push(cost)
      } else {
        screened_out.push(quote)
      }
    }
  }

  (counted, screened_out)
}

fn parts_of(costs: [Cost]) -> Parts? {
  claim if costs is [only] { result is some(parts) and are_parts_of(parts, only) }

  Parts {
    prices: try span_of(costs.map(cost => cost.price())),
    fees: span_of(costs.filter_map(cost => Won.of(cost.shipping))),
  }
}

fn span_of(amounts: [Won]) -> Span? { Span { least: try amounts.min(), most: try amounts.max() } }
