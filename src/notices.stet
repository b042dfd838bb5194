// Works out what the operator should know about a category after a run.
import time { Date }
import ./closing { ListedWeeks, Request, week_after }
import ./series { Entry, Rules, Series }

pub type Notice =
  | already_added(weeks: Size)  // their listings were ignored
  | unfinished(weeks: Size)     // their listings have to be given again
  | screened_out(listings: Size)
  | jumped(prices: Size)
  | no_price(products: Size)  // their sales were ignored
  | no_listings_after(week: Date)
  | no_base
  | broken

// Counts the products with sales but no price in a week that's due. The category needn't have any
// listings, since it may be its name that's wrong.
pub fn about_sales(request: Request, category: Str, last_closed: Date?) -> List<Notice> {
  var unpriced = Set<Text>()
  for week in request.ledger.weeks(category) {
    if not request.is_due(week, last_closed) { continue }
    var sales = request.ledger.sales(category, week)
    for reduced in request.catalog.products(category, week) {
      if reduced.price is not none { _ = sales.swap_remove(reduced.product) }
    }

    unpriced.extend(sales.keys())
  }

  if unpriced.is_empty() { [] } else { [:no_price(unpriced.size)] }
}

// Says what the run left out. `published` has just its own weeks.
pub fn about_listings(listed: ListedWeeks, screened_out: Size, published: [Entry]) -> List<Notice> {
  jumped = published.sum(entry => entry.jumped.size)
  var notices = List<Notice>()
  if listed.closed > 0 { notices.push(:already_added(listed.closed)) }
  if listed.unfinished > 0 { notices.push(:unfinished(listed.unfinished)) }
  if screened_out > 0 { notices.push(:screened_out(screened_out)) }
  if jumped > 0 { notices.push(:jumped(jumped)) }
  notices
}

// Says what keeps the series from going on.
pub fn about_series(series: Series, rules: Rules, request: Request) -> List<Notice> {
  var notices = List<Notice>()
  if series.last_week() is some(last)
      and week_after(last) is some(next)
      and request.is_due(next, last) {
    notices.push(:no_listings_after(last))
  }

  if series.entries.is_empty() { notices.push(:no_base) }
  if series.is_broken(rules) { notices.push(:broken) }
  notices
}
