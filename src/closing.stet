// Picks the weeks that a run closes in a category, and adds them to its series or refuses them.
import time { Date }
import ./catalog { Catalog, Price, ProductWeek }
import ./names { plain_form }
import ./sales { Ledger, Sales }
import ./series { Rules, Series, extends }
import ./window { WeekPrices }

// What the operator has asked a run to publish.
pub data Request {
  catalog: read Catalog,
  ledger: read Ledger,
  through: Date,
  allow_empty: Bool = false,
  allow_thin: Bool = false,
}

// Why a week is refused. The first three suggest that a file has been forgotten.
pub type Fault =
  | nothing_in_stock
  | missing_day  // an earlier run had listings for it
  | no_sales_row
  | thin_sales  // products with no sales hold over half of the shares

pub data RefusedWeek { category: Text, week: Date, fault: Fault }
pub data RefusedWeeks { weeks: List<RefusedWeek> }

// The weeks in which a category has listings. Those that are `due` have ended, and aren't closed.
pub data ListedWeeks { closed: Size, due: List<Date>, unfinished: Size }

fn Request.allows(self, fault: Fault) -> Bool {
  match fault {
    :nothing_in_stock | :missing_day | :no_sales_row => @allow_empty
    :thin_sales => @allow_thin
  }
}

pub fn Request.is_due(self, week: Date, last_closed: Date?) -> Bool {
  is_open(week, last_closed) and time.days_between(week, @through) >= 6
}

fn is_open(week: Date, last_closed: Date?) -> Bool {
  if last_closed is some(last) { week > last } else { true }
}

// The calendar's very first week is short, which is why this looks for the Monday again.
pub fn week_after(week: Date) -> Date? { (try week.plus_days(7)).monday() }

pub fn listed_weeks(request: Request, category: Str, last_closed: Date?) -> ListedWeeks {
  weeks = request.catalog.weeks(plain_form(category))
  open = weeks.filter(week => is_open(week, last_closed))
  due = open.filter(week => request.is_due(week, last_closed))
  ListedWeeks { closed: weeks.size - open.size, unfinished: open.size - due.size, due }
}

// Returns how many listings were screened out. If it fails, it names the first week that lacks
// something, and the first thin week before that. It may have added weeks by then.
pub fn close_weeks(
  edit series: Series,
  rules: Rules,
  request: Request,
  category: Str,
  due: [Date],
) -> Size {
  claim extends(series.entries, old series.entries)
  claim if fails RefusedWeeks(refused) {
    every each in refused.weeks { is_justified(each, request, rules, old series.awaited_days) }
  }

  listed_as = plain_form(category)
  days = request.catalog.days(listed_as)
  var refused = List<RefusedWeek>(), screened_out = 0
  for week in weeks_to_close(series, due) {
    products = request.catalog.products(listed_as, week)
    sales = request.ledger.sales(listed_as, week)
    lack = first_lack(
      has_stock: not products.is_empty(),
      has_days: not misses_day(week, series.awaited_days, days),
      has_sales: not rules.weighted or not sales.is_empty(),
    )
    if lack is some(fault) and not request.allows(fault) {
      refused.push(RefusedWeek { category, week, fault })
      break
    }

    // Only the fit shows that a week is thin. The loop goes on, so that a later lack is named too.
    screened_out += products.sum(product => product.screened_out.size)
    for thin in series.add_week(week_prices(week, products, sales), rules) {
      if refused.is_empty() and refuses_thin(request, listed_as, thin, due) {
        refused.push(RefusedWeek { category, week: thin, fault: :thin_sales })
      }
    }
  }

  if not refused.is_empty() { fail RefusedWeeks { weeks: refused } }
  await_days(edit series, days.filter(day => day <= request.through))
  screened_out
}

// The fault isn't allowed, and what the week is said to lack really is missing.
spec fn is_justified(
  refused: RefusedWeek,
  request: Request,
  rules: Rules,
  awaited: [Date],
) -> Bool {
  listed_as = plain_form(refused.category)
  match refused.fault {
    :nothing_in_stock =>
      not request.allow_empty and request.catalog.products(listed_as, refused.week).is_empty()
    :missing_day => not request.allow_empty and any day in awaited {
      day.monday() == refused.week and not request.catalog.days(listed_as).has(day)
    }
    :no_sales_row => not request.allow_empty
      and rules.weighted
      and request.ledger.sales(listed_as, refused.week).is_empty()
    :thin_sales => not request.allow_thin
  }
}

// These stop at the category's last listing, so that a file that's forgotten or late doesn't blank
// a week for good.
fn weeks_to_close(series: Series, due: [Date]) -> List<Date> {
  final = due.last() else return []
  var next = if series.last_week() is some(last) {
    week_after(last)
  } else {
    (due + series.awaited_days.map(day => day.monday())).min()
  }

  var weeks = List<Date>()
  while next is some(week) and week <= final {
    weeks.push(week)
    next = week_after(week)
  }

  weeks
}

// Remembers the days that aren't in a closed week, since their listings have to be given again.
fn await_days(edit series: Series, listed: [Date]) {
  last_closed = series.last_week()
  series.awaited_days = Set.of(series.awaited_days + listed)
    .keys()
    .filter(day => is_open(day.monday(), last_closed))
    .sorted()
}

// Returns true if an earlier run had a listing on a day of the week that isn't `listed` now.
pub fn misses_day(week: Date, awaited: [Date], listed: [Date]) -> Bool {
  awaited.any(day => day.monday() == week and not listed.has(day))
}

table first_lack(has_stock: Bool, has_days: Bool, has_sales: Bool) -> Fault? {
  false | _     | _     => :nothing_in_stock
  _     | false | _     => :missing_day
  _     | _     | false => :no_sales_row
  _     | _     | _     => none
}

// Finding a base can publish weeks that an earlier run closed, and it's too late to refuse those.
// A week with no sales row at all has that fault instead.
fn refuses_thin(request: Request, listed_as: Str, week: Date, due: [Date]) -> Bool {
  not request.allows(:thin_sales)
    and due.has(week)
    and not request.ledger.sales(listed_as, week).is_empty()
}

fn week_prices(week: Date, products: [ProductWeek], take sales: Map<Text, Sales>) -> WeekPrices {
  claim result.week == week
  claim every reduced in products { reduced.price is none or result.prices.has(reduced.product) }
  claim every product, price in result.prices {
    products.any(reduced => reduced.product == product and reduced.price == price)
  }

  var prices = Map<Text, Price>()
  for reduced in products {
    if reduced.price is some(price) { prices[reduced.product] = price }
  }

  sales.retain((product, _) => prices.has(product))
  WeekPrices { week, prices, sales }
}
