// Every category's series, which is all that's kept between runs.
import json { Json }
import time { Date }
import ./catalog { Catalog, Price, ProductWeek }
import ./names { plain_form }
import ./panel { WeekPrices }
import ./sales { Ledger }
import ./series { Entry, Rules, Series, Weighed, extends }
import ./weights { Sales }

pub type Publication { pub readonly rules: Rules, categories: Map<Text, Series> }
  claim every method { keeps_published(old self, self) }

pub Publication is Json { is_saved = true }

// What the operator should know about a category after a run.
pub type Notice =
  | already_added(weeks: Size)  // their listings were ignored
  | unfinished(weeks: Size)     // their listings have to be given again
  | screened_out(listings: Size)
  | jumped(prices: Size)
  | no_price(products: Size)  // their sales were ignored
  | no_listings_after(week: Date)
  | no_base
  | broken

// A category's first new week with no listing in stock, without a day that an earlier run had, or
// in a weighted series with no sales row, as when a file has been forgotten.
pub data EmptyWeek { category: Text, week: Date, missing: Input }
pub type Input = listings | days | sales

// A category's first new week in which products with no sales hold over half of the shares.
pub data ThinWeek { category: Text, week: Date }

pub data RefusedWeeks { empty: List<EmptyWeek>, thin: List<ThinWeek> }

pub spec fn keeps_published(earlier: Publication, later: Publication) -> Bool {
  every category, was in earlier.categories {
    later.categories.get(category) is some(now) and extends(now.entries, was.entries)
  }
}

pub fn Publication.new(rules: Rules) -> Publication { Publication { rules, categories: Map() } }

// Leaves out those with nothing published, so that a misspelled one isn't reported forever.
pub fn Publication.category_names(self) -> List<Text> {
  claim every category: Text { result.has(category) == not @entries(category).is_empty() }

  @categories.keys().filter(category => not @entries(category).is_empty()).sorted()
}

pub fn Publication.entries(self, category: Str) -> [Entry] {
  if @categories.get(category) is some(series) { series.entries } else { [] }
}

pub fn Publication.last_weights(self, category: Str) -> List<Weighed> {
  if @categories.get(category) is some(series) { series.last_weights(@rules) } else { [] }
}

pub fn Publication.has_weeks_in_order(self) -> Bool {
  @categories.all((_, series) => series.has_weeks_in_order(@rules))
}

fn is_finished(week: Date, through: Date) -> Bool { time.days_between(week, through) >= 6 }

// The calendar's very first week is short, which is why this looks for the Monday again.
fn week_after(week: Date) -> Date? { (try week.plus_days(7)).monday() }

// Publishes the new weeks that had ended by `through`, and returns notices by category. If it fails
// with `RefusedWeeks`, other weeks may have been added, so the publication mustn't be saved.
pub fn Publication.publish(
  edit self,
  catalog: Catalog,
  ledger: Ledger,
  through: Date,
  allow_empty: Bool,
  allow_thin: Bool = false,
) -> List<(Text, Notice)> {
  var notices = List<(Text, Notice)>(), refused = RefusedWeeks { empty: [], thin: [] }
  for category in ledger.categories() {
    unpriced = @count_unpriced(catalog, ledger, category, through)
    if unpriced > 0 { notices.push((category, :no_price(unpriced))) }
  }

  for category in @categories_to_update(catalog) {
    edit series = @categories.get_or_insert(category, Series.new())
    own = catch_up(
      edit series,
      @rules,
      catalog,
      ledger,
      category,
      through,
      allow_empty,
      edit refused.thin,
    ) catch empty {
      refused.empty.push(empty)
      continue
    }

    for notice in own { notices.push((category, notice)) }
  }

  if allow_thin { refused.thin.clear() }
  if not refused.empty.is_empty() or not refused.thin.is_empty() { fail refused }
  notices.sorted_by(notice => notice.0[..])
}

// Counts the products with sales but no price in a week that's finished, and not yet closed. The
// category needn't have any listings, since it may be its name that's wrong.
fn Publication.count_unpriced(
  self,
  catalog: Catalog,
  ledger: Ledger,
  category: Str,
  through: Date,
) -> Size {
  last_added = @categories.get(category)?.last_week()
  var unpriced = Set<Text>()
  for week in ledger.weeks(category) {
    if not is_finished(week, through) or (last_added is some(last) and week <= last) { continue }
    var sales = ledger.sales(category, week)
    for reduced in catalog.products(category, week) {
      if reduced.price is not none { _ = sales.swap_remove(reduced.product) }
    }

    unpriced.extend(sales.keys())
  }

  unpriced.size
}

// Returns the categories that are published or listed, in order. A saved one keeps its spelling. Of
// saved ones with the same plain form, only the first with the most published weeks carries on.
fn Publication.categories_to_update(self, catalog: Catalog) -> List<Text> {
  var spellings = Map<Text, Text>()
  for saved in @categories.keys().sorted_by(name => (-@entries(name).size, name[..])) {
    _ = spellings.get_or_insert(plain_form(saved), saved)
  }

  wanted = Set.of(@category_names().map(plain_form) + catalog.categories())
  wanted.map(name => spellings.get(name) else name).sorted()
}

// This stops at the category's last listing, so that a file that's forgotten or late doesn't blank
// a week for good. It goes on past a thin week, so that an empty one is still found.
fn catch_up(
  edit series: Series,
  rules: Rules,
  catalog: Catalog,
  ledger: Ledger,
  category: Str,
  through: Date,
  allow_empty: Bool,
  edit thin_weeks: List<ThinWeek>,
) -> List<Notice> {
  claim extends(series.entries, old series.entries)
  claim if fails EmptyWeek(empty) {
    not allow_empty and match empty.missing {
      :listings => catalog.products(plain_form(category), empty.week).is_empty()
      :days => any day in (old series).awaited_days {
        day.monday() == empty.week and not catalog.days(plain_form(category)).has(day)
      }
      :sales => rules.weighted and ledger.sales(plain_form(category), empty.week).is_empty()
    }
  }

  listed_as = plain_form(category)
  listed = catalog.weeks(listed_as)
  listed_days = catalog.days(listed_as)
  last_added = series.last_week()
  fresh = listed.filter(week => if last_added is some(last) { week > last } else { true })
  due = fresh.filter(week => is_finished(week, through))

  published_before = series.entries.size
  if not due.is_empty() { series.use_plain_names(rules) }
  var screened = 0
  var next = if last_added is some(last) {
    week_after(last)
  } else {
    (due + series.awaited_days.map(day => day.monday())).min()
  }

  while next is some(week) and due.last() is some(final) and week <= final {
    products = catalog.products(listed_as, week)
    sales = ledger.sales(listed_as, week)
    if not allow_empty {
      if products.is_empty() { fail EmptyWeek { category, week, missing: :listings } }
      if series.misses_day(week, listed_days) { fail EmptyWeek { category, week, missing: :days } }
      if rules.weighted and sales.is_empty() { fail EmptyWeek { category, week, missing: :sales } }
    }

    screened += products.sum(product => product.screened_out.size)
    for thin in series.add_week(week_prices(week, products, sales), rules) {
      // A week with no sales row is empty instead, and finding a base can publish closed weeks.
      is_judged = due.has(thin) and not ledger.sales(listed_as, thin).is_empty()
      if is_judged and thin_weeks.last()?.category != category {
        thin_weeks.push(ThinWeek { category, week: thin })
      }
    }

    next = week_after(week)
  }

  series.await_days(listed_days.filter(day => day <= through))

  var notices = List<Notice>()
  if fresh.size < listed.size { notices.push(:already_added(listed.size - fresh.size)) }
  if due.size < fresh.size { notices.push(:unfinished(fresh.size - due.size)) }
  if screened > 0 { notices.push(:screened_out(screened)) }
  jumped = series.entries[published_before..].sum(entry => entry.jumped.size)
  if jumped > 0 { notices.push(:jumped(jumped)) }
  if series.last_week() is some(last) and next is some(week) and is_finished(week, through) {
    notices.push(:no_listings_after(last))
  }

  if series.entries.is_empty() { notices.push(:no_base) }
  if series.is_broken(rules) { notices.push(:broken) }
  notices
}

fn week_prices(week: Date, products: [ProductWeek], take sales: Map<Text, Sales>) -> WeekPrices {
  claim result.week == week
  claim every reduced in products { reduced.price is none or result.prices.has(reduced.product) }
  claim every product, price in result.prices {
    products.any(reduced => reduced.product == product and reduced.price == price)
  }

  var prices = Map<Text, Price>()
  for reduced in products {
    if reduced.price is some(price) { prices[reduced.product] = price }
  }

  sales.retain((product, _) => prices.has(product))
  WeekPrices { week, prices, sales }
}
