// Weighs products by their sales, and caps the weights so that one hit can't set the index.
part proofs/weights

import ./sales { Sales }
import ./window { WeekPrices, weeks_seen }

// A weight is a count of tiny parts of a won, so that equal weights stay equal and the cap is met
// exactly. Every number up to 16 divides this, so a mean in the default window isn't rounded.
pub const parts_per_won = 720_720_000
pub type Weight = i128 where it >= 0

// How a fit weighs its products. The last two go by sales, and differ in where a new product's
// weeks are counted from.
pub type Weighting = equal | from_first_price | from_first_sale

// A price that was set aside counts as one of the product's weeks too.
pub fn weight_of(product: Text, window: [WeekPrices], weighting: Weighting) -> Weight {
  claim result == weight_in(product, window, weighting)

  start = match weighting {
    :equal => return 1
    :from_first_price => 0
    :from_first_sale => first_counted_slot(product, window) else return 0
  }

  weight_from(window[start..].filter_map(week => week.sales_if_priced(product)))
}

// A product with no price in the first week is new, and its weeks count from its first sale. A sale
// in the newest week doesn't start the count yet, or that week's own sales would change its index.
fn first_counted_slot(product: Text, window: [WeekPrices]) -> Int? {
  claim weight_in(product, window, :from_first_sale)
    == if result is some(slot) { older_mean(sales_in(product, window[slot..])) } else { 0 }

  if (try window.first()).prices.has(product) { return 0 }
  proof wait_ends_at_first_sale(product, window)
  window[..window.size - 1].find_where(
    week => week.sales_if_priced(product) is some(won) and won > 0
  )
}

// Returns the mean over the older half of a product's weeks, which are given oldest first. The
// newer half is left out, or a promotion would inflate its own weight and the index would drift.
fn weight_from(sales: [Sales]) -> Weight {
  claim result == older_mean(sales)

  if sales.is_empty() { return 0 }
  older = sales[..(sales.size + 1) / 2]
  older.sum(won => i128(won)) * parts_per_won / older.size
}

pub spec fn weight_in(product: Text, window: [WeekPrices], weighting: Weighting) -> Int {
  match weighting {
    :equal => 1
    :from_first_sale if is_new(product, window) => weight_after_wait(product, window)
    else => older_mean(sales_in(product, window))
  }
}

spec fn is_new(product: Text, window: [WeekPrices]) -> Bool {
  window.size > 0 and not window[0].prices.has(product)
}

// The newest week can't end the wait.
spec fn weight_after_wait(product: Text, weeks: [WeekPrices]) -> Int {
  if weeks.size < 2 { return 0 }
  if has_sale(product, weeks[0]) { return older_mean(sales_in(product, weeks)) }
  weight_after_wait(product, weeks[1..])
}

spec fn has_sale(product: Text, week: WeekPrices) -> Bool {
  week.prices.has(product) and week.sales.get(product) is some(won) and won > 0
}

spec fn sales_in(product: Text, window: [WeekPrices]) -> [Sales] {
  window.filter_map(week => if week.prices.has(product) {
    week.sales.get(product) else 0
  } else {
    none
  })
}

// The count of weeks is rounded up, and the mean down.
spec fn older_mean(sales: [Sales]) -> Int {
  count = sales.size - sales.size / 2
  if count == 0 { 0 } else { sales[..count].sum() * parts_per_won / count }
}

// Only a product with an earlier price is fitted, and the newest sales are no part of its weight.
pub proof fn own_sales_give_no_weight(
  product: Text,
  earlier: [WeekPrices],
  newest: WeekPrices,
  other: WeekPrices,
  weighting: Weighting,
) {
  require identical(newest.prices, other.prices), weeks_seen(product, earlier + [newest]) >= 2
  claim weight_in(product, earlier + [newest], weighting)
    == weight_in(product, earlier + [other], weighting)

  own_sales_end_no_wait(product, earlier, newest, other)
}

// The two windows differ only in the weeks before a new product has sold anything.
pub proof fn wait_changes_no_weight(
  product: Text,
  wait: [WeekPrices],
  other_wait: [WeekPrices],
  rest: [WeekPrices],
) {
  require is_new(product, wait), every week in wait { not has_sale(product, week) }
  require is_new(product, other_wait), every week in other_wait { not has_sale(product, week) }
  claim weight_in(product, wait + rest, :from_first_sale)
    == weight_in(product, other_wait + rest, :from_first_sale)

  // Until it sells, it weighs nothing.
  claim weight_in(product, wait, :from_first_sale) == 0

  // Each weight comes down to that of the weeks after the wait.
  wait_is_skipped(product, wait, rest)
  wait_is_skipped(product, other_wait, rest)
  wait_is_skipped(product, wait, [])
}

pub proof fn only_new_products_skip_weeks(product: Text, window: [WeekPrices]) {
  require window.size > 0, window[0].prices.has(product)
  claim weight_in(product, window, :from_first_sale) == older_mean(sales_in(product, window))
}

// One of the newest week's products in the fit. The anchor is the week that it's spliced onto.
pub data Member { product: Str, weight: Weight, is_link: Bool, is_in_anchor: Bool }

// A member's weight before and after the cap. Its share is its part of the week's capped total.
pub data Weighed { product: Text, weight: Weight, capped: Weight }

pub spec fn capped_total(members: [Member], cap: Weight) -> Int {
  members.sum(member => min(member.weight, cap))
}

// Returns the weight that every product is cut to. A link that missed the anchor says little of the
// change since then, so it mustn't raise the cap.
pub fn week_cap(members: [Member], min_links: Int) -> Weight {
  require 1 <= min_links <= members.count(member => member.is_link)
  claim result * min_links <= capped_total(members, result)
  claim any member in members { member.weight <= result }

  // No product outweighs its part of those in both weeks, unless all the links weigh the same.
  claim result * min_links <= capped_total(members.filter(member => member.is_in_anchor), result)
    or every member in members { not member.is_link or member.weight >= result }

  links = members.filter(member => member.is_link)
  in_both = links.filter(member => member.is_in_anchor).map(member => member.weight)
  if in_both.size >= min_links { return cap_for(in_both, min_links) }
  lightest = links.map(member => member.weight).min() else panic("there are links")
  proof links_fill_total(members, lightest)
  lightest
}

spec fn total_cut_to(cap: Int, weights: [Weight]) -> Int {
  weights.sum(weight => if weight < cap { weight } else { cap })
}

// Returns the largest weight that's at most 1/`fewest` of the links' total, once they're cut to it.
fn cap_for(links: [Weight], fewest: Int) -> Weight {
  require 1 <= fewest <= links.size
  claim result * fewest <= total_cut_to(result, links)
  claim every larger: Weight {
    larger <= result or larger * fewest > total_cut_to(larger, links)
  }

  // No link is cut to nothing.
  claim any link in links { link <= result }

  // Each link that's cut takes up one of the `fewest` parts, and the rest share the others.
  rising = links.sorted()
  var uncut = links.sum(weight => i128(weight)), parts = fewest
  for at, heaviest in reverse rising {
    invariant parts == fewest - (rising.size - at) and parts >= 1
    invariant uncut == rising[..at].sum()
    invariant at == rising.size or rising[at] * parts > uncut

    if heaviest * parts <= uncut { break }
    uncut -= heaviest
    parts -= 1
  }

  proof cap_is_largest(links, rising, fewest, parts, uncut / parts)
  uncut / parts
}

pub fn cut_to(cap: Weight, members: [Member]) -> List<Weighed> {
  claim result.sum(each => each.capped) == capped_total(members, cap)
  claim every each in result {
    each.capped == min(each.weight, cap) and any member in members {
      member.product == each.product and member.weight == each.weight
    }
  }

  members.map(member => Weighed {
    product: member.product,
    weight: member.weight,
    capped: min(member.weight, cap),
  })
}

// Says whether products with no sales that week hold over half of its shares. Where few products
// sell, a sale tends to come in a promotion, and the weights then make the index climb.
pub fn has_thin_sales(week: WeekPrices, products: [Weighed]) -> Bool {
  unsold = products.filter(each => (week.sales.get(each.product) else 0) == 0)
  2 * unsold.sum(each => i128(each.capped)) > products.sum(each => i128(each.capped))
}
