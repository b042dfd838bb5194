// One category's index. Each new week is fitted with the weeks before it, and spliced on.
import time { Date }
import ./fit
import ./panel { Panel, WeekPrices, are_comparable }

// A change takes two weeks, and a spread takes two products.
pub type AtLeastTwo = Int where it >= 2

pub data Rules {
  window: AtLeastTwo,     // weeks in each fit, counting the new one
  min_links: AtLeastTwo,  // linking products below which a week is blank
}

// `log_index` is 0 in the base week, and `log_change` is measured from the week `since`.
pub data Estimate { log_index: F64, since: Date, log_change: F64 }

pub type Outcome = base | blank | linked(Estimate)

// A published week. Of the `products` that had a price, `links` also had a comparable one in an
// earlier week with an index. Those in `jumped` were set aside as likely typos.
pub data Entry { week: Date, products: Size, links: Size, jumped: List<Text>, outcome: Outcome }

pub type Series {
  pub readonly entries: List<Entry> = [],
  window: List<WeekPrices> = [],  // the latest weeks that were added
}

pub fn Series.new() -> Series { Series {} }

pub spec fn extends(later: [Entry], earlier: [Entry]) -> Bool {
  earlier.size <= later.size and every at in 0..earlier.size { identical(later[at], earlier[at]) }
}

pub fn Entry.log_index(self) -> F64? {
  match @outcome {
    :base => 0.0
    :blank => none
    :linked(estimate) => estimate.log_index
  }
}

pub fn Series.last_week(self) -> Date? { @window.last()?.week }

// Adds the week after the last one, and publishes it unless the series still has no base.
pub fn Series.add_week(edit self, take prices: WeekPrices, rules: Rules) {
  claim extends(@entries, old @entries)

  @window.push(prices)
  if @window.size > rules.window { _ = @window.remove(0) }
  if @entries.is_empty() { @start_if_linked(rules) } else { @publish_newest(rules) }
}

// The base isn't chosen until a later week links to it. Otherwise, products that are never seen
// again could start a series that nothing can be spliced onto.
fn Series.start_if_linked(edit self, rules: Rules) {
  newest = @window.size - 1
  base = @window[..newest].find_where(week => in_common(week, @window[newest]) >= rules.min_links)
    else return

  later_weeks = @window.split_off(base + 1)
  @window.remove_range(0, base)
  WeekPrices { week, prices } = @window[0]
  @entries.push(Entry { week, products: prices.size, links: 0, jumped: [], outcome: :base })
  for later in take later_weeks {
    @window.push(later)
    @publish_newest(rules)
  }
}

fn in_common(earlier: WeekPrices, later: WeekPrices) -> Size {
  later.prices.count((product, price) => {
    earlier.prices.get(product) is some(before) and are_comparable(before, price)
  })
}

fn Series.publish_newest(edit self, rules: Rules) {
  claim extends(@entries, old @entries) and @entries.size == old @entries.size + 1

  // The week is blank if it has too few links, and only then.
  claim @entries.last() is some(entry)
    and (entry.outcome is :blank) == (entry.links < rules.min_links)

  panel = Panel.new(@window)
  links = panel.links(@window.map(each => @log_index_of(each.week) is not none))
  outcome: Outcome = if links < rules.min_links { :blank } else { :linked(@splice(panel)) }
  WeekPrices { week, prices } = @window[@window.size - 1]
  @entries.push(Entry { week, products: prices.size, links, jumped: panel.jumped, outcome })
}

fn Series.log_index_of(self, week: Date) -> F64? {
  (try @entries.last_where(entry => entry.week == week)).log_index()
}

// This is a movement splice. The new fit has its own view of the earlier weeks, but only its change
// since the latest published one is used.
fn Series.splice(self, panel: Panel) -> Estimate {
  for anchor, is_connected in reverse panel.connected() {
    if not is_connected { continue }
    since = @window[anchor].week
    published = @log_index_of(since) else continue
    log_change = fit.compare(panel, anchor).log_change
    return Estimate { log_index: published + log_change, since, log_change }
  }

  panic("a week with links is connected to a published one")
}
