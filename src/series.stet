// One category's index. Each new week is fitted with the weeks before it, and spliced on.
part upgrade

import json { Json }
import time { Date }
import ./base { find_base }
import ./catalog { Price }
import ./fit
import ./levels {
  Levels, Offsets, Step, are_levels_of, are_steps_of, levels_in, never_jumps, newly_set_aside,
  next_step, offsets_of, points_of,
}
import ./movers { Mover, top_movers }
import ./names { plain_form }
import ./panel { Panel, links_count_products, week_total }
import ./splice { Splice, is_capped }
import ./uncertainty { Shift, influences_on_change, standard_error }
import ./weights { Weighed, Weighting, has_thin_sales, weight_in }
import ./window { Sighting, WeekPrices, histories, weeks_seen }

// A change takes two weeks, and a spread takes two products.
pub type AtLeastTwo = Int where it >= 2

pub data Rules {
  window: AtLeastTwo,      // weeks in each fit, counting the new one
  min_links: AtLeastTwo,   // linking products below which a week is blank
  weighted: Bool = false,  // whether products are weighed by their sales
}

fn Rules.weighting(self) -> Weighting {
  if @weighted { :from_first_sale } else { :equal }
}

// `log_index` is 0 in the base week, and `log_change` is measured from the week `since`. Each
// error is the standard error of the log that comes before it.
pub data Estimate {
  log_index: F64,
  index_error: F64,
  since: Date,
  log_change: F64,
  change_error: F64,
  movers: List<Mover>,
}

pub type Outcome = base | blank | linked(Estimate)

// A published week. Of the `products` that had a price, `links` also had a comparable one in an
// earlier week with an index. Those in `jumped` were set aside as likely typos.
pub data Entry { week: Date, products: Size, links: Size, jumped: List<Text>, outcome: Outcome }

pub type Series {
  pub readonly entries: List<Entry> = [],
  window: List<WeekPrices> = [],       // the latest weeks that were added
  influences: Map<Text, F64> = Map(),  // each product's influence on the latest index
  shifts: List<Shift> = [],            // for the weeks that a splice could still pass over
  last_weighting: Weighting? = none,   // how a weighted series' latest week was weighed
  offsets: Offsets = Map(),            // the levels that the window's prices were published at

  // The days on which runs had listings, in the weeks that aren't closed yet.
  pub awaited_days: List<Date> = [],
}

pub Series is Json

pub fn Series.new() -> Series { Series {} }

pub fn Entry.log_index(self) -> F64? {
  match @outcome {
    :base => 0.0
    :blank => none
    :linked(estimate) => estimate.log_index
  }
}

pub fn Series.last_week(self) -> Date? { @window.last()?.week }

// The window says which week comes next. If a damaged file's window didn't match its entries, a
// week could be published twice.
pub fn Series.has_weeks_in_order(self, rules: Rules) -> Bool {
  kept = @window.map(each => each.week)
  published = @entries.map(entry => entry.week)
  if published.is_empty() { return are_in_order(kept) and kept.size <= rules.window }
  are_in_order(published) and kept == published.last_items(rules.window)
}

fn are_in_order(weeks: [Date]) -> Bool {
  every at in 1..weeks.size { weeks[at - 1] < weeks[at] }
}

// Returns true if no later week's window can hold a week with an index.
pub fn Series.is_broken(self, rules: Rules) -> Bool {
  within_reach = @entries.last_items(rules.window - 1)
  not within_reach.is_empty() and within_reach.all(entry => entry.outcome is :blank)
}

// Adds the week after the last one, and publishes it unless the series still has no base.
// Returns the weeks that got an index though most of their shares went to products with no sales.
pub fn Series.add_week(edit self, take prices: WeekPrices, rules: Rules) -> List<Date> {
  claim extends(@entries, old @entries)
  claim are_blank_if_few_links(@entries, old @entries.size, rules)

  // Once there's a base, the week is always published, and is judged by the latest weeks.
  claim if not (old @entries).is_empty() and old @window.size <= rules.window {
    @entries.size == old @entries.size + 1
      and identical(@window, (old @window + [old prices]).last_items(rules.window))
      and counts_links(@entries[@entries.size - 1], @window, old @entries, rules)
  }

  @take_in(prices, rules)
}

// Unlike `add_week`, this is also given weeks that were closed before.
fn Series.take_in(edit self, take prices: WeekPrices, rules: Rules) -> List<Date> {
  claim extends(@entries, old @entries)
  claim are_blank_if_few_links(@entries, old @entries.size, rules)

  @window.push(prices)
  if @window.size > rules.window { _ = @window.remove(0) }
  if @entries.is_empty() { return @start_if_linked(rules) }
  if @publish_newest(rules) is some(thin) { [thin] } else { [] }
}

// If there's a base now, this publishes it and every week since.
fn Series.start_if_linked(edit self, rules: Rules) -> List<Date> {
  base = find_base(@window, rules.weighting(), rules.min_links) else return []
  later_weeks = @window.split_off(base + 1)
  @window.remove_range(0, base)
  WeekPrices { week, prices, .. } = @window[0]
  @entries.push(Entry { week, products: prices.size, links: 0, jumped: [], outcome: :base })
  var thin_weeks = List<Date>()
  for later in take later_weeks {
    @window.push(later)
    if @publish_newest(rules) is some(thin) { thin_weeks.push(thin) }
  }

  thin_weeks
}

// Returns the week if its sales are thin.
fn Series.publish_newest(edit self, rules: Rules) -> Date? {
  require not @window.is_empty()
  claim extends(@entries, old @entries) and @entries.size == old @entries.size + 1

  // The week is blank if it has too few links, and only then.
  claim @entries.last() is some(entry) and is_blank_if_few_links(entry, rules)
  claim identical(@window, old @window)
  claim @entries.last() is some(entry) and counts_links(entry, @window, old @entries, rules)

  // So `last_weights` weighs the products as this week's fit did.
  claim before Panel.new(_, _, weighting) { weighting == rules.weighting() }
  claim @weighting_used(rules) == rules.weighting()

  if rules.weighted { @last_weighting = rules.weighting() }

  levels = levels_in(@window, @offsets)
  @offsets = offsets_of(levels, @window)
  jumped = newly_set_aside(levels, @window)
  Plan { panel, links, splice } = @plan_newest(levels, rules)
  proof {
    links_count_products(
      panel.tracks,
      @window,
      rules.weighting(),
      @weeks_with_index(),
      product => may_link(product, @window, @entries, rules),
    )
  }

  outcome: Outcome = if splice is some(chosen) {
    :linked(@estimate(panel, chosen, links, rules.min_links))
  } else {
    :blank
  }

  newest = @window[@window.size - 1]
  @entries.push(Entry { week: newest.week, products: newest.prices.size, links, jumped, outcome })

  is_thin = rules.weighted and splice is some(chosen) and has_thin_sales(newest, chosen.products)
  if is_thin { newest.week } else { none }
}

// What's decided about the newest week before it's fitted. A blank week has no splice.
data Plan { panel: Panel, links: Size, splice: Splice? }

fn Series.plan_newest(self, take levels: List<Levels>, rules: Rules) -> Plan {
  proved require are_levels_of(levels, @window)
  claim if result.splice is some(chosen) { is_capped(chosen, result.panel, rules.min_links) }

  panel = Panel.new(@window, levels, @weighting_used(rules))
  has_index = @weeks_with_index()
  links = panel.links(has_index)
  if links < rules.min_links { return Plan { panel, links, splice: none } }
  splice = Splice.new(panel, has_index, rules.min_links)
  Plan { panel, links, splice }
}

// Returns the last published week's products in the fit, or none of them if it's blank. The window
// is still as it was for that fit, so they needn't be saved.
pub fn Series.last_weights(self, rules: Rules) -> List<Weighed> {
  claim every each in result {
    each.capped > 0 and each.capped * rules.min_links <= result.sum(other => other.capped)
  }

  claim every each in result {
    each.weight == weight_in(each.product, @window, @weighting_used(rules))
  }

  // An earlier build may have left a week blank that would have enough links now.
  if @entries.last()?.outcome is some(:blank) { return [] }
  @plan_newest(levels_in(@window, @offsets), rules).splice?.products else []
}

fn Series.weeks_with_index(self) -> List<Bool> {
  @window.map(each => @log_index_of(each.week) is not none)
}

fn Series.log_index_of(self, week: Date) -> F64? {
  (try @entries.last_where(entry => entry.week == week)).log_index()
}

// This is a movement splice. The new fit has its own view of the earlier weeks, but only its change
// since one published week, the anchor, is used.
fn Series.estimate(
  edit self,
  panel: Panel,
  splice: Splice,
  links: AtLeastTwo,
  min_links: Int,
) -> Estimate {
  // A product that's seen in only one week never reaches the fit.
  proved require every track in panel.tracks { weeks_seen(track.product, @window) >= 2 }

  // No weight that's cut to the cap is more than its share of the week.
  proved require splice.cap * min_links <= week_total(panel.tracks, panel.slots - 1, splice.cap)

  comparison = fit.compare(panel, splice.anchor, splice.cap)
  influences = influences_on_change(comparison, links)
  change_error = standard_error(influences)

  (oldest, since) = (@window[0].week, @window[splice.anchor].week)
  shift = Shift.new(@window[@window.size - 1].week, influences, since, @shifts)
  shift.add_to(edit @influences)
  @shifts.retain(earlier => earlier.week > oldest)
  @shifts.push(shift)

  anchor_index = @log_index_of(since) else panic("the anchor has an index")
  Estimate {
    log_index: anchor_index + comparison.log_change,
    index_error: standard_error(@influences),
    since,
    log_change: comparison.log_change,
    change_error,
    movers: top_movers(comparison),
  }
}

pub spec fn extends(later: [Entry], earlier: [Entry]) -> Bool {
  earlier.size <= later.size and every at in 0..earlier.size { identical(later[at], earlier[at]) }
}

pub spec fn is_blank_if_few_links(entry: Entry, rules: Rules) -> Bool {
  if entry.links < rules.min_links { entry.outcome is :blank } else { entry.outcome is :linked(_) }
}

// This covers the entries from `first` on. The base has no links, and is never blank.
pub spec fn are_blank_if_few_links(entries: [Entry], first: Size, rules: Rules) -> Bool {
  every at in first..entries.size {
    if at == 0 { entries[at].outcome is :base } else { is_blank_if_few_links(entries[at], rules) }
  }
}

// The product weighs something, and had a price in an earlier week of the window that has an index.
spec fn may_link(product: Text, window: [WeekPrices], entries: [Entry], rules: Rules) -> Bool {
  weight_in(product, window, rules.weighting()) > 0 and any slot in 0..window.size - 1 {
    window[slot].prices.has(product)
      and entries.last_where(entry => entry.week == window[slot].week) is some(then)
      and then.outcome is not :blank
  }
}

// The entry is for the newest week. Of that week's products, its links count none but those that
// may link, and leave one of those out only if its price jumped.
spec fn counts_links(entry: Entry, window: [WeekPrices], entries: [Entry], rules: Rules) -> Bool {
  newest = window.last() else return false
  products = newest.prices.keys()
  entry.week == newest.week
    and entry.links <= products.count(product => may_link(product, window, entries, rules))
    and entry.links >= products.count(
      product => may_link(product, window, entries, rules) and never_jumps(product, window)
    )
}
