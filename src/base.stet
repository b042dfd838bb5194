// Finds the week that a series starts from. That isn't chosen until a later week links to it, or
// products that are never seen again could start a series that nothing can be spliced onto.
import ./jumps { are_comparable }
import ./levels { levels_in }
import ./panel { Panel }
import ./weights { Weighting, weight_of }
import ./window { WeekPrices }

// Returns the position of the first week that enough products link the newest to.
pub fn find_base(window: [WeekPrices], weighting: Weighting, min_links: Int) -> Size? {
  List
    .filled_by(window.size - 1, slot => slot)
    .find_where(slot => can_start(window[slot..], weighting, min_links))
}

// Says whether enough products link the last of the weeks to the first. The count in common is
// quick, but isn't enough, since a price may be measured from a jump in a week between.
fn can_start(weeks: [WeekPrices], weighting: Weighting, min_links: Int) -> Bool {
  common = in_common(weeks[0], weeks[weeks.size - 1])
  is_first = List.filled_by(weeks.size, slot => slot == 0)
  common.count(product => weight_of(product, weeks, weighting) > 0) >= min_links
    and Panel.new(weeks, levels_in(weeks), weighting).links(is_first) >= min_links
}

fn in_common(earlier: WeekPrices, later: WeekPrices) -> List<Text> {
  // A product that's in only one of the weeks doesn't help to start a series.
  claim result.size <= later.prices.keys().count(product => earlier.prices.has(product))

  var common = later.prices.keys()
  common.retain(product => {
    earlier.prices.get(product) is some(before)
      and later.prices.get(product) is some(price)
      and are_comparable(before, price)
  })

  common
}
