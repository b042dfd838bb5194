// Lines up each product's prices over a window of weeks, so that it can be compared with itself.
import time { Date }
import ./catalog { Price }
import ./screening { are_close }

// Two isn't enough, since in a large catalog two sellers do make the same slip in the same week.
const sellers_to_confirm_jump = 3

pub data WeekPrices { week: Date, prices: Map<Text, Price> }

// `slot` is the week's position in the window.
pub data Point { slot: Size, price: Price }

// One product's comparable prices, oldest first.
pub data Track { product: Text, points: List<Point> }

// `jumped` names the products whose newest price is comparable with none of their earlier ones.
pub type Panel {
  pub readonly slots: Size,
  pub readonly tracks: List<Track>,
  pub readonly jumped: List<Text>,
}
  // A price that's alone on its track is neither fitted nor counted as a link.
  claim every track in @tracks { track.points.size >= 2 }

// A lone seller's typo can't be caught within its week, and shows up here as a jump. A jump is
// believed only if several sellers agree on the price at each end of it.
pub fn are_comparable(earlier: Price, later: Price) -> Bool {
  are_close(earlier.won, later.won)
    or min(earlier.sellers, later.sellers) >= sellers_to_confirm_jump
}

// A price joins the latest of its product's tracks that it's comparable with, or starts another.
// So we needn't know which side of a jump is the typo: it ends up alone, and the rest carry on.
pub fn Panel.new(window: [WeekPrices]) -> Panel {
  var by_product = Map<Text, List<List<Point>>>(), jumped = List<Text>()
  for slot, week in window {
    for product, price in week.prices {
      edit runs = by_product.get_or_insert(product, [])
      found = runs.find_last_where(run => are_comparable(run[run.size - 1].price, price))
      if found is none and not runs.is_empty() and slot == window.size - 1 { jumped.push(product) }

      var latest = if found is some(at) { runs.remove(at) } else { List<Point>() }
      latest.push(Point { slot, price })
      runs.push(latest)
    }
  }

  var tracks = List<Track>()
  for product, runs in by_product {
    for points in runs {
      if points.size >= 2 { tracks.push(Track { product, points }) }
    }
  }

  Panel { slots: window.size, tracks, jumped }
}

// Counts the products that have comparable prices in the newest week and in a marked one.
pub fn Panel.links(self, is_marked: [Bool]) -> Size {
  require is_marked.size == @slots

  @tracks.count(track => {
    track.points.any(point => point.slot == @slots - 1)
      and track.points.any(point => point.slot < @slots - 1 and is_marked[point.slot])
  })
}

// Says which weeks are joined to the newest by some chain of products. Only those can be compared
// with it.
pub fn Panel.connected(self) -> List<Bool> {
  var is_reached = List.filled_by(@slots, slot => slot == @slots - 1)
  loop {
    before = is_reached.count(reached => reached)
    for track in @tracks {
      if not track.points.any(point => is_reached[point.slot]) { continue }
      for point in track.points { is_reached[point.slot] = true }
    }

    if is_reached.count(reached => reached) == before { return is_reached }
  }
}
