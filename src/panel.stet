// Lines up each product's prices over a window of weeks, so that it can be compared with itself.
import time { Date }
import ./catalog { Price }
import ./jumps { are_comparable }
import ./screening { are_close }

pub data WeekPrices { week: Date, prices: Map<Text, Price> }

// `slot` is the week's position in the window.
pub data Point { slot: Size, price: Price }

// One product's comparable prices, oldest first.
pub data Track { product: Text, points: List<Point> }

// `jumped` names the products whose newest price is comparable with none of their earlier ones.
pub type Panel {
  pub readonly slots: Size,
  pub readonly tracks: List<Track>,
  pub readonly jumped: List<Text>,
}
  // A price that's alone on its track is neither fitted nor counted as a link.
  claim every track in @tracks { track.points.size >= 2 }

// Says whether a price can follow a run of its product's earlier ones.
fn continues(run: [Point], price: Price) -> Bool {
  last = run[run.size - 1].price

  // The build that saved prices without their parts could take a slip for a price change. If the
  // run ends with one, the correction has to be let in too, or the index would keep the error.
  are_comparable(last, price)
    or (last.parts is none
      and are_close(last.won, price.won)
      and run.any(point => are_comparable(point.price, price)))
}

// A price joins the latest of its product's tracks that it's comparable with, or starts another.
// So we needn't know which side of a jump is the typo: it ends up alone, and the rest carry on.
pub fn Panel.new(window: [WeekPrices]) -> Panel {
  var by_product = Map<Text, List<List<Point>>>(), jumped = List<Text>()
  for slot, week in window {
    for product, price in week.prices {
      edit runs = by_product.get_or_insert(product, [])
      found = runs.find_last_where(run => continues(run, price))
      if found is none and not runs.is_empty() and slot == window.size - 1 { jumped.push(product) }

      var latest = if found is some(at) { runs.remove(at) } else { List<Point>() }
      latest.push(Point { slot, price })
      runs.push(latest)
    }
  }

  var tracks = List<Track>()
  for product, runs in by_product {
    for points in runs {
      if points.size >= 2 { tracks.push(Track { product, points }) }
    }
  }

  Panel { slots: window.size, tracks, jumped }
}

// Counts the products that have comparable prices in the newest week and in a marked one.
pub fn Panel.links(self, is_marked: [Bool]) -> Size {
  require is_marked.size == @slots

  @tracks.count(track => {
    track.points.any(point => point.slot == @slots - 1)
      and track.points.any(point => point.slot < @slots - 1 and is_marked[point.slot])
  })
}

// Says which weeks are joined to the newest by some chain of products. Only those can be compared
// with it.
pub fn Panel.connected(self) -> List<Bool> {
  var is_reached = List.filled_by(@slots, slot => slot == @slots - 1)
  loop {
    before = is_reached.count(reached => reached)
    for track in @tracks {
      if not track.points.any(point => is_reached[point.slot]) { continue }
      for point in track.points { is_reached[point.slot] = true }
    }

    if is_reached.count(reached => reached) == before { return is_reached }
  }
}
