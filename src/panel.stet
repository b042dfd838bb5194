// Lines up each product's prices over a window of weeks, so that it can be compared with itself.
import time { Date }
import ./catalog { Price }
import ./jumps { are_comparable }
import ./screening { Won, are_close }

pub data WeekPrices { week: Date, prices: Map<Text, Price> }

// `slot` is the week's position in the window.
pub data Point { slot: Size, won: Won }

// One product's comparable prices, oldest first.
pub data Track { product: Text, points: List<Point> }

// `jumped` names the products whose newest price is comparable with none of their earlier ones.
pub type Panel {
  pub readonly slots: Size,
  pub readonly tracks: List<Track>,
  pub readonly jumped: List<Text>,
}
  // A price that's alone on its track is neither fitted nor counted as a link.
  claim every track in @tracks { track.points.size >= 2 }

pub fn Panel.new(window: [WeekPrices]) -> Panel {
  var tracks = List<Track>(), jumped = List<Text>()
  for product, history in histories(window) {
    runs = split_at_jumps(history)
    for run in runs {
      if run.size >= 2 {
        points = run.map(seen => Point { slot: seen.slot, won: seen.price.won })
        tracks.push(Track { product, points })
      } else if runs.size > 1 and run[0].slot == window.size - 1 {
        jumped.push(product)
      }
    }
  }

  jumped.sort()
  Panel { slots: window.size, tracks, jumped }
}

data Sighting { slot: Size, price: read Price }

// Returns each product's prices, oldest first.
fn histories(window: [WeekPrices]) -> Map<Text, List<Sighting>> {
  var by_product = Map<Text, List<Sighting>>()
  for slot, week in window {
    for product, price in week.prices {
      by_product.get_or_insert(product, []).push(Sighting { slot, price })
    }
  }

  by_product
}

// A price joins the latest run that it's comparable with, or starts another. So we needn't know
// which side of a jump is the typo: it ends up alone, and the rest carry on.
fn split_at_jumps(history: [Sighting]) -> List<List<Sighting>> {
  var runs = List<List<Sighting>>()
  for seen in history {
    found = runs.find_last_where(run => continues(run, seen.price))
    var latest = if found is some(at) { runs.remove(at) } else { List<Sighting>() }
    latest.push(seen)
    runs.push(latest)
  }

  runs
}

fn continues(run: [Sighting], price: Price) -> Bool {
  last = run[run.size - 1].price

  // The build that saved prices without their parts could take a slip for a price change. If the
  // run ends with one, the correction has to be let in too, or the index would keep the error.
  are_comparable(last, price)
    or (last.parts is none
      and are_close(last.won, price.won)
      and run.any(seen => are_comparable(seen.price, price)))
}

// Counts the products that have comparable prices in the newest week and in a marked one.
pub fn Panel.links(self, is_marked: [Bool]) -> Size {
  require is_marked.size == @slots

  @tracks.count(track => {
    track.points.any(point => point.slot == @slots - 1)
      and track.points.any(point => point.slot < @slots - 1 and is_marked[point.slot])
  })
}

// Says which weeks are joined to the newest by some chain of products. Only those can be compared
// with it.
pub fn Panel.connected(self) -> List<Bool> {
  var is_reached = List.filled_by(@slots, slot => slot == @slots - 1)
  loop {
    before = is_reached.count(reached => reached)
    for track in @tracks {
      if not track.points.any(point => is_reached[point.slot]) { continue }
      for point in track.points { is_reached[point.slot] = true }
    }

    if is_reached.count(reached => reached) == before { return is_reached }
  }
}
