part of panel

spec fn is_rising(history: [Sighting]) -> Bool {
  every late in 0..history.size {
    every early in 0..late { history[early].slot < history[late].slot }
  }
}

spec fn has_slot(history: [Sighting], slot: Int) -> Bool {
  any seen in history { seen.slot == slot }
}

spec fn are_seen_in(history: [Sighting], product: Text, window: [WeekPrices]) -> Bool {
  every seen in history {
    seen.slot < window.size
      and window[seen.slot].prices.get(product) is some(price)
      and price == seen.price
  }
}

spec fn is_steady(history: [Sighting]) -> Bool {
  every a in history {
    every b in history { are_comparable(a.price, b.price) }
  }
}

spec fn share_no_slot(runs: [List<Sighting>]) -> Bool {
  every i, one in runs {
    every j, other in runs {
      i == j or every a in one {
        every b in other { a.slot != b.slot }
      }
    }
  }
}

spec fn are_runs_of(runs: [List<Sighting>], history: [Sighting]) -> Bool {
  share_no_slot(runs) and every run in runs {
    not run.is_empty() and is_rising(run) and every seen in run { history.has(seen) }
  }
}

spec fn is_track_of(track: Track, product: Text, run: [Sighting]) -> Bool {
  track.product == product
    and track.points.size == run.size
    and run.size >= 2
    and every at, point in track.points {
      point.slot == run[at].slot and point.won == run[at].price.won
    }
}

proof fn own_tracks_are_right(
  window: [WeekPrices],
  product: Text,
  history: [Sighting],
  runs: [List<Sighting>],
  own: [Track],
) {
  require are_seen_in(history, product, window), are_runs_of(runs, history)
  require every slot, week in window { not week.prices.has(product) or has_slot(history, slot) }
  require if is_steady(history) and not history.is_empty() { runs.size == 1 and runs[0] == history }
  require every track in own {
    any run in runs { is_track_of(track, product, run) }
  }

  require every run in runs {
    run.size < 2 or any track in own { is_track_of(track, product, run) }
  }

  claim every track in own { track.product == product and is_drawn_from(track, window) }
  claim is_lined_up(product, window, own)
}

proof fn seen_twice(track: Track, window: [WeekPrices]) {
  require is_drawn_from(track, window)
  claim weeks_seen(track.product, window) >= 2
}
