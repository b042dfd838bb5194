part of panel

proof fn seen_twice(track: Track, window: [WeekPrices]) {
  require is_drawn_from(track, window)
  claim weeks_seen(track.product, window) >= 2
}

pub spec fn is_linking(track: Track, is_marked: [Bool]) -> Bool {
  newest = is_marked.size - 1
  track.points.last_where(point => point.slot == newest) is some(now)
    and any point in track.points {
      point.slot < newest and is_marked[point.slot] and point.run == now.run
    }
}

// Ties the count of linking tracks to the products in the window, given what Panel.new claims.
pub proof fn links_count_products(
  tracks: [Track],
  window: [WeekPrices],
  weighting: Weighting,
  is_marked: [Bool],
  may_link: fn(Text) -> Bool,
) {
  require window.size > 0, is_marked.size == window.size, are_separate(tracks)
  require every track in tracks { is_drawn_from(track, window) }
  require every track in tracks { is_weighed(track, window, weighting) }
  require every product: Text {
    weight_in(product, window, weighting) == 0 or is_lined_up(product, window, tracks)
  }

  require every product: Text {
    may_link(product)
      == (weight_in(product, window, weighting) > 0 and was_priced(product, window, is_marked))
  }

  spec products = window[window.size - 1].prices.keys()
  spec links = tracks.count(track => is_linking(track, is_marked))
  claim links <= products.count(may_link)
  claim links >= products.count(product => may_link(product) and never_jumps(product, window))

  spec linking = tracks.filter(track => is_linking(track, is_marked))
  spec candidates = products.filter(may_link)
  spec steady = products.filter(product => may_link(product) and never_jumps(product, window))
  prove linking.all_distinct(track => track.product)
  prove every track in linking { candidates.has(track.product) } by {
    prove is_drawn_from(track, window) and is_linking(track, is_marked)
    prove window[window.size - 1].prices.has(track.product)
    prove products.has(track.product)
    prove was_priced(track.product, window, is_marked)
    prove may_link(track.product)
  }

  pigeonhole(linking, track => track.product, candidates)
  spec names = linking.map(track => track.product)
  prove every product in steady {
    any track in linking { track.product == product }
  }

  prove every product in steady { names.has(product) }
  prove products.all_distinct(product => product)
  filter_keeps_distinct(products, product => may_link(product) and never_jumps(product, window))
  pigeonhole(steady, product => product, names)
}

proof fn filter_keeps_distinct(names: [Text], keep: fn(Text) -> Bool) {
  require names.all_distinct(name => name)
  claim names.filter(keep).all_distinct(name => name)
}
