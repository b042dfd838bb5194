// The products that a fit compares with themselves, and how they link the window's weeks.
part proofs/panel

import ./levels { Levels, Point, are_levels_of, are_own_prices, cross_no_jump, never_jumps }
import ./weights { Member, Weight, Weighting, capped_total, weight_in, weight_of }
import ./window { WeekPrices, weeks_seen }

// All of one product's prices, oldest first. The weight is the product's, before any cap.
pub data Track { product: Text, weight: Weight, points: List<Point> }

pub type Panel { pub readonly slots: Size, pub readonly tracks: List<Track> }
  // A product's only price is neither fitted nor counted as a link.
  claim every track in @tracks { track.points.size >= 2 }

// The track has the product's own prices, from two weeks or more.
pub spec fn is_drawn_from(track: Track, window: [WeekPrices]) -> Bool {
  track.points.size >= 2 and are_own_prices(track.points, track.product, window)
}

pub spec fn is_weighed(track: Track, window: [WeekPrices], weighting: Weighting) -> Bool {
  track.weight > 0 and track.weight == weight_in(track.product, window, weighting)
}

pub spec fn Track.covers(self, slot: Int) -> Bool {
  any point in @points { point.slot == slot }
}

spec fn are_separate(tracks: [Track]) -> Bool { tracks.all_distinct(track => track.product) }

// If the product has prices in two weeks, they're all on its track, and in one run if it never
// jumps.
spec fn is_lined_up(product: Text, window: [WeekPrices], tracks: [Track]) -> Bool {
  every late in 0..window.size {
    every early in 0..late {
      if window[early].prices.has(product) and window[late].prices.has(product) {
        any track in tracks {
          track.product == product
            and track.covers(early)
            and track.covers(late)
            and (not never_jumps(product, window) or every point in track.points { point.run == 0 })
        }
      }
    }
  }
}

// A product that weighs nothing gets no track, so it's neither fitted nor counted as a link.
pub fn Panel.new(window: [WeekPrices], take levels: List<Levels>, weighting: Weighting) -> Panel {
  proved require are_levels_of(levels, window)

  // A product that's seen in only one week is on no track, and the fit reads nothing else.
  claim every track in result.tracks { weeks_seen(track.product, window) >= 2 } by {
    seen_twice(track, window)
  }

  // No run crosses a jump, except from a price that an earlier build saved.
  claim every track in result.tracks { cross_no_jump(track.points, track.product, window) }

  claim result.slots == window.size
  claim every track in result.tracks { is_drawn_from(track, window) }
  claim are_separate(result.tracks)
  claim every track in result.tracks { is_weighed(track, window, weighting) }
  claim every product: Text {
    weight_in(product, window, weighting) == 0 or is_lined_up(product, window, result.tracks)
  }

  var tracks = List<Track>()
  for at, own in take levels {
    invariant every track in tracks {
      is_drawn_from(track, window)
        and cross_no_jump(track.points, track.product, window)
        and any done in (old levels)[..at] { done.product == track.product }
    }

    invariant every done in (old levels)[..at] {
      weight_in(done.product, window, weighting) == 0 or is_lined_up(done.product, window, tracks)
    }

    Levels { product, points } = take own
    if points.size < 2 { continue }
    weight = weight_of(product, window, weighting)
    if weight > 0 { tracks.push(Track { product, weight, points }) }
  }

  Panel { slots: window.size, tracks }
}

// The product has a price in a marked week before the newest.
pub spec fn was_priced(product: Text, window: [WeekPrices], is_marked: [Bool]) -> Bool {
  any slot in 0..min(window.size - 1, is_marked.size) {
    is_marked[slot] and window[slot].prices.has(product)
  }
}

// Counts the products that have comparable prices in the newest week and in a marked one.
pub fn Panel.links(self, is_marked: [Bool]) -> Size {
  require is_marked.size == @slots
  claim result == @tracks.count(track => is_linking(track, is_marked))

  @tracks.count(track => track.is_link(is_marked))
}

fn Track.is_link(self, is_marked: [Bool]) -> Bool {
  newest = is_marked.size - 1
  now = @points.last_where(point => point.slot == newest) else return false
  @points.any(point => point.slot < newest and is_marked[point.slot] and point.run == now.run)
}

pub fn Track.has_price_in(self, slot: Int) -> Bool { @points.any(point => point.slot == slot) }

// The total weight of the newest week's products in the fit.
pub spec fn week_total(tracks: [Track], newest: Int, cap: Weight) -> Int {
  tracks.sum(track => if track.covers(newest) { min(track.weight, cap) } else { 0 })
}

// Returns the newest week's products. The links among them are those that `links` counts.
pub fn Panel.members(self, is_marked: [Bool], anchor: Size) -> List<Member> {
  require is_marked.size == @slots
  claim result.count(member => member.is_link)
    == @tracks.count(track => is_linking(track, is_marked))
  claim every cap: Weight {
    capped_total(result, cap) == week_total(@tracks, @slots - 1, cap)
  }

  claim every cap: Weight {
    capped_total(result.filter(member => member.is_in_anchor), cap)
      == week_total(@tracks.filter(track => track.covers(anchor)), @slots - 1, cap)
  }

  claim every member in result {
    any track in @tracks {
      track.product == member.product and track.weight == member.weight
    }
  }

  claim every track in @tracks {
    not is_linking(track, is_marked)
      or any member in result { member.is_link and member.weight == track.weight }
  }

  var members = List<Member>()
  for at, track in @tracks {
    invariant every cap: Weight {
      capped_total(members.filter(member => member.is_in_anchor), cap)
        == week_total(@tracks[..at].filter(done => done.covers(anchor)), @slots - 1, cap)
    }

    if not track.has_price_in(@slots - 1) { continue }
    members.push(Member {
      product: track.product,
      weight: track.weight,
      is_link: track.is_link(is_marked),
      is_in_anchor: track.has_price_in(anchor),
    })
  }

  members
}

// Says which weeks can be reached from the newest, if each has to share `fewest` products with the
// weeks reached so far. A week that not even one product reaches can't be compared with it.
pub fn Panel.connected(self, fewest: Int = 1) -> List<Bool> {
  var is_reached = List.filled_by(@slots, slot => slot == @slots - 1)
  loop {
    var shared = List.filled(@slots, 0)
    before = is_reached.count(reached => reached)
    for track in @tracks {
      if not track.points.any(point => is_reached[point.slot]) { continue }
      for point in track.points {
        shared[point.slot] += 1
        if shared[point.slot] >= fewest { is_reached[point.slot] = true }
      }
    }

    after = is_reached.count(reached => reached)
    if after == before or after == @slots { return is_reached }
  }
}
