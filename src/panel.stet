// Lines up each product's prices over a window of weeks, so that it can be compared with itself.
part proofs/panel

import time { Date }
import ./history { Screen, is_no_jump, is_sound_source, is_steady, steps_of }
import ./screening { Won }
import ./weights { Member, Weight, Weighting, weight_in, weight_of }
import ./window { Sighting, WeekPrices, histories, is_history_of, weeks_seen }

// A price counts at the level `ln(won) + offset`. One that's set aside gets the offset that keeps
// it at the level before, and the prices that are measured from it share that. These are by week
// and then product, and a missing product's is 0.
pub type Offsets = Map<Date, Map<Text, F64>>

// `slot` is the week's position in the window. Points of the same `run` are comparable.
pub data Point { slot: Size, won: Won, offset: F64, run: Size }

// All of one product's prices, oldest first. The weight is the product's, before any cap.
pub data Track { product: Text, weight: Weight, points: List<Point> }

// `jumped` names the products whose newest price is set aside. `offsets` has every week's.
pub type Panel {
  pub readonly slots: Size,
  pub readonly tracks: List<Track>,
  pub readonly jumped: List<Text>,
  pub readonly offsets: Offsets,
}
  // A product's only price is neither fitted nor counted as a link.
  claim every track in @tracks { track.points.size >= 2 }

// The track has the product's own prices, from two weeks or more, and at most one from each.
pub spec fn is_drawn_from(track: Track, window: [WeekPrices]) -> Bool {
  points = track.points
  points.size >= 2
    and (every at in 1..points.size { points[at - 1].slot < points[at].slot })
    and every point in points {
      point.slot < window.size
        and window[point.slot].prices.get(track.product) is some(price)
        and price.won == point.won
    }
}

pub spec fn is_weighed(track: Track, window: [WeekPrices], weighting: Weighting) -> Bool {
  track.weight > 0 and track.weight == weight_in(track.product, window, weighting)
}

// Each price starts a run, or has the run of an earlier one that it's no jump from.
spec fn has_no_jump(track: Track, window: [WeekPrices]) -> Bool {
  every at, point in track.points {
    point.run == at or any earlier in track.points[..at] {
      earlier.run == point.run
        and window.get(earlier.slot)?.prices.get(track.product) is some(was)
        and window.get(point.slot)?.prices.get(track.product) is some(now)
        and is_sound_source(was, now)
    }
  }
}

spec fn Track.covers(self, slot: Int) -> Bool {
  any point in @points { point.slot == slot }
}

spec fn are_separate(tracks: [Track]) -> Bool { tracks.all_distinct(track => track.product) }

pub spec fn never_jumps(product: Text, window: [WeekPrices]) -> Bool {
  every one in window {
    every other in window {
      if one.prices.get(product) is some(a) and other.prices.get(product) is some(b) {
        is_no_jump(a, b)
      }
    }
  }
}

// If the product has prices in two weeks, they're all on its track, and in one run if it never
// jumps.
spec fn is_lined_up(product: Text, window: [WeekPrices], tracks: [Track]) -> Bool {
  every late in 0..window.size {
    every early in 0..late {
      if window[early].prices.has(product) and window[late].prices.has(product) {
        any track in tracks {
          track.product == product
            and track.covers(early)
            and track.covers(late)
            and (not never_jumps(product, window) or every point in track.points { point.run == 0 })
        }
      }
    }
  }
}

// A product that weighs nothing gets no track, so it's neither fitted nor counted as a link. Weeks
// in `saved` keep their offsets, or a level could change as the window moves, and the index drift.
pub fn Panel.new(
  window: [WeekPrices],
  weighting: Weighting = :equal,
  saved: Offsets = Map(),
  screen: Screen = :lasting_slips,
) -> Panel {
  // A product that's seen in only one week is on no track, and the fit reads nothing else.
  claim every track in result.tracks { weeks_seen(track.product, window) >= 2 } by {
    seen_twice(track, window)
  }

  // No run crosses a jump, except from a price that an earlier build saved.
  claim every track in result.tracks { has_no_jump(track, window) }

  claim result.slots == window.size
  claim every track in result.tracks { is_drawn_from(track, window) }
  claim are_separate(result.tracks)
  claim every track in result.tracks { is_weighed(track, window, weighting) }
  claim every product: Text {
    weight_in(product, window, weighting) == 0 or is_lined_up(product, window, result.tracks)
  }

  var tracks = List<Track>(), jumped = List<Text>()
  var offsets: Offsets = Map.of(window, each => (each.week, Map()))
  saved_by_slot = window.map(each => saved.get(each.week))
  by_product = histories(window)
  for product, history in by_product {
    invariant every track in tracks {
      is_drawn_from(track, window) and has_no_jump(track, window) and not _rest.has(track.product)
    }

    invariant every done, _ in by_product {
      _rest.has(done)
        or weight_in(done, window, weighting) == 0
        or is_lined_up(done, window, tracks)
    }

    points = points_of(
      history,
      screen,
      slot => saved_by_slot[slot].map(week => week.get(product) else 0.0),
    )
    record_offsets(edit offsets, product, points, window)
    proof seen_once_is_lined_up(window, product, history, tracks)
    if points.size < 2 { continue }
    last = points[points.size - 1]
    if last.slot == window.size - 1 and last.run == points.size - 1 { jumped.push(product) }

    weight = weight_of(product, window, weighting)
    if weight == 0 { continue }
    track = Track { product, weight, points }
    proof track_is_right(window, history, track)
    tracks.push(track)
  }

  jumped.sort()
  Panel { slots: window.size, tracks, jumped, offsets }
}

// `saved` returns the product's offset in a slot, if that's settled already.
fn points_of(history: [Sighting], screen: Screen, saved: fn(Size) -> F64?) -> List<Point> {
  claim are_points_of(result, history)

  // A change counts only if it's no jump from the price that it's measured from.
  claim every at, point in result {
    saved(point.slot) is not none or point.run == at or any from in 0..at {
      is_sound_source(history[from].price, history[at].price)
        and identical(result[from].offset, point.offset)
    }
  }

  // A delivered price that comes back isn't set aside, and counts at a level that it had.
  claim every at, point in result {
    if saved(point.slot) is none and any was in result[..at] { was.won == point.won } {
      any was in result[..at] {
        was.won == point.won and was.run == point.run and identical(was.offset, point.offset)
      }
    }
  }

  var points = List<Point>()
  points.reserve(history.size)
  steps = steps_of(history, screen)
  for at, step in steps {
    invariant points.size == at and every done, point in points {
      point.slot == history[done].slot
        and point.won == history[done].price.won
        and point.run == steps[done].run
        and if saved(point.slot) is none and steps[done].source is some(from) {
          identical(points[from].offset, point.offset)
        }
    }

    (slot, won) = (history[at].slot, step.price.won)
    offset = saved(slot) else match (step.source, points.last()) {
      (some(from), _) => points[from].offset
      (none, some(last)) => last.offset + (F64(last.won) / F64(won)).ln()
      (none, none) => 0.0
    }

    points.push(Point { slot, won, offset, run: step.run })
  }

  points
}

fn record_offsets(edit offsets: Offsets, product: Text, points: [Point], window: [WeekPrices]) {
  for point in points {
    if point.offset == 0.0 { continue }
    offsets.get_or_insert(window[point.slot].week, Map())[product] = point.offset
  }
}

// The product has a price in a marked week before the newest.
pub spec fn was_priced(product: Text, window: [WeekPrices], is_marked: [Bool]) -> Bool {
  any slot in 0..min(window.size - 1, is_marked.size) {
    is_marked[slot] and window[slot].prices.has(product)
  }
}

// Counts the products that have comparable prices in the newest week and in a marked one.
pub fn Panel.links(self, is_marked: [Bool]) -> Size {
  require is_marked.size == @slots
  claim result == @tracks.count(track => is_linking(track, is_marked))

  @tracks.count(track => track.is_link(is_marked))
}

fn Track.is_link(self, is_marked: [Bool]) -> Bool {
  newest = is_marked.size - 1
  now = @points.last_where(point => point.slot == newest) else return false
  @points.any(point => point.slot < newest and is_marked[point.slot] and point.run == now.run)
}

pub fn Track.has_price_in(self, slot: Int) -> Bool { @points.any(point => point.slot == slot) }

// The total weight of the newest week's products in the fit.
pub spec fn week_total(tracks: [Track], newest: Int, cap: Weight) -> Int {
  tracks.sum(track => if track.covers(newest) { min(track.weight, cap) } else { 0 })
}

// Returns the newest week's products. The links among them are those that `links` counts.
pub fn Panel.members(self, is_marked: [Bool], anchor: Size) -> List<Member> {
  require is_marked.size == @slots

  var members = List<Member>()
  for track in @tracks {
    if not track.has_price_in(@slots - 1) { continue }
    members.push(Member {
      product: track.product,
      weight: track.weight,
      is_link: track.is_link(is_marked),
      is_in_anchor: track.has_price_in(anchor),
    })
  }

  members
}

// Says which weeks can be reached from the newest, if each has to share `fewest` products with the
// weeks reached so far. A week that not even one product reaches can't be compared with it.
pub fn Panel.connected(self, fewest: Int = 1) -> List<Bool> {
  var is_reached = List.filled_by(@slots, slot => slot == @slots - 1)
  loop {
    var shared = List.filled(@slots, 0)
    before = is_reached.count(reached => reached)
    for track in @tracks {
      if not track.points.any(point => is_reached[point.slot]) { continue }
      for point in track.points {
        shared[point.slot] += 1
        if shared[point.slot] >= fewest { is_reached[point.slot] = true }
      }
    }

    if is_reached.count(reached => reached) == before { return is_reached }
  }
}
