// Fits  log level = product effect + week effect  by least squares, with a weight for each product.
//
// Subtracting each product's own mean removes the product effects. That leaves one equation for
// each week, however many products there are.
import ./levels { log_levels }
import ./linear { solve }
import ./network { Network, rises }
import ./panel { Panel, Track }
import ./weights { Weight }

// A track's part in a fitted change. The contributions add up to the change. An influence is how
// far the track moved it by straying from the week effects, so those add up to zero, and their
// spread shows how far the change depends on the products on offer.
pub data Attribution { product: Text, contribution: F64, influence: F64 }

pub data Comparison { log_change: F64, attributions: List<Attribution> }

pub fn Comparison.by_product(self, amount: fn(Attribution) -> F64) -> Map<Text, F64> {
  Map.of(@attributions, each => (each.product, amount(each)))
}

// Estimates the change in prices from the week in slot `anchor` to the newest week. The two have to
// be connected. Every weight is cut to `cap`.
pub fn compare(panel: Panel, anchor: Size, cap: Weight = 1) -> Comparison {
  require anchor < panel.slots - 1, cap > 0

  is_connected = panel.connected()
  if not is_connected[anchor] { panic("the anchor is connected to the newest week") }
  tracks = panel.tracks.filter(track => is_connected[track.points[0].slot])
  newest = panel.slots - 1

  // With equal weights, every figure is the unweighted one down to the last bit.
  capped = tracks.map(track => min(track.weight, cap))
  heaviest = capped.max() else panic("a track connects the two weeks")
  weights = capped.map(weight => F64(weight) / F64(heaviest))
  Solution { week_effects, week_weights } = if capped.all(weight => weight == heaviest) {
    solve_unweighted(tracks, is_connected, anchor)
  } else {
    solve_weighted(tracks, weights, panel.slots, anchor)
  }

  var on_sale = 0.0
  for at, track in tracks {
    if track.has_price_in(newest) { on_sale += weights[at] }
  }

  attributions = List.filled_by(tracks.size, at => {
    track = tracks[at]
    logs = log_levels(track.points)
    Attribution {
      product: track.product,
      contribution: weights[at] * own_change(track, logs, week_effects, anchor) / on_sale,
      influence: weights[at]
        * influence_of(track, logs, week_effects, week_weights[track.points[0].slot]),
    }
  })

  Comparison { log_change: week_effects[newest], attributions }
}

// The newest week's effect is a weighted sum of the equations' targets, by `week_weights`. Only
// their differences matter, so there's a row of them for each week, which is accurate near it.
data Solution { week_effects: List<F64>, week_weights: List<List<F64>> }

fn solve_unweighted(tracks: [Track], is_connected: [Bool], anchor: Size) -> Solution {
  slots = is_connected.size
  var equations = Equations.new(tracks, slots)
  for slot, connected in is_connected {
    if slot == anchor or not connected { equations.pin_to_zero(slot) }
  }

  unit = List.filled_by(slots, slot => if slot == slots - 1 { 1.0 } else { 0.0 })
  Solution {
    week_effects: solve(equations.matrix, equations.targets),
    week_weights: List.filled(slots, solve(equations.matrix, unit)),
  }
}

// A track's squared distances from its mean add up to its pairs' squared steps, over its length.
fn solve_weighted(tracks: [Track], weights: [F64], slots: Size, anchor: Size) -> Solution {
  var network = Network.new(slots)
  for at, track in tracks {
    logs = log_levels(track.points)
    weight = weights[at] / F64(logs.size)
    for late, to in track.points {
      for early, from in track.points[..late] {
        network.join(from.slot, to.slot, weight, logs[late] - logs[early])
      }
    }
  }

  week_weights = rises(network.with_unit_pull(anchor, slots - 1))
  Solution { week_effects: rises(network)[anchor], week_weights }
}

// The normal equations for the week effects, if all tracks weigh the same.
type Equations { matrix: List<List<F64>>, targets: List<F64> }

fn Equations.new(tracks: [Track], slots: Size) -> Equations {
  var matrix = List.filled(slots, List.filled(slots, 0.0)), targets = List.filled(slots, 0.0)
  for track in tracks {
    logs = log_levels(track.points)
    fraction = 1.0 / F64(logs.size)
    mean = logs.sum() * fraction
    for at, point in track.points {
      targets[point.slot] += logs[at] - mean
      edit row = matrix[point.slot]
      row[point.slot] += 1.0
      for other in track.points { row[other.slot] -= fraction }
    }
  }

  Equations { matrix, targets }
}

fn Equations.pin_to_zero(edit self, slot: Size) {
  for other in 0..@targets.size {
    @matrix[slot][other] = 0.0
    @matrix[other][slot] = 0.0
  }

  @matrix[slot][slot] = 1.0
  @targets[slot] = 0.0
}

// The change in the log level from the anchor, whose effect is zero, to the newest week. The price
// that the fit expects in the anchor week stands in for a missing one. So a product that leaves
// counts only by how far it was off the trend, and one that's in neither week doesn't count.
fn own_change(track: Track, logs: [F64], week_effects: [F64], anchor: Size) -> F64 {
  expected = (logs.sum() - track.points.sum(point => week_effects[point.slot])) / F64(logs.size)
  var was = expected, now = expected
  for at, point in track.points {
    if point.slot == anchor { was = logs[at] }
    if point.slot == week_effects.size - 1 { now = logs[at] }
  }

  now - was
}

fn influence_of(track: Track, logs: [F64], week_effects: [F64], week_weights: [F64]) -> F64 {
  mean_weight = track.points.sum(point => week_weights[point.slot]) / F64(logs.size)
  var influence = 0.0
  for at, point in track.points {
    influence += (week_weights[point.slot] - mean_weight) * (logs[at] - week_effects[point.slot])
  }

  influence
}
