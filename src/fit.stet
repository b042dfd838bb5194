// Fits  log price = product effect + week effect  by least squares.
//
// Subtracting each product's own mean removes the product effects. That leaves one equation for
// each week, however many products there are.
import ./linear { solve }
import ./panel { Panel, Track }

// A track's part in a fitted change. The contributions add up to the change. An influence is how
// far the track moved it by straying from the week effects, so those add up to zero, and their
// spread shows how far the change depends on the products on offer.
pub data Share { product: Text, contribution: F64, influence: F64 }

pub data Comparison { log_change: F64, shares: List<Share> }

// Adds up one part of the shares by product, since a product can have several tracks.
pub fn Comparison.by_product(self, amount: fn(Share) -> F64) -> Map<Text, F64> {
  var totals = Map<Text, F64>()
  for share in @shares { totals.get_or_insert(share.product, 0.0) += amount(share) }
  totals
}

// Estimates the change in prices from the week in slot `anchor` to the newest week. The two have to
// be connected.
pub fn compare(panel: Panel, anchor: Size) -> Comparison {
  require anchor < panel.slots - 1

  is_connected = panel.connected()
  if not is_connected[anchor] { panic("the anchor is connected to the newest week") }
  tracks = panel.tracks.filter(track => is_connected[track.points[0].slot])
  newest = panel.slots - 1

  var equations = Equations.new(tracks, panel.slots)
  for slot, connected in is_connected {
    if slot == anchor or not connected { equations.pin_to_zero(slot) }
  }

  week_effects = solve(equations.matrix, equations.targets)

  // The newest week's effect is a weighted sum of the targets, by this row of the inverse matrix.
  unit = List.filled_by(panel.slots, slot => if slot == newest { 1.0 } else { 0.0 })
  week_weights = solve(equations.matrix, unit)

  on_sale = F64(tracks.count(track => track.points.any(point => point.slot == newest)))
  shares = tracks.map(track => Share {
    product: track.product,
    contribution: own_change(track, week_effects, anchor) / on_sale,
    influence: influence_of(track, week_effects, week_weights),
  })

  Comparison { log_change: week_effects[newest], shares }
}

// The normal equations for the week effects.
type Equations { matrix: List<List<F64>>, targets: List<F64> }

fn Equations.new(tracks: [Track], slots: Size) -> Equations {
  var matrix = List.filled(slots, List.filled(slots, 0.0)), targets = List.filled(slots, 0.0)
  for track in tracks {
    logs = log_prices(track)
    fraction = 1.0 / F64(logs.size)
    mean = logs.sum() * fraction
    for at, point in track.points {
      targets[point.slot] += logs[at] - mean
      edit row = matrix[point.slot]
      row[point.slot] += 1.0
      for other in track.points { row[other.slot] -= fraction }
    }
  }

  Equations { matrix, targets }
}

fn Equations.pin_to_zero(edit self, slot: Size) {
  for other in 0..@targets.size {
    @matrix[slot][other] = 0.0
    @matrix[other][slot] = 0.0
  }

  @matrix[slot][slot] = 1.0
  @targets[slot] = 0.0
}

// These are relative to the first price, so a price that never moves gives exact zeros.
fn log_prices(track: Track) -> List<F64> {
  first = F64(track.points[0].won)
  track.points.map(point => (F64(point.won) / first).ln())
}

// The change in the log price from the anchor, whose effect is zero, to the newest week. The price
// that the fit expects in the anchor week stands in for a missing one. So a product that leaves
// counts only by how far it was off the trend, and one that's in neither week doesn't count.
fn own_change(track: Track, week_effects: [F64], anchor: Size) -> F64 {
  logs = log_prices(track)
  expected = (logs.sum() - track.points.sum(point => week_effects[point.slot])) / F64(logs.size)
  var was = expected, now = expected
  for at, point in track.points {
    if point.slot == anchor { was = logs[at] }
    if point.slot == week_effects.size - 1 { now = logs[at] }
  }

  now - was
}

fn influence_of(track: Track, week_effects: [F64], week_weights: [F64]) -> F64 {
  logs = log_prices(track)
  mean_weight = track.points.sum(point => week_weights[point.slot]) / F64(logs.size)
  var influence = 0.0
  for at, point in track.points {
    influence += (week_weights[point.slot] - mean_weight) * (logs[at] - week_effects[point.slot])
  }

  influence
}
