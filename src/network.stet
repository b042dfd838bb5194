// Finds the nodes' heights that best fit weighted steps between pairs of them, by least squares.
//
// Weights can be 10^20 apart, and then the subtractions in `linear.solve` lose the light ones
// altogether. This only ever adds weights, and takes weighted means of steps.

// `pulls[from][to]` is the total of weight × step, so `pulls[to][from]` is its negative.
pub type Network { weights: List<List<F64>>, pulls: List<List<F64>> }

pub fn Network.new(size: Size) -> Network {
  zeros = List.filled(size, List.filled(size, 0.0))
  Network { weights: zeros, pulls: zeros }
}

// Records that node `to` was seen to be `step` above node `from`.
pub fn Network.join(edit self, from: Size, to: Size, weight: F64, step: F64) {
  @add(from, to, weight, weight * step)
}

// Returns the same network with no steps, and a pull of one from `from` to `to`.
pub fn Network.with_unit_pull(self, from: Size, to: Size) -> Network {
  var pulled = Network { ..Network.new(@weights.size), weights: @weights }
  pulled.add(from, to, 0.0, 1.0)
  pulled
}

fn Network.add(edit self, from: Size, to: Size, weight: F64, pull: F64) {
  @weights[from][to] += weight
  @weights[to][from] += weight
  @pulls[from][to] += pull
  @pulls[to][from] -= pull
}

// Returns how far each node is above each other, as `result[from][to]`. That means nothing for two
// that aren't connected. Each pair is worked out, since a subtraction would lose a small rise.
pub fn rises(take network: Network) -> List<List<F64>> {
  size = network.weights.size

  // Each node in turn is replaced by steps between the later ones that it joined.
  for node in 0..size {
    (weights, pulls) = (copy network.weights[node], copy network.pulls[node])
    total = weights[node + 1..].sum()
    if total == 0.0 { continue }
    for from in node + 1..size {
      for to in from + 1..size {
        pull = weights[from] * pulls[to] - weights[to] * pulls[from]
        network.add(from, to, weights[from] * weights[to] / total, pull / total)
      }
    }
  }

  var found = List.filled(size, List.filled(size, 0.0))
  for node in reverse 0..size {
    weights = network.weights[node]
    total = weights[node + 1..].sum()
    if total == 0.0 { continue }
    for to in node + 1..size {
      var pull = network.pulls[node][node + 1..].sum()
      for through in node + 1..size { pull += weights[through] * found[through][to] }
      found[node][to] = pull / total
      found[to][node] = -pull / total
    }
  }

  found
}

test "steps that disagree meet at their weighted mean, however much heavier the others are" {
  var network = Network.new(5)
  network.join(0, 1, 1e20, 0.5)
  network.join(3, 4, 1e20, 0.25)
  network.join(1, 3, 1.0, 4.25)
  network.join(0, 4, 3.0, 1.0)
  expect (rises(network)[0][4] - 2.0).abs() < 1e-12
}
