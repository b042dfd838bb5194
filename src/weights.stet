// Turns sales into weights, and finds the cap that keeps one hit from setting the index.
import ./sales { Sales }

// A weight is a count of tiny parts of a won, so that equal weights stay equal and the cap is met
// exactly. Every number up to 16 divides this, so a mean in the default window isn't rounded.
pub const parts_per_won = 720_720_000
pub type Weight = i128 where it >= 0

// The count of weeks is rounded up, and the mean down.
pub spec fn older_mean(sales: [Sales]) -> Int {
  count = sales.size - sales.size / 2
  if count == 0 { 0 } else { sales[..count].sum() * parts_per_won / count }
}

// Returns the mean over the older half of a product's weeks, which are given oldest first. The
// newer half is left out, or a promotion would inflate its own weight and the index would drift.
pub fn weight_from(sales: [Sales]) -> Weight {
  claim result == older_mean(sales)

  if sales.is_empty() { return 0 }
  older = sales[..(sales.size + 1) / 2]
  older.sum(won => i128(won)) * parts_per_won / older.size
}

pub spec fn total_cut_to(cap: Int, weights: [Weight]) -> Int {
  weights.sum(weight => if weight < cap { weight } else { cap })
}

// Returns the largest weight that's at most 1/`fewest` of the links' total, once they're cut to it.
pub fn cap_for(links: [Weight], fewest: Int) -> Weight {
  require 1 <= fewest <= links.size
  claim result * fewest <= total_cut_to(result, links)
  claim every larger: Weight {
    larger <= result or larger * fewest > total_cut_to(larger, links)
  }

  // No link is cut to nothing.
  claim any link in links { link <= result }

  // Each link that's cut takes up one of the `fewest` parts, and the rest share the others.
  rising = links.sorted()
  var uncut = links.sum(weight => i128(weight)), parts = fewest
  for at, heaviest in reverse rising {
    invariant parts == fewest - (rising.size - at) and parts >= 1
    invariant uncut == rising[..at].sum()
    invariant at == rising.size or rising[at] * parts > uncut

    if heaviest * parts <= uncut { break }
    uncut -= heaviest
    parts -= 1
  }

  proof cap_is_largest(links, rising, fewest, parts, uncut / parts)
  uncut / parts
}

// The heaviest `fewest - parts` links are over the cap, and the others aren't.
proof fn cap_is_largest(links: [Weight], rising: [Weight], fewest: Int, parts: Int, cap: Int) {
  spec kept = rising.size - (fewest - parts)

  require is_permutation(links, rising), rising.is_sorted(), 1 <= parts <= fewest <= rising.size
  require cap * parts <= rising[..kept].sum() < (cap + 1) * parts
  require rising[kept - 1] <= cap and (kept == rising.size or rising[kept] > cap)

  claim cap * fewest <= total_cut_to(cap, links)
  claim every larger: Weight {
    larger <= cap or larger * fewest > total_cut_to(larger, links)
  } by {
    split_total(links, rising, kept, larger)
  }

  split_total(links, rising, kept, cap)
}

// Cutting just the links from `kept` on leaves at least the real total, and exactly that if they're
// the ones over the cap.
proof fn split_total(links: [Weight], rising: [Weight], kept: Int, cap: Int) {
  require is_permutation(links, rising), 0 <= kept <= rising.size, cap >= 0

  spec total = rising[..kept].sum() + (rising.size - kept) * cap
  claim total_cut_to(cap, links) <= total
  claim if every at, weight in rising { (at < kept) == (weight <= cap) } {
    total_cut_to(cap, links) == total
  }

  // The total is split into the links that are kept whole and those that are cut.
  spec (light, heavy) = (rising[..kept], rising[kept..])
  prove rising == light + heavy
  sum_join(light, heavy, weight => if weight < cap { weight } else { cap })
  prove total_cut_to(cap, heavy) <= heavy.size * cap

  prove if every weight in light { weight <= cap } { total_cut_to(cap, light) == light.sum() }
}
