// Turns sales into weights, and finds the cap that keeps one hit from setting the index.

// What a product sold in a week, in won. Each day's amount fits in 64 bits, but their sum may not.
pub type Sales = i128 where 0 <= it <= 7 * 0x7fff_ffff_ffff_ffff

// A weight is a count of tiny parts of a won, so that equal weights stay equal and the cap is met
// exactly. Every number up to 16 divides this, so a mean in the default window isn't rounded.
pub const parts_per_won = 720_720_000
pub type Weight = i128 where it >= 0

// Returns the mean over the older half of a product's weeks, which are given oldest first. The
// newer half is left out, or a promotion would inflate its own weight and the index would drift.
pub fn weight_from(sales: [Sales]) -> Weight {
  if sales.is_empty() { return 0 }
  older = sales[..(sales.size + 1) / 2]
  older.sum(won => i128(won)) * parts_per_won / older.size
}

// Returns the largest weight that's at most 1/`fewest` of the links' total, once they're cut to it.
pub fn cap_for(links: [Weight], fewest: Int) -> Weight {
  require 1 <= fewest <= links.size

  // Each link that's cut takes up one of the `fewest` parts, and the rest share the others.
  rising = links.sorted()
  var uncut = links.sum(weight => i128(weight)), parts = fewest
  for heaviest in reverse rising {
    if heaviest * parts <= uncut { break }
    uncut -= heaviest
    parts -= 1
  }

  uncut / parts
}
