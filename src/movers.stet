// Names the products that moved the index most in a week.
import ./fit { Comparison }

const movers_kept = 5

// A product's part in the week's change, in percentage points.
pub data Mover { product: Text, points: F64 }

pub fn top_movers(comparison: Comparison) -> List<Mover> {
  // With this scale, all the products' points add up to the percentage change and not to its log.
  change = comparison.log_change
  scale = if change == 0.0 { 100.0 } else { 100.0 * change.expm1() / change }

  var movers = comparison
    .by_product(each => each.contribution * scale)
    .map((product, points) => Mover { product, points })

  // A product that has no bearing on the change can still get a rounding error's worth.
  movers.retain(mover => mover.points.abs() > 1e-9)
  movers.sort_by(mover => (-mover.points.abs(), mover.product[..]))
  movers.truncate(movers_kept)
  movers
}
