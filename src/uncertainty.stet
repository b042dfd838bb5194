// Works out standard errors, clustered by product, from each product's influence on a figure.
import time { Date }
import ./fit { Comparison }

// What publishing a week added to each product's influence on the index.
pub data Shift { week: Date, by_product: Map<Text, F64> }

pub fn standard_error(influences: Map<Text, F64>) -> F64 {
  influences.values().sum(influence => influence * influence).sqrt()
}

pub fn influences_on_change(comparison: Comparison, links: Int) -> Map<Text, F64> {
  require links >= 2

  // This is the n / (n - 1) of a sample variance.
  correction = (F64(links) / F64(links - 1)).sqrt()
  comparison.by_product(each => each.influence * correction)
}

// The weeks after `since` have no part in the new index, so what they added is taken back.
pub fn Shift.new(
  week: Date,
  take by_product: Map<Text, F64>,
  since: Date,
  earlier: [Shift],
) -> Shift {
  for shift in earlier {
    if shift.week <= since { continue }
    for product, added in shift.by_product { by_product.get_or_insert(product, 0.0) -= added }
  }

  Shift { week, by_product }
}

// Adding up the weeks' variances would overstate the index's, since a sale that ends undoes the
// error that it caused. So each product's influences are added up before they're squared.
pub fn Shift.add_to(self, edit influences: Map<Text, F64>) {
  for product, added in @by_product { influences.get_or_insert(product, 0.0) += added }
}
