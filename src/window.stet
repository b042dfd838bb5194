// The weeks that a fit looks at, and each product's prices in them.
import time { Date }
import ./catalog { Price }
import ./sales { Sales }

// Only a weighted series has `sales`, and only for products with a price. A missing one sold none.
pub data WeekPrices { week: Date, prices: Map<Text, Price>, sales: Map<Text, Sales> = Map() }

// `slot` is the week's position in the window.
pub data Sighting { slot: Size, price: read Price }

pub fn WeekPrices.sales_if_priced(self, product: Text) -> Sales? {
  if @prices.has(product) { @sales.get(product) else 0 } else { none }
}

pub spec fn weeks_seen(product: Text, window: [WeekPrices]) -> Int {
  window.count(week => week.prices.has(product))
}

// Returns each product's prices, oldest first.
pub fn histories(window: [WeekPrices]) -> Map<Text, List<Sighting>> {
  claim every product, history in result {
    is_rising(history) and are_seen_in(history, product, window)
  }

  claim every slot, week in window {
    every product, _ in week.prices {
      result.get(product) is some(history) and has_slot(history, slot)
    }
  }

  var by_product = Map<Text, List<Sighting>>()
  for slot, week in window {
    invariant every product, history in by_product {
      is_rising(history)
        and are_seen_in(history, product, window)
        and every seen in history { seen.slot < slot }
    }

    invariant every done in 0..slot {
      every product, _ in window[done].prices {
        by_product.get(product) is some(history) and has_slot(history, done)
      }
    }

    for product, price in week.prices {
      invariant every name, history in by_product {
        is_rising(history) and are_seen_in(history, name, window)
      }

      invariant every name, history in by_product {
        every seen in history {
          seen.slot < slot or (seen.slot == slot and not _rest.has(name))
        }
      }

      invariant every done in 0..slot {
        every name, _ in window[done].prices {
          by_product.get(name) is some(history) and has_slot(history, done)
        }
      }

      invariant every name, _ in week.prices {
        _rest.has(name) or (by_product.get(name) is some(history) and has_slot(history, slot))
      }

      by_product.get_or_insert(product, []).push(Sighting { slot, price })
    }
  }

  by_product
}

pub spec fn is_history_of(history: [Sighting], product: Text, window: [WeekPrices]) -> Bool {
  is_rising(history)
    and are_seen_in(history, product, window)
    and every slot, week in window { not week.prices.has(product) or has_slot(history, slot) }
}

spec fn is_rising(history: [Sighting]) -> Bool {
  every late in 0..history.size {
    every early in 0..late { history[early].slot < history[late].slot }
  }
}

spec fn has_slot(history: [Sighting], slot: Int) -> Bool {
  any seen in history { seen.slot == slot }
}

spec fn are_seen_in(history: [Sighting], product: Text, window: [WeekPrices]) -> Bool {
  every seen in history {
    seen.slot < window.size
      and window[seen.slot].prices.get(product) is some(price)
      and price == seen.price
  }
}
