// Reduces several prices for the same thing to one, leaving out likely typing errors.

pub type Won = Int where it >= 1

// An extra or a missing digit changes a price about tenfold. Three is halfway there on a log scale,
// and well beyond a half-price sale.
const typo_ratio = 3

pub data Consensus { price: Won?, typos: List<Won> }

pub fn are_close(a: Won, b: Won) -> Bool {
  claim result == (a <= 3 * b and b <= 3 * a)

  i128(max(a, b)) <= i128(min(a, b)) * typo_ratio
}

// Returns the two middle prices, lower first. They're the same one if the count is odd.
fn middle_pair(prices: [Won]) -> (Won, Won)? {
  claim (result is none) == prices.is_empty()
  claim if result is some((low, high)) { low <= high and prices.has(low) and prices.has(high) }

  if prices.is_empty() { return none }
  rising = prices.sorted()
  (rising[(rising.size - 1) / 2], rising[rising.size / 2])
}

// Returns the median of the prices that are close to the middle, and the others as typos. If the
// two middle prices are far apart, nothing says which half is right, so all of them are suspect.
pub fn consensus(prices: [Won]) -> Consensus {
  // The price is within the range of those that passed the screen.
  claim if result.price is some(agreed) {
    (any price in prices { price <= agreed and not result.typos.has(price) })
      and (any price in prices { price >= agreed and not result.typos.has(price) })
  }

  // Prices that agree with each other are never thrown out.
  claim if every a in prices {
    every b in prices { a <= 3 * b }
  } {
    result.typos.is_empty() and (result.price is none) == prices.is_empty()
  }

  (low, high) = middle_pair(prices) else return Consensus { price: none, typos: [] }
  if not are_close(low, high) { return Consensus { price: none, typos: copy prices } }

  middle = midpoint(low, high)
  plausible = prices.filter(price => are_close(price, middle))
  (lower, upper) = middle_pair(plausible) else panic("the middle prices are plausible")
  Consensus {
    price: midpoint(lower, upper),
    typos: prices.filter(price => not are_close(price, middle)),
  }
}

fn midpoint(low: Won, high: Won) -> Won { low + (high - low) / 2 }
