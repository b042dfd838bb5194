// Reduces several prices for the same thing to one, leaving out likely typing errors.
part proofs/screening

pub type Won = Int where it >= 1
pub type Fee = Int where it >= 0

// What a buyer pays, and how much of that is shipping.
pub data Cost { delivered: Won, shipping: Fee } where shipping < delivered

// The price before shipping, as the seller typed it.
pub fn Cost.price(self) -> Won { @delivered - @shipping }

// An extra or a missing digit changes a price about tenfold. Three is halfway there on a log scale,
// and well beyond a half-price sale.
pub const typo_ratio = 3

pub data Consensus { cost: Cost?, typos: List<Cost> }

pub fn are_close(a: Won, b: Won) -> Bool {
  claim result == (a <= 3 * b and b <= 3 * a)

  i128(max(a, b)) <= i128(min(a, b)) * typo_ratio
}

// Shipping can hide a slip in a cheap product's price, so this looks at the prices before shipping.
// But some sellers put the shipping in the price, so a gap is fine if shipping makes up half of it.
fn look_mistyped(a: Cost, b: Cost) -> Bool {
  not are_close(a.price(), b.price())
    and (a.delivered - b.delivered).abs() > (a.price() - b.price()).abs() / 2
}

// Returns the two middle costs by an amount, lower first. They're the same one if the count is odd.
inline fn middle_pair(costs: [Cost], amount: fn(Cost) -> Won) -> (Cost, Cost)? {
  claim (result is none) == costs.is_empty()
  claim if result is some((low, high)) {
    amount(low) <= amount(high) and costs.has(low) and costs.has(high)
  }

  claim every odd in 0..costs.size {
    if result is some((low, high)) and costs.size >= 3 {
      others_span(costs, odd, amount, amount(low), amount(high))
    }
  } by {
    if costs.size >= 3 { middle_is_inner(costs, costs.sorted_by(amount), amount, odd) }
  }

  if costs.is_empty() { return none }
  rising = costs.sorted_by(amount)
  (rising[(rising.size - 1) / 2], rising[rising.size / 2])
}

fn median(costs: [Cost]) -> Cost? {
  claim (result is none) == costs.is_empty()
  claim if result is some(middle) {
    (any cost in costs { cost.delivered <= middle.delivered })
      and (any cost in costs { cost.delivered >= middle.delivered })
  }

  claim if result is some(middle) {
    every other: Cost {
      agree(other, middle) or any cost in costs { not agree(other, cost) }
    }
  }

  claim every odd in 0..costs.size {
    if result is some(middle) and costs.size >= 3 {
      others_span(costs, odd, cost => cost.delivered, middle.delivered, middle.delivered)
    }
  }

  (low, high) = try middle_pair(costs, cost => cost.delivered)
  Cost {
    delivered: midpoint(low.delivered, high.delivered),
    shipping: midpoint(low.shipping, high.shipping),
  }
}

fn midpoint(a: Fee, b: Fee) -> Fee { min(a, b) + (a - b).abs() / 2 }

// What each cost is judged by: the median with shipping, and the two middle ones without it.
type Middle { delivered: Won, cheaper: Cost, dearer: Cost }

// Returns none if the two middle costs are far apart, since nothing then says which half is right.
fn find_middle(costs: [Cost]) -> Middle? {
  claim if all_agree(costs) and not costs.is_empty() {
    result is some(middle) and every cost in costs { middle.admits(cost) }
  }

  claim every odd in 0..costs.size {
    if is_outvoted(costs, odd) {
      result is some(middle) and every at, cost in costs { at == odd or middle.admits(cost) }
    }
  }

  claim every odd in 0..costs.size {
    if is_outvoted(costs, odd) and has_slipped(costs, odd) {
      result is some(middle) and not middle.admits(costs[odd])
    }
  }

  (low, high) = try middle_pair(costs, cost => cost.delivered)
  (cheaper, dearer) = try middle_pair(costs, cost => cost.price())
  if not are_close(low.delivered, high.delivered) or look_mistyped(cheaper, dearer) { return none }
  Middle { delivered: midpoint(low.delivered, high.delivered), cheaper, dearer }
}

fn Middle.admits(self, cost: Cost) -> Bool {
  are_close(cost.delivered, @delivered)
    and not (look_mistyped(cost, @cheaper) and look_mistyped(cost, @dearer))
}

// Neither is more than three times the other, with shipping or without it.
pub spec fn agree(a: Cost, b: Cost) -> Bool {
  a.delivered <= 3 * b.delivered
    and b.delivered <= 3 * a.delivered
    and a.delivered - a.shipping <= 3 * (b.delivered - b.shipping)
    and b.delivered - b.shipping <= 3 * (a.delivered - a.shipping)
}

pub spec fn all_agree(costs: [Cost]) -> Bool {
  every a in costs {
    every b in costs { agree(a, b) }
  }
}

// There are two costs or more besides the one at `odd`, and they agree with each other.
spec fn is_outvoted(costs: [Cost], odd: Int) -> Bool {
  costs.size >= 3 and every i, a in costs {
    every j, b in costs { i == odd or j == odd or agree(a, b) }
  }
}

// The cost at `odd` has the same shipping as the others, and a price over three times from each.
spec fn has_slipped(costs: [Cost], odd: Int) -> Bool {
  typed = costs.get(odd) else return false
  every at, cost in costs {
    at == odd
      or (cost.shipping == typed.shipping
        and (cost.price() > 3 * typed.price() or typed.price() > 3 * cost.price()))
  }
}

// Besides the cost at `odd`, one has an amount of `low` or less, and one of `high` or more.
spec fn others_span(costs: [Cost], odd: Int, amount: fn(Cost) -> Won, low: Int, high: Int) -> Bool {
  (any at, cost in costs { at != odd and amount(cost) <= low })
    and (any at, cost in costs { at != odd and amount(cost) >= high })
}

// Returns the median of the costs that are close to the middle, and the others as typos.
pub fn consensus(costs: [Cost]) -> Consensus {
  // The price is within the range of those that passed the screen.
  claim if result.cost is some(agreed) {
    (any cost in costs {
      cost.delivered <= agreed.delivered and not result.typos.has(cost)
    })
      and (any cost in costs {
        cost.delivered >= agreed.delivered and not result.typos.has(cost)
      })
  }

  // Prices that agree with each other, with shipping and without, are never thrown out.
  claim if all_agree(costs) {
    result.typos.is_empty() and (result.cost is none) == costs.is_empty()
  }

  // Whatever one cost says, others that outvote it are kept, and the price is within their range.
  claim every odd in 0..costs.size {
    if is_outvoted(costs, odd) {
      every at, cost in costs { at == odd or not result.typos.has(cost) }
    }
  }

  claim every odd in 0..costs.size {
    if is_outvoted(costs, odd) {
      result.cost is some(agreed)
        and others_span(costs, odd, cost => cost.delivered, agreed.delivered, agreed.delivered)
    }
  } by {
    if is_outvoted(costs, odd) and find_middle(costs) is some(middle) {
      if middle.admits(costs[odd]) { filter_all(costs, cost => middle.admits(cost)) }
    }
  }

  // Shipping doesn't hide a slip, however large the fee is.
  claim every odd in 0..costs.size {
    if is_outvoted(costs, odd) and has_slipped(costs, odd) { result.typos.has(costs[odd]) }
  }

  // What agrees with all the costs agrees with their median.
  claim if result.cost is some(agreed) {
    every other: Cost {
      agree(other, agreed) or any cost in costs { not agree(other, cost) }
    }
  }

  // This is only for speed, since most sellers list a product once a week.
  if costs is [only] { return Consensus { cost: only, typos: [] } }

  middle = find_middle(costs) else return Consensus { cost: none, typos: copy costs }
  Consensus {
    cost: median(costs.filter(cost => middle.admits(cost))),
    typos: costs.filter(cost => not middle.admits(cost)),
  }
}
