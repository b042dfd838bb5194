part of catalog

// Each view is of one group of the quotes.
spec fn are_views(quotes: [Quote], groups: [[Quote]], views: [Consensus]) -> Bool {
  groups.size == views.size and every at, own in groups {
    (every quote in own { quotes.has(quote) })
      and (if views[at].cost is some(cost) { spans(own, cost.delivered) and is_typical(cost, own) })
      and (if quotes_agree(own) { views[at].typos.is_empty() and views[at].cost is not none })
  }
}

proof fn views_within_quotes(quotes: [Quote], groups: [[Quote]], views: [Consensus]) {
  require are_views(quotes, groups, views)
  claim every view in views {
    if view.cost is some(cost) { spans(quotes, cost.delivered) }
  }

  claim if quotes_agree(quotes) {
    every view in views { view.typos.is_empty() and view.cost is not none }
  }
}

proof fn views_agree(quotes: [Quote], groups: [[Quote]], views: [Consensus]) {
  require are_views(quotes, groups, views), quotes_agree(quotes)
  claim every a in views {
    every b in views {
      if a.cost is some(one) and b.cost is some(other) { agree(one, other) }
    }
  }

  prove every i in 0..views.size {
    every j in 0..views.size {
      if views[i].cost is some(one) and views[j].cost is some(other) { agree(one, other) }
    }
  } by {
    if views[i].cost is some(one) and views[j].cost is some(other) {
      typical_costs_agree(quotes, groups[i], groups[j], one, other)
    }
  }
}

proof fn typical_costs_agree(quotes: [Quote], first: [Quote], second: [Quote], a: Cost, b: Cost) {
  require quotes_agree(quotes), is_typical(a, first), is_typical(b, second)
  require every quote in first { quotes.has(quote) }
  require every quote in second { quotes.has(quote) }
  claim agree(a, b)
}
