part of weights

proof fn wait_is_skipped(product: Text, wait: [WeekPrices], rest: [WeekPrices]) {
  require every week in wait { not has_sale(product, week) }
  claim weight_after_wait(product, wait + rest) == weight_after_wait(product, rest)

  if wait.size > 0 { wait_is_skipped(product, wait[1..], rest) }
}

proof fn wait_ends_at_first_sale(product: Text, window: [WeekPrices]) {
  require window.size > 0

  spec first_sale = window[..window.size - 1].find_where(week => has_sale(product, week))
  claim weight_after_wait(product, window)
    == if first_sale is some(slot) { older_mean(sales_in(product, window[slot..])) } else { 0 }
}

proof fn own_sales_end_no_wait(
  product: Text,
  earlier: [WeekPrices],
  newest: WeekPrices,
  other: WeekPrices,
) {
  require identical(newest.prices, other.prices)
  claim weight_after_wait(product, earlier + [newest])
    == weight_after_wait(product, earlier + [other])

  if earlier.size > 0 { own_sales_end_no_wait(product, earlier[1..], newest, other) }
}

// The heaviest `fewest - parts` links are over the cap, and the others aren't.
proof fn cap_is_largest(links: [Weight], rising: [Weight], fewest: Int, parts: Int, cap: Int) {
  spec kept = rising.size - (fewest - parts)

  require is_permutation(links, rising), rising.is_sorted(), 1 <= parts <= fewest <= rising.size
  require cap * parts <= rising[..kept].sum() < (cap + 1) * parts
  require rising[kept - 1] <= cap and (kept == rising.size or rising[kept] > cap)

  claim cap * fewest <= total_cut_to(cap, links)
  claim every larger: Weight {
    larger <= cap or larger * fewest > total_cut_to(larger, links)
  } by {
    split_total(links, rising, kept, larger)
  }

  split_total(links, rising, kept, cap)
}

// Cutting just the links from `kept` on leaves at least the real total, and exactly that if they're
// the ones over the cap.
proof fn split_total(links: [Weight], rising: [Weight], kept: Int, cap: Int) {
  require is_permutation(links, rising), 0 <= kept <= rising.size, cap >= 0

  spec total = rising[..kept].sum() + (rising.size - kept) * cap
  claim total_cut_to(cap, links) <= total
  claim if every at, weight in rising { (at < kept) == (weight <= cap) } {
    total_cut_to(cap, links) == total
  }

  // The total is split into the links that are kept whole and those that are cut.
  spec (light, heavy) = (rising[..kept], rising[kept..])
  prove rising == light + heavy
  sum_join(light, heavy, weight => if weight < cap { weight } else { cap })
  prove total_cut_to(cap, heavy) <= heavy.size * cap

  prove if every weight in light { weight <= cap } { total_cut_to(cap, light) == light.sum() }
}

proof fn links_fill_total(members: [Member], cap: Weight) {
  require every member in members { not member.is_link or member.weight >= cap }
  claim members.count(member => member.is_link) * cap <= capped_total(members, cap)
}
