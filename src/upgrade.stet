// Carries on a series that an earlier build saved.
part of series

// Brings the series up to date. This has to come just before a week is added, since it works out
// the levels for that week's window.
pub fn Series.upgrade(edit self, rules: Rules) {
  claim extends(@entries, old @entries)
  claim are_blank_if_few_links(@entries, old @entries.size, rules)

  @use_plain_names(rules)
  if @offsets.is_empty() and not @entries.is_empty() {
    @offsets = unsaved_offsets(@window.last_items(rules.window - 1))
  }
}

// Works out the offsets of weeks that were published by a build that saved none.
fn unsaved_offsets(weeks: [WeekPrices]) -> Offsets {
  levels = histories(weeks).map((product, history) => {
    Levels { product, points: points_of(history, trusting_steps(history), _ => none) }
  })

  offsets_of(levels, weeks)
}

// That build suspected no week, so a slip that lasted got in. It has to count here too, or its
// correction wouldn't take it out of the index.
fn trusting_steps(history: [Sighting]) -> List<Step> {
  claim are_steps_of(result, history)

  var steps = List<Step>()
  for seen in history {
    steps.push(Step { ..next_step(steps, seen.price), suspicion: :clear })
  }

  steps
}

// An earlier build saved products' names as they were typed. Published weeks keep that spelling.
fn Series.use_plain_names(edit self, rules: Rules) {
  claim extends(@entries, old @entries)
  claim are_blank_if_few_links(@entries, old @entries.size, rules)

  may_gain_base = @entries.is_empty()
    and @window.any(week => week.prices.any((product, _) => plain_form(product) != product))
  for edit week in @window {
    week.prices = by_plain_name(week.prices, preferred_price)
    week.sales = by_plain_name(week.sales, (one, other) => max(one, other))
  }

  @influences = by_plain_name(@influences, (one, other) => one + other)
  for edit shift in @shifts {
    shift.by_product = by_plain_name(shift.by_product, (one, other) => one + other)
  }

  for _, edit by_product in @offsets { by_product = by_plain_name(by_product, (one, _) => one) }

  // If only the spellings kept the series from starting, it starts where it would have.
  if not may_gain_base { return }
  saved_weeks = @window.split_off(0)
  for saved in take saved_weeks { _ = @take_in(saved, rules) }
}

fn by_plain_name<T: Plain>(saved: Map<Text, T>, merge: fn(T, T) -> T) -> Map<Text, T> {
  var merged = Map<Text, T>()
  for spelling, value in saved {
    name = plain_form(spelling)
    merged[name] = if merged.get(name) is some(earlier) { merge(earlier, value) } else { value }
  }

  merged
}

// The parts only break a tie, which would otherwise go by how the two names were spelled.
fn preferred_price(one: Price, other: Price) -> Price {
  claim result == one or result == other
  claim result.sellers == max(one.sellers, other.sellers)
  claim if one.sellers == other.sellers { result.won == min(one.won, other.won) }

  if rank(other) < rank(one) { other } else { one }
}

fn rank(price: Price) -> (Int, Int, List<Int>) {
  spans = [price.parts?.prices, price.parts?.fees].filter_map(span => span)
  (-price.sellers, price.won, spans.flat_map(span => [Int(span.least), Int(span.most)]))
}

// The builds that didn't save their weighting treated a new product like any other.
fn Series.weighting_used(self, rules: Rules) -> Weighting {
  if rules.weighted { @last_weighting else :from_first_price } else { :equal }
}
