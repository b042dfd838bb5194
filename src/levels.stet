// Works out the level that each price counts at. A price is measured from an earlier one of the
// same product, or else it's set aside and counts as unchanged.
part proofs/levels

import time { Date }
import ./catalog { Price }
import ./jumps { are_comparable, fee_returns_with_jump, is_near }
import ./lasting_slips { Suspicion, only_median_moved, suspicion_of }
import ./screening { Won, are_close }
import ./window { Sighting, WeekPrices, histories, is_history_of }

// A price counts at the level `ln(won) + offset`. One that's set aside gets the offset that keeps
// it at the level before, and the prices that are measured from it share that. These are by week
// and then product, and a missing product's is 0.
pub type Offsets = Map<Date, Map<Text, F64>>

// `slot` is the week's position in the window. Points of the same `run` are comparable.
pub data Point { slot: Size, won: Won, offset: F64, run: Size }

// All of one product's prices in the window, oldest first.
pub data Levels { product: Text, points: List<Point> }

// Weeks in `saved` keep their offsets, or a level could change as the window moves, and the index
// drift.
pub fn levels_in(window: [WeekPrices], saved: Offsets = Map()) -> List<Levels> {
  claim are_levels_of(result, window)

  saved_by_slot = window.map(each => saved.get(each.week))
  var levels = List<Levels>()
  by_product = histories(window)
  for product, history in by_product {
    invariant levels.all_distinct(own => own.product)
    invariant every own in levels { is_true_to(own, window) and not _rest.has(own.product) }
    invariant every done, _ in by_product {
      _rest.has(done) or any own in levels { own.product == done }
    }

    points = points_of(
      history,
      steps_of(history),
      slot => saved_by_slot[slot].map(week => week.get(product) else 0.0),
    )
    own = Levels { product, points }
    proof points_are_true(window, history, own)
    levels.push(own)
  }

  levels
}

// Every week is there, even if all its offsets are 0.
pub fn offsets_of(levels: [Levels], window: [WeekPrices]) -> Offsets {
  var offsets: Offsets = Map.of(window, each => (each.week, Map()))
  for own in levels {
    for point in own.points {
      if point.offset == 0.0 { continue }
      offsets.get_or_insert(window[point.slot].week, Map())[own.product] = point.offset
    }
  }

  offsets
}

// Names the products whose price in the window's newest week is set aside, in order.
pub fn newly_set_aside(levels: [Levels], window: [WeekPrices]) -> List<Text> {
  var products = List<Text>()
  for own in levels {
    [_, .., last] = own.points else continue
    if last.slot == window.size - 1 and last.run == own.points.size - 1 {
      products.push(own.product)
    }
  }

  products.sorted()
}

// These are relative to the first, so a price that never moves gives exact zeros.
pub fn log_levels(points: [Point]) -> List<F64> {
  first = points[0]
  points.map(point => (F64(point.won) / F64(first.won)).ln() + (point.offset - first.offset))
}

// `saved` returns the product's offset in a slot, if that's settled already.
pub fn points_of(history: [Sighting], steps: [Step], saved: fn(Size) -> F64?) -> List<Point> {
  proved require are_steps_of(steps, history)
  claim are_points_of(result, history)

  // A change counts only if it's no jump from the price that it's measured from.
  claim every at, point in result {
    saved(point.slot) is not none or point.run == at or any from in 0..at {
      is_sound_source(history[from].price, history[at].price)
        and identical(result[from].offset, point.offset)
    }
  }

  // A delivered price that comes back isn't set aside, and counts at a level that it had.
  claim every at, point in result {
    if saved(point.slot) is none and any was in result[..at] { was.won == point.won } {
      any was in result[..at] {
        was.won == point.won and was.run == point.run and identical(was.offset, point.offset)
      }
    }
  }

  var points = List<Point>()
  points.reserve(history.size)
  for at, step in steps {
    invariant points.size == at and every done, point in points {
      point.slot == history[done].slot
        and point.won == history[done].price.won
        and point.run == steps[done].run
        and if saved(point.slot) is none and steps[done].source is some(from) {
          identical(points[from].offset, point.offset)
        }
    }

    (slot, won) = (history[at].slot, step.price.won)
    offset = saved(slot) else match (step.source, points.last()) {
      (some(from), _) => points[from].offset
      (none, some(last)) => last.offset + (F64(last.won) / F64(won)).ln()
      (none, none) => 0.0
    }

    points.push(Point { slot, won, offset, run: step.run })
  }

  points
}

// `source` is the position of the price that this one is measured from. One that has none is the
// product's first or is set aside, and starts a run. `run` is the position of that start.
pub data Step { price: read Price, source: Size?, run: Size, suspicion: Suspicion }

fn steps_of(history: [Sighting]) -> List<Step> {
  claim are_steps_of(result, history)

  var steps = List<Step>()
  steps.reserve(history.size)
  for at, seen in history {
    invariant are_steps_of(steps, history[..at])

    steps.push(next_step(steps, seen.price))
  }

  steps
}

// A price joins a run that it's comparable with, or starts another. So we needn't know which side
// of a jump is the typo: it ends up alone, and the rest carry on.
pub fn next_step(earlier: [Step], price: read Price) -> Step {
  proved require every step in earlier { looks_back_to(step.suspicion, earlier) }
  claim result.price == price and looks_back_to(result.suspicion, earlier)
  claim if result.source is some(from) {
    from < earlier.size
      and is_sound_source(earlier[from].price, price)
      and result.run == earlier[from].run
  } else {
    result.run == earlier.size
  }

  // A delivered price that comes back is measured from itself, whatever came between.
  claim if any step in earlier { step.price.won == price.won } {
    result.source is some(from) and earlier[from].price.won == price.won
  }

  claim if every step in earlier { step.run == 0 and is_no_jump(step.price, price) } {
    result.run == 0
  }

  source = source_for(earlier, price)
  run = if source is some(from) { earlier[from].run } else { earlier.size }

  // A price that's set aside is judged by the one before it.
  suspicion = if earlier.get(source else (earlier.size - 1)) is some(was) {
    was.suspicion.next(was.price, price)
  } else {
    suspicion_of(price)
  }

  Step { price, source, run, suspicion }
}

fn source_for(earlier: [Step], price: Price) -> Size? {
  earlier.find_last_where(step => step.price.won == price.won)
    else run_to_join(earlier, price)
    else price_nearby(earlier, price)
}

// Returns the position of the run's last price. A price can be comparable with both sides of a
// jump, as free shipping is with any fee. A price that's alone is then the likely typo. Failing
// that, the smaller change is the safer to believe.
fn run_to_join(earlier: [Step], price: Price) -> Size? {
  // This is only for speed, since most products never jump.
  if not earlier.is_empty() and earlier.all(step => step.run == 0) and continues(earlier, price) {
    return earlier.size - 1
  }

  List
    .filled_by(earlier.size, at => at)
    .filter(at => ends_run(earlier, at) and continues(earlier[..at + 1], price))
    .max_by(at => (earlier[at].source is not none, nearness(earlier[at].price, price), at))
}

fn ends_run(steps: [Step], at: Size) -> Bool {
  steps[at + 1..].all(later => later.run != steps[at].run)
}

// Says whether the price can follow the last of the steps, in its run.
fn continues(steps: [Step], price: Price) -> Bool {
  last = steps[steps.size - 1]
  if last.suspicion.could_explain(last.price, price) { return false }
  if steps.last_where(step => step.run == last.run and has_fee(step.price)) is some(charged)
      and fee_returns_with_jump(charged.price, last.price, price) {
    return false
  }

  // The build that saved prices without their parts could take a slip for a price change. If the
  // run ends with one, the correction has to be let in too, or the index would keep the error.
  are_comparable(last.price, price)
    or (last.price.parts is none
      and are_close(last.price.won, price.won)
      and steps.any(step => step.run == last.run and are_comparable(step.price, price)))
}

// Returns the position of the nearest earlier price that this one has all but returned to.
fn price_nearby(earlier: [Step], price: Price) -> Size? {
  last_fees = earlier.last_where(step => has_fee(step.price))?.price.parts?.fees
  List
    .filled_by(earlier.size, at => at)
    .filter(
      at => is_near(earlier[at].price, price, last_fees)
        and not earlier[at].suspicion.could_explain(earlier[at].price, price)
    )
    .max_by(at => (nearness(earlier[at].price, price), at))
}

fn has_fee(price: Price) -> Bool { price.parts?.fees is not none }

fn nearness(a: Price, b: Price) -> F64 { F64(min(a.won, b.won)) / F64(max(a.won, b.won)) }
