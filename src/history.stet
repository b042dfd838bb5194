// Decides which earlier price each of a product's prices is measured from, or that it's set aside.
import ./catalog { Price }
import ./jumps { are_comparable, fee_returns_with_jump, is_near }
import ./lasting_slips { Suspicion, only_median_moved, suspicion_of }
import ./screening { are_close }
import ./window { Sighting }

// `source` is the position of the price that this one is measured from. One that has none is the
// product's first or is set aside, and starts a run. `run` is the position of that start.
pub data Step { price: read Price, source: Size?, run: Size, suspicion: Suspicion }

// Earlier builds judged a price by its source alone, so a slip that was in both weeks got in.
pub type Screen = one_week_slips | lasting_slips

pub spec fn is_no_jump(a: Price, b: Price) -> Bool {
  are_comparable(a, b) and not only_median_moved(a, b)
}

pub spec fn is_steady(history: [Sighting]) -> Bool {
  every a in history {
    every b in history { is_no_jump(a.price, b.price) }
  }
}

// No price is measured across a jump, except from one that an earlier build saved.
pub spec fn is_sound_source(earlier: Price, later: Price) -> Bool {
  earlier.parts is none or are_comparable(earlier, later)
}

// A price joins a run that it's comparable with, or starts another. So we needn't know which side
// of a jump is the typo: it ends up alone, and the rest carry on.
pub fn steps_of(history: [Sighting], screen: Screen) -> List<Step> {
  claim result.size == history.size
  claim every at, step in result {
    step.price == history[at].price
      and if step.source is some(from) {
        from < at and is_sound_source(history[from].price, step.price)
      }
  }

  claim every at, step in result {
    step.run == if step.source is some(from) { result[from].run } else { at }
  }

  // A delivered price that comes back is measured from itself, whatever came between.
  claim every at, step in result {
    every before in 0..at {
      if history[before].price.won == step.price.won {
        step.source is some(from) and history[from].price.won == step.price.won
      }
    }
  }

  claim if is_steady(history) {
    every step in result { step.run == 0 }
  }

  var steps = List<Step>()
  steps.reserve(history.size)
  for at, seen in history {
    source = source_for(steps, seen.price)
    run = if source is some(from) { steps[from].run } else { at }
    suspicion: Suspicion = if screen is :one_week_slips {
      :clear
    } else if steps.get(source else (at - 1)) is some(was) {
      was.suspicion.next(was.price, seen.price)
    } else {
      suspicion_of(seen.price)
    }

    steps.push(Step { price: seen.price, source, run, suspicion })
  }

  steps
}

fn source_for(earlier: [Step], price: Price) -> Size? {
  earlier.find_last_where(step => step.price.won == price.won)
    else run_to_join(earlier, price)
    else price_nearby(earlier, price)
}

// Returns the position of the run's last price. A price can be comparable with both sides of a
// jump, as free shipping is with any fee. A price that's alone is then the likely typo. Failing
// that, the smaller change is the safer to believe.
fn run_to_join(earlier: [Step], price: Price) -> Size? {
  // This is only for speed, since most products never jump.
  if not earlier.is_empty() and earlier.all(step => step.run == 0) and continues(earlier, price) {
    return earlier.size - 1
  }

  List
    .filled_by(earlier.size, at => at)
    .filter(at => ends_run(earlier, at) and continues(earlier[..at + 1], price))
    .max_by(at => (earlier[at].source is not none, nearness(earlier[at].price, price), at))
}

fn ends_run(steps: [Step], at: Size) -> Bool {
  steps[at + 1..].all(later => later.run != steps[at].run)
}

// Says whether the price can follow the last of the steps, in its run.
fn continues(steps: [Step], price: Price) -> Bool {
  last = steps[steps.size - 1]
  if last.suspicion.could_explain(last.price, price) { return false }
  if steps.last_where(step => step.run == last.run and has_fee(step.price)) is some(charged)
      and fee_returns_with_jump(charged.price, last.price, price) {
    return false
  }

  // The build that saved prices without their parts could take a slip for a price change. If the
  // run ends with one, the correction has to be let in too, or the index would keep the error.
  are_comparable(last.price, price)
    or (last.price.parts is none
      and are_close(last.price.won, price.won)
      and steps.any(step => step.run == last.run and are_comparable(step.price, price)))
}

// Returns the position of the nearest earlier price that this one has all but returned to.
fn price_nearby(earlier: [Step], price: Price) -> Size? {
  last_fees = earlier.last_where(step => has_fee(step.price))?.price.parts?.fees
  List
    .filled_by(earlier.size, at => at)
    .filter(
      at => is_near(earlier[at].price, price, last_fees)
        and not earlier[at].suspicion.could_explain(earlier[at].price, price)
    )
    .max_by(at => (nearness(earlier[at].price, price), at))
}

fn has_fee(price: Price) -> Bool { price.parts?.fees is not none }

fn nearness(a: Price, b: Price) -> F64 { F64(min(a.won, b.won)) / F64(max(a.won, b.won)) }
