part of levels

// Each product in the window is there once, with all its prices. They're in one run if it never
// jumps.
pub spec fn are_levels_of(levels: [Levels], window: [WeekPrices]) -> Bool {
  levels.all_distinct(own => own.product)
    and (every own in levels { is_true_to(own, window) })
    and every week in window {
      every product, _ in week.prices {
        any own in levels { own.product == product }
      }
    }
}

pub spec fn is_true_to(own: Levels, window: [WeekPrices]) -> Bool {
  are_own_prices(own.points, own.product, window)
    and cross_no_jump(own.points, own.product, window)
    and (not never_jumps(own.product, window) or every point in own.points { point.run == 0 })
    and every slot, week in window {
      not week.prices.has(own.product) or any point in own.points { point.slot == slot }
    }
}

// There's at most one from each week.
pub spec fn are_own_prices(points: [Point], product: Text, window: [WeekPrices]) -> Bool {
  (every at in 1..points.size { points[at - 1].slot < points[at].slot }) and every point in points {
    point.slot < window.size
      and window[point.slot].prices.get(product) is some(price)
      and price.won == point.won
  }
}

// Each price starts a run, or has the run of an earlier one that it's no jump from.
pub spec fn cross_no_jump(points: [Point], product: Text, window: [WeekPrices]) -> Bool {
  every at, point in points {
    point.run == at or any earlier in points[..at] {
      earlier.run == point.run
        and window.get(earlier.slot)?.prices.get(product) is some(was)
        and window.get(point.slot)?.prices.get(product) is some(now)
        and is_sound_source(was, now)
    }
  }
}

// No price is measured across a jump, except from one that an earlier build saved.
spec fn is_sound_source(earlier: Price, later: Price) -> Bool {
  earlier.parts is none or are_comparable(earlier, later)
}

pub spec fn never_jumps(product: Text, window: [WeekPrices]) -> Bool {
  every one in window {
    every other in window {
      if one.prices.get(product) is some(a) and other.prices.get(product) is some(b) {
        is_no_jump(a, b)
      }
    }
  }
}

spec fn is_steady(history: [Sighting]) -> Bool {
  every a in history {
    every b in history { is_no_jump(a.price, b.price) }
  }
}

spec fn is_no_jump(a: Price, b: Price) -> Bool {
  are_comparable(a, b) and not only_median_moved(a, b)
}

pub spec fn are_steps_of(steps: [Step], history: [Sighting]) -> Bool {
  steps.size == history.size
    and (every step in steps { looks_back_to(step.suspicion, steps) })
    and (every at, step in steps {
      step.price == history[at].price
        and if step.source is some(from) {
          from < at
            and is_sound_source(history[from].price, step.price)
            and step.run == steps[from].run
        } else {
          step.run == at
        }
    })
    // A delivered price that comes back is measured from itself, whatever came between.
    and (every at, step in steps {
      every before in 0..at {
        if history[before].price.won == step.price.won {
          step.source is some(from) and history[from].price.won == step.price.won
        }
      }
    })
    and (not is_steady(history) or every step in steps { step.run == 0 })
}

// If an amount has strayed, it's from one of these steps' prices.
spec fn looks_back_to(suspicion: Suspicion, steps: [Step]) -> Bool {
  :strayed(sound) = suspicion else return true
  any step in steps { step.price == sound }
}

spec fn are_points_of(points: [Point], history: [Sighting]) -> Bool {
  points.size == history.size
    and (not is_steady(history) or every point in points { point.run == 0 })
    and every at, point in points {
      point.slot == history[at].slot
        and point.won == history[at].price.won
        and (point.run == at or any from in 0..at {
          points[from].run == point.run and is_sound_source(history[from].price, history[at].price)
        })
    }
}

proof fn points_are_true(window: [WeekPrices], history: [Sighting], own: Levels) {
  require is_history_of(history, own.product, window), are_points_of(own.points, history)
  claim is_true_to(own, window)
}
