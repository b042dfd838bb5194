// Keeps a slip out of the index in its second week.
//
// A slip that sound listings outvote can move the median later, when it has more days or fewer
// rivals. Both weeks then hold the slipped amount, so `are_comparable` sees no jump. That's why a
// week that may hold a slip is put under suspicion, and no price is measured from it if the slip's
// votes could explain the change.
import ./catalog { Price }
import ./jumps { are_comparable, is_beyond_doubt, is_divided, parts_move }
import ./screening { are_close }

pub type Suspicion =
  | clear
  | divided                     // the week's own amounts are a jump apart
  | strayed(sound: read Price)  // an amount has jumped beyond those of an earlier, sound price

// Judges a price that has no earlier one to stray from.
pub fn suspicion_of(price: Price) -> Suspicion {
  if is_divided(price) { :divided } else { :clear }
}

// Judges `later`, given the suspicion of `earlier`. A stray amount is suspected until the first
// ordinary change after it. If that's set aside too, the suspicion still ends, or a real freight
// charge would keep a product's changes out for a whole window.
pub fn Suspicion.next(self, earlier: read Price, later: Price) -> Suspicion {
  sound = if self is :strayed(before) { before } else { earlier }
  if strays_from(sound, later) and not is_ordinary_change(earlier, later) { return :strayed(sound) }
  suspicion_of(later)
}

// Says whether the change from `earlier`, whose suspicion this is, may only be the slip's gain or
// loss of votes.
pub fn Suspicion.could_explain(self, earlier: Price, later: Price) -> Bool {
  match self {
    :clear => false
    :divided => only_median_moved(earlier, later)
    :strayed(sound) => only_median_moved(earlier, later)
      or (strays_from(sound, later)
        and not is_beyond_doubt(sound, later)
        and votes_may_differ(earlier, later))
  }
}

// The delivered prices are close, but some listing behind `later` has an amount that's a jump
// beyond all of those behind `sound`.
fn strays_from(sound: Price, later: Price) -> Bool {
  claim if result and not is_beyond_doubt(sound, later) { not are_comparable(sound, later) }

  (some(was), some(now)) = (sound.parts, later.parts) else return false
  are_close(sound.won, later.won) and parts_move(was, now) is :outward_jump
}

fn is_ordinary_change(earlier: Price, later: Price) -> Bool {
  not is_beyond_doubt(earlier, later) and are_comparable(earlier, later)
}

// The same amounts, a jump apart, gave another median. That needs no sound week to compare with.
pub fn only_median_moved(earlier: Price, later: Price) -> Bool {
  claim if earlier.won == later.won or min(earlier.sellers, later.sellers) >= 3 { not result }

  earlier.parts == later.parts
    and earlier.sellers == later.sellers
    and is_divided(later)
    and not is_beyond_doubt(earlier, later)
}

// A seller came or went, or one of the weeks has the slip beside sound amounts.
fn votes_may_differ(earlier: Price, later: Price) -> Bool {
  not is_beyond_doubt(earlier, later)
    and (earlier.sellers != later.sellers or is_divided(earlier) or is_divided(later))
}
