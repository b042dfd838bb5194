// Decides whether a product's prices in two weeks can be compared. A lone seller's typo can't be
// caught within its week, and shows up here as a jump.
import ./catalog { Parts, Price, Span }
import ./screening { Won, are_close, typo_ratio }

// Two isn't enough, since in a large catalog two sellers do make the same slip in the same week.
const sellers_to_confirm_jump = 3

// Honest shipping fees differ more than prices do, as a parcel's 2,500 and a courier's 10,000.
const fee_typo_ratio = 5

// A jump is believed only if several sellers agree on the price at each end of it.
pub fn are_comparable(earlier: Price, later: Price) -> Bool {
  earlier.won == later.won
    or min(earlier.sellers, later.sellers) >= sellers_to_confirm_jump
    or (are_close(earlier.won, later.won) and not hides_jump(earlier, later))
}

// A slip in the price or in the shipping may move their sum only a little.
fn hides_jump(earlier: Price, later: Price) -> Bool {
  match (earlier.parts, later.parts) {
    (some(was), some(now)) => parts_jump(was, now)
    (some(known), none) | (none, some(known)) => jumps_without_fee(earlier.won, later.won, known)
    (none, none) => false
  }
}

fn parts_jump(was: Parts, now: Parts) -> Bool {
  span_jumps(was.prices, now.prices, typo_ratio)
    or (was.fees is some(before)
      and now.fees is some(after)
      and span_jumps(before, after, fee_typo_ratio))
}

// A slip moves an end of the span, even if the median of two sellers would dilute it.
fn span_jumps(was: Span, now: Span, ratio: u8) -> Bool {
  are_apart(was.least, now.least, ratio) or are_apart(was.most, now.most, ratio)
}

fn are_apart(a: Won, b: Won, ratio: u8) -> Bool { i128(max(a, b)) > i128(min(a, b)) * ratio }

// A price that was saved without its parts is taken to have had the other one's shipping.
fn jumps_without_fee(a: Won, b: Won, known: Parts) -> Bool {
  fee = known.fees?.least else return false
  fee < min(a, b) and not are_close(a - fee, b - fee)
}
