// Decides whether a product's prices in two weeks can be compared. A lone seller's typo can't be
// caught within its week, and shows up here as a jump.
import ./catalog { Parts, Price, Span, is_only }
import ./screening { Cost, Won, agree, are_close, typo_ratio }

// Two isn't enough, since in a large catalog two sellers do make the same slip in the same week.
const sellers_to_confirm_jump = 3

// Honest shipping fees differ more than prices do, as a parcel's 2,500 and a courier's 10,000.
const fee_typo_ratio = 5

// Free shipping gives no ratio to judge a fee by, so one above this is taken for a slip.
const max_fee_beside_free = 15_000

// A price is near an earlier one if the dearer is at most this much more, and the fees at most
// twice apart. With wider limits, a slip would often be near some price in the window.
const near_percent = 20
const near_fee_ratio = 2

// `typed` is `meant` with a zero added or its last digit dropped.
spec fn is_mistyped(typed: Int, meant: Int) -> Bool { typed == 10 * meant or typed == meant / 10 }

// `price` comes from one listing. What its seller meant was within three times the lowest price
// behind `other`, or was its lowest or highest fee, and a zero slipped in that amount.
spec fn has_slip(price: Price, other: Price) -> Bool {
  other.parts is some(Parts { prices, fees }) and any typed: Cost, meant: Won {
    is_only(price, typed)
      and ((is_mistyped(typed.delivered - typed.shipping, meant)
          and prices.least <= 3 * meant
          and meant <= 3 * prices.least)
        or (typed.shipping > 0
          and is_mistyped(typed.shipping, meant)
          and fees is some(paid)
          and (meant == paid.least or meant == paid.most)))
  }
}

spec fn has_fees(price: Price, one: Won, other: Won) -> Bool {
  price.parts?.fees == Span { least: min(one, other), most: max(one, other) }
}

// Of the lowest and highest fee behind `sound`, one is the same in `price`, and a zero slipped in
// the other.
spec fn has_slip_in_one_fee(price: Price, sound: Price) -> Bool {
  any kept: Won, meant: Won, typed: Won {
    has_fees(sound, kept, meant) and has_fees(price, kept, typed) and is_mistyped(typed, meant)
  }
}

// All the shipping behind `free` was free, and some fee behind `charged` is over 15,000 won.
spec fn has_large_new_fee(charged: Price, free: Price) -> Bool {
  free.parts is some(parts)
    and parts.fees is none
    and charged.parts?.fees is some(paid)
    and paid.most > 15_000
}

pub fn are_comparable(earlier: Price, later: Price) -> Bool {
  // A lone seller's slipped zero is never compared with a sound price, whichever comes first.
  claim if earlier.won != later.won and (has_slip(earlier, later) or has_slip(later, earlier)) {
    not result
  }

  // Nor is a slip in one of two sellers' fees, whatever the other's fee is.
  claim if earlier.won != later.won and min(earlier.sellers, later.sellers) <= 2 {
    if has_slip_in_one_fee(earlier, later) or has_slip_in_one_fee(later, earlier) { not result }
  }

  // Nor is a fee that's large enough to have an extra zero compared with free shipping.
  claim if earlier.won != later.won and min(earlier.sellers, later.sellers) <= 2 {
    if has_large_new_fee(earlier, later) or has_large_new_fee(later, earlier) { not result }
  }

  // A price that three sellers ask in both weeks is never lost as a jump.
  claim if earlier.sellers >= 3 and later.sellers >= 3 { result }

  // A price that stays the same is never a jump, and nor is a lone seller's ordinary change.
  claim if earlier.won == later.won { result }
  claim every was: Cost, now: Cost {
    if is_only(earlier, was)
        and is_only(later, now)
        and agree(was, now)
        and ((was.shipping == 0 and now.shipping <= 15_000)
          or (now.shipping == 0 and was.shipping <= 15_000)
          or (was.shipping <= 5 * now.shipping and now.shipping <= 5 * was.shipping)) {
      result
    }
  }

  is_beyond_doubt(earlier, later)
    or (are_close(earlier.won, later.won) and not hides_jump(earlier, later))
}

// Free shipping says little about the next fee, so that's also judged by the one before. `charged`
// is the latest price that had a fee, and `previous` is the latest of all.
pub fn fee_returns_with_jump(charged: Price, previous: Price, later: Price) -> Bool {
  not is_beyond_doubt(charged, later)
    and not is_beyond_doubt(previous, later)
    and fees_move(charged.parts?.fees, later.parts?.fees).is_jump()
}

// Says whether a price that jumped is all but back at an earlier one. `last_fees` are the latest
// that the product had, which stand in for the earlier ones if that shipping was free.
pub fn is_near(earlier: Price, later: Price, last_fees: Span?) -> Bool {
  // A slipped fee hardly moves a dear product's delivered price, but doesn't get in that way.
  claim if result { are_comparable(earlier, later) }
  claim if result {
    5 * earlier.won <= 6 * later.won and 5 * later.won <= 6 * earlier.won
  }

  (cheaper, dearer) = (min(earlier.won, later.won), max(earlier.won, later.won))
  i128(dearer - cheaper) * 100 <= i128(cheaper) * near_percent
    and are_comparable(earlier, later)
    and match (earlier.parts?.fees, later.parts?.fees) {
      (some(was), some(now)) => not span_move(was, now, near_fee_ratio).is_jump()
      (_, now) => not fees_move(last_fees, now).is_jump()
    }
}

// A jump is believed only if several sellers agree on the price at each end of it.
pub fn is_beyond_doubt(earlier: Price, later: Price) -> Bool {
  earlier.won == later.won or min(earlier.sellers, later.sellers) >= sellers_to_confirm_jump
}

// A slip in the price or in the shipping may move their sum only a little.
fn hides_jump(earlier: Price, later: Price) -> Bool {
  match (earlier.parts, later.parts) {
    (some(was), some(now)) => parts_move(was, now).is_jump()
    (some(known), none) | (none, some(known)) => jumps_without_fee(earlier.won, later.won, known)
    (none, none) => false
  }
}

// How the typed amounts moved between two weeks. An outward jump goes beyond the earlier amounts,
// as a new slip does. An inward one doesn't, as when a slip beside sound amounts is corrected.
pub type Move = ordinary | inward_jump | outward_jump

fn Move.is_jump(self) -> Bool { self is not :ordinary }

fn stronger(one: Move, other: Move) -> Move {
  if one is :outward_jump or other is :ordinary { one } else { other }
}

pub fn parts_move(was: Parts, now: Parts) -> Move {
  fees: Move = match (was.fees, now.fees) {
    (none, some(paid)) if paid.most > max_fee_beside_free => :outward_jump
    (some(paid), none) if paid.most > max_fee_beside_free => :inward_jump
    else => fees_move(was.fees, now.fees)
  }

  stronger(span_move(was.prices, now.prices, typo_ratio), fees)
}

fn fees_move(earlier: Span?, later: Span?) -> Move {
  (some(was), some(now)) = (earlier, later) else return :ordinary

  // This is only for speed, since fees seldom change.
  if was == now { return :ordinary }

  overtaking = ends_move(was, now, fee_overtakes(now, was), fee_overtakes(was, now))
  stronger(span_move(was, now, fee_typo_ratio), overtaking)
}

// A slip can carry one seller's fee past the other's, and then each end moves only part of the way.
fn fee_overtakes(lower: Span, higher: Span) -> Bool {
  lower.most <= higher.least and are_apart(lower.least, higher.most, fee_typo_ratio)
}

// A slip moves an end of the span, even if the median of two sellers would dilute it.
fn span_move(was: Span, now: Span, ratio: u8) -> Move {
  ends_move(was, now, are_apart(was.least, now.least, ratio), are_apart(was.most, now.most, ratio))
}

fn ends_move(was: Span, now: Span, least_jumps: Bool, most_jumps: Bool) -> Move {
  if not least_jumps and not most_jumps { return :ordinary }
  is_outward = (least_jumps and now.least < was.least) or (most_jumps and now.most > was.most)
  if is_outward { :outward_jump } else { :inward_jump }
}

// Says whether one week's own prices, or its own fees, are a jump apart.
pub fn is_divided(price: Price) -> Bool {
  Parts { prices, fees } = price.parts else return false
  are_apart(prices.least, prices.most, typo_ratio)
    or (fees is some(paid) and are_apart(paid.least, paid.most, fee_typo_ratio))
}

fn are_apart(a: Won, b: Won, ratio: u8) -> Bool { i128(max(a, b)) > i128(min(a, b)) * ratio }

// A price that was saved without its parts is taken to have had the other one's shipping.
fn jumps_without_fee(a: Won, b: Won, known: Parts) -> Bool {
  fee = known.fees?.least else return false
  fee < min(a, b) and not are_close(a - fee, b - fee)
}
