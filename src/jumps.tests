import ./helpers { cost, price_from }
import ./screening { Cost }

test "a jump is believed if several sellers agree at both ends" {
  expect are_comparable(Price { won: 1000, sellers: 3 }, Price { won: 200, sellers: 3 })
  expect not are_comparable(Price { won: 1000, sellers: 1 }, Price { won: 200, sellers: 9 })
  expect not are_comparable(Price { won: 1000, sellers: 9 }, Price { won: 200, sellers: 1 })
}

test "two sellers who make the same typo aren't believed" {
  expect not are_comparable(
    Price { won: 1_570_000, sellers: 4 },
    Price { won: 15_700_000, sellers: 2 },
  )
}

// Each cost is one seller's.
fn can_follow(earlier: [Cost], later: [Cost]) -> Bool {
  forward = are_comparable(price_from(earlier), price_from(later))
  expect forward == are_comparable(price_from(later), price_from(earlier))
  forward
}

test "a slip in a lone seller's price or shipping is a jump" {
  typo = each(cost(500, 3000), cost(50_000, 3000), cost(5000, 300), cost(5000, 30_000))
  expect not can_follow([cost(5000, 3000)], [typo])
  expect not can_follow([cost(1_000_000, 3000)], [cost(990_000, 30_000)])
}

test "a slip by one of two sellers is a jump, though their week's screen passes it" {
  expect not can_follow([cost(1000, 3000), cost(4000)], [cost(100, 3000), cost(4000)])
  other = cost(900_000, 2500)
  expect not can_follow([cost(900_000, 3000), other], [cost(900_000, each(300, 30_000)), other])
}

test "one seller's fee may overtake the other's, if it moves no more than five times" {
  other = cost(90_000, 5000)
  expect can_follow([cost(90_000, 2500), other], [cost(90_000, 12_500), other])
  expect not can_follow([cost(90_000, 2500), other], [cost(90_000, 12_501), other])
}

test "a price may move three times and a fee five, and no more" {
  expect can_follow([cost(1000, 9000)], [cost(3000, 9000)])
  expect not can_follow([cost(1000, 9000)], [cost(3001, 9000)])
  expect can_follow([cost(90_000, 2500)], [cost(90_000, 12_500)])
  expect not can_follow([cost(90_000, 2500)], [cost(90_000, 12_501)])
}

test "shipping may become free, or move into the price" {
  expect can_follow([cost(90_000, 15_000)], [cost(90_000)])
  expect can_follow([cost(500, 3000)], [cost(3500)])
}

test "any seller's fee over 15,000 is a jump from a week with only free shipping" {
  (free, freight) = (cost(90_000), cost(90_000, 15_001))
  expect not can_follow([free], [freight])
  expect not can_follow([free, free], [each(free, cost(90_000, 3000)), freight])
  expect not can_follow([free; 3], [freight; 2])
  expect can_follow([free, freight], [freight])
}

test "a new fee that more than triples the delivered price is a jump" {
  expect not can_follow([cost(5000)], [cost(5000, 10_001)])
  expect not can_follow([cost(5000)], [cost(5000, 30_000)])
}

test "sellers whose fees always differ can be compared with themselves" {
  expect can_follow(
    [cost(90_000, 3000), cost(70_000, 30_000)],
    [cost(80_000, 3000), cost(70_000, 30_000)],
  )
}

test "a price that was saved without its parts is taken to have the same shipping" {
  saved = Price { won: 8000, sellers: 1 }
  expect are_comparable(saved, price_from([cost(4000, 3000)]))
  expect not are_comparable(saved, price_from([cost(500, 3000)]))
  expect are_comparable(saved, price_from([cost(3500)]))
  expect are_comparable(saved, price_from([cost(1000, 8000)]))
  expect are_comparable(Price { won: 90_000, sellers: 1 }, price_from([cost(80_000, 30_000)]))
}
