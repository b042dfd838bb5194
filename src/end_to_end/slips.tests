// One seller's extra or missing zero doesn't pass for a price change.
import server/scenarios { run_command }
import ../main { with_tool }
import ./scenes {
  Setup, daily_lamp, five_steady_weeks, index_in, published, row, rows_with_lamp, steady_rows,
  weekly, weeks_in, write_listings,
}

test "a lone seller's missing zero is set aside with a notice, though shipping hides it"
    with scenarios {
  cables = List.filled_by(3, number => row(number, "cable", "a", [5000, 500, 5000][number], 3000))
  with_tool(() => {
    write_listings("all.csv", steady_rows(3) + cables)
    expect run_command("init index.json").exit_code == 0
    run = run_command("publish index.json all.csv --through 2021-01-24 --csv")
    expect run.stderr == "price-index: laptops: set aside 1 price that jumped\n"
    expect run.stdout.lines()[1..] == [
      "laptops,2021-01-04,100.00,,,,,6,0,,",
      "laptops,2021-01-11,100.00,0.00,2021-01-04,0.00,0.00,6,5,,cable",
      "laptops,2021-01-18,100.00,0.00,2021-01-11,0.00,0.00,6,6,,",
    ]
  })
}

test "one zero too many or too few, wherever it is, leaves a steady index at 100" with scenarios {
  price = each(400, 5000, 1_290_000)
  (typed_price, typed_fee) =
    each((price * 10, 3000), (price / 10, 3000), (price, 30_000), (price, 300))
  (slipped_week, rivals, rival_fee) = (each(0..3), each(0..3), each(0, 2500, 3000))
  var rows = steady_rows(3)
  for number in 0..3 {
    (asked, fee) = if number == slipped_week { (typed_price, typed_fee) } else { (price, 3000) }
    rows.push(row(number, "cable", "a", asked, fee))
    for rival in 0..rivals {
      rows.push(row(number, "cable", "rival {rival}", price + 3000 - rival_fee, rival_fee))
    }
  }

  weighted = each(false, true)
  with_tool(() => {
    expect index_in(published(rows, Setup { ..weekly, weighted })) == "100.00 100.00 100.00"
  })
}

test "a real change in shipping is a price change" with scenarios {
  var rows = List<Text>()
  for number, fee in [2500, 10_000, 0, 2500] {
    for product in ["a", "b"] { rows.push(row(number, product, "a", 47_500, fee)) }
  }

  with_tool(() => {
    expect index_in(published(rows, weekly)) == "100.00 115.00 95.00 100.00"
  })
}

// The lamp costs 20,000 won before these fees.
fn rows_with_fees(fees: [Int], sellers: Size = 1) -> List<Text> {
  rows_with_lamp(fees.map(fee => (20_000, fee)), sellers)
}

test "a slip that was set aside stays aside when shipping then becomes free" with scenarios {
  with_tool(() => {
    // This is what's published if the second week's fee is 3,000.
    expect index_in(published(rows_with_fees([3000, 30_000, 0, 0]), weekly))
      == "100.00 100.00 97.70 97.70"
  })
}

test "a week of free shipping doesn't hide a slip in the next fee" with scenarios {
  with_tool(() => {
    // This is what's published if shipping is still free in the third week.
    expect index_in(published(rows_with_fees([3000, 0, 30_000]), weekly)) == "100.00 97.70 97.70"
  })
}

test "a second seller's higher fee doesn't hide a slip" with scenarios {
  rivals = List.filled_by(3, number => row(number, "lamp", "b", 20_000, 5000))
  with_tool(() => {
    expect index_in(published(rows_with_fees([2500, 25_000, 2500]) + rivals, weekly))
      == "100.00 100.00 100.00"
  })
}

const lamp_set_aside = "2021-01-11,100.00,0.00,2021-01-04,0.00,0.00,6,5,,lamp"
const lamp_unchanged = "2021-01-11,100.00,0.00,2021-01-04,0.00,0.00,6,6,,"

test "a slipped fee beside free shipping stays out of the index" with scenarios {
  with_tool(() => {
    expect weeks_in(published(rows_with_fees([0, 30_000, 3000])))[1..]
      == [lamp_set_aside, "2021-01-18,102.36,2.38,2021-01-11,2.36,2.38,6,6,lamp (+2.357),"]
  })
}

test "a slipped fee between weeks of free shipping isn't what the next is judged by"
    with scenarios {
  with_tool(() => {
    expect weeks_in(published(rows_with_fees([0, 30_000, 0, 3000])))[1..] == [
      lamp_set_aside,
      "2021-01-18,100.00,0.00,2021-01-11,0.00,0.00,6,6,,",
      "2021-01-25,102.36,2.38,2021-01-18,2.36,2.38,6,6,lamp (+2.357),",
    ]
  })
}

test "free shipping isn't measured from a slipped fee that lasted two weeks" with scenarios {
  with_tool(() => {
    expect weeks_in(published(rows_with_fees([30_000, 30_000, 3000, 0])))[1..] == [
      lamp_unchanged,
      "2021-01-18,100.00,0.00,2021-01-11,0.00,0.00,6,5,,lamp",
      "2021-01-25,97.70,2.28,2021-01-18,-2.30,2.28,6,6,lamp (-2.302),",
    ]
  })
}

test "free shipping may turn into a fee of 15,000, or more if three sellers ask it" with scenarios {
  (fee, sellers, expected) = each(
    (15_000, 1, "2021-01-11,109.78,10.24,2021-01-04,9.78,10.24,6,6,lamp (+9.776),"),
    (15_001, 1, lamp_set_aside),
    (30_000, 2, lamp_set_aside),
    (30_000, 3, "2021-01-11,116.50,17.79,2021-01-04,16.50,17.79,6,6,lamp (+16.499),"),
  )
  with_tool(() => {
    expect weeks_in(published(rows_with_fees([0, fee], sellers)))[1..] == [expected]
  })
}

test "a large fee may come out of the price" with scenarios {
  rows = rows_with_lamp([(50_000, 0), (20_000, 30_000)])
  with_tool(() => { expect weeks_in(published(rows))[1..] == [lamp_unchanged] })
}

test "a fee that's slipped from Sunday to Thursday stays out of the index" with scenarios {
  with_tool(() => {
    expect index_in(published(steady_rows(5) + daily_lamp(each(1, 0)))) == five_steady_weeks
  })
}

test "a slip stays out of the index when one of the other sellers leaves" with scenarios {
  // The first seller slips in the second and third weeks, and the last isn't listed in the third.
  (meant, typed, rival, rivals) = each(
    ((20_000, 3000), (20_000, 30_000), (20_000, 3000), 2),
    ((20_000, 3000), (20_000, 30_000), (23_000, 0), 1),
    ((3000, 3000), (300, 3000), (6000, 0), 2),
  )
  var rows = steady_rows(5)
  for number in 0..5 {
    (price, fee) = if number is 1 | 2 { typed } else { meant }
    rows.push(row(number, "lamp", "a", price, fee))
    for at in 0..if number == 2 { rivals - 1 } else { rivals } {
      rows.push(row(number, "lamp", "rival {at}", rival.0, rival.1))
    }
  }

  with_tool(() => { expect index_in(published(rows)) == five_steady_weeks })
}
