// Products come and go, and only those that link weeks move the index.
import random
import server/scenarios
import ../helpers { week }
import ../main { with_tool }
import ./scenes {
  Setup, busy_market, columns_in, published, row, rows_of, rows_with_gap, weekly, weeks_in,
}

test "products in stock for only one week change no printed figure" (seed: Int) with scenarios {
  var rng = random.new(seed)
  market = busy_market(edit rng)
  var extras = List<Text>()
  for extra in 0..8 {
    // These sort before, among and after the other products. Some come before the first week.
    product = "p{extra} limited"
    number = rng.between(-1, 5)
    extras.push("{week(max(number, 1) - 1)},laptops,{product},a,500,0,no")
    for seller in 0..=rng.below(4) {
      extras.push(row(number, product, "s{seller}", rng.between(1, 900_000), rng.below(5000)))
    }
  }

  // Only the count of products may differ.
  columns = [
    "week", "index", "index_error", "since", "change_percent", "change_error", "links", "movers",
    "set_aside",
  ]
  weighted = each(false, true)
  with_tool(() => {
    expect columns_in(published(market + extras, Setup { ..weekly, weighted }), columns)
      == columns_in(published(market, Setup { ..weekly, weighted, file: "without.json" }), columns)
  })
}

test "ever dearer new models leave the index at 100" (seed: Int) with scenarios {
  // Two models come out each week and last for three, and each has up to four sellers.
  var rng = random.new(seed), rows = List<Text>()
  for model in 0..12 {
    launch = model / 2 - 1
    price = 500_000 * (model + 1) + rng.below(100_000)
    for number in max(launch, 0)..launch + 3 {
      for seller in 0..=rng.below(4) {
        shipping = [0, 2500, 3000][rng.below(3)]
        rows.push(row(number, "m{model}", "s{seller}", price - shipping, shipping))
      }
    }
  }

  weighted = each(false, true)
  with_tool(() => {
    shown = published(rows, Setup { ..weekly, weighted })
    expect columns_in(shown, ["index", "index_error", "change_percent", "movers"])
      == ["100.00,,,"] + List<Text>.filled(6, "100.00,0.00,0.00,")
  })
}

test "a new model's launch isn't a rise, and its later fall is counted" with scenarios {
  rows = [
    row(0, "old 14", "a", 997_000, 3000),
    row(0, "old 16", "a", 1_990_000, 0),
    row(0, "old 16", "b", 2_007_000, 3000),
    row(1, "old 14", "b", 900_000, 0),
    row(1, "old 16", "a", 1_797_000, 3000),
    row(1, "new 14", "a", 2_500_000, 0),
    row(1, "new 16", "b", 4_000_000, 0),
    row(2, "new 14", "a", 2_240_000, 0),
    row(2, "new 14", "b", 2_257_000, 3000),
    row(2, "new 16", "b", 3_600_000, 0),
  ]
  with_tool(() => {
    expect columns_in(published(rows, weekly), ["index", "products", "links"])
      == ["100.00,2,0", "90.00,4,2", "81.00,2,2"]
  })
}

test "a model that fell with the rest and then sold out isn't a mover" with scenarios {
  var rows = List<Text>()
  for number, price in [1_000_000, 900_000, 810_000, 729_000] {
    for product in ["a", "b"] { rows.push(row(number, product, "s", price, 0)) }
    if number < 3 { rows.push(row(number, "sold out", "s", price, 0)) }
  }

  with_tool(() => {
    expect columns_in(published(rows, weekly), ["change_percent", "movers"])[3]
      == "-10.00,a (-5.000); b (-5.000)"
  })
}

test "by default, the window is 26 weeks and a week needs five links" with scenarios {
  with_tool(() => {
    // The last week's window has the second week's five products, but not the first week's six.
    weeks = weeks_in(published(rows_with_gap()))
    expect weeks[..3] == [
      "2021-01-04,100.00,,,,,6,0,,",
      "2021-01-11,100.00,0.00,2021-01-04,0.00,0.00,5,5,,",
      "2021-01-18,,,,,,4,4,,",
    ]
    expect weeks[3..26] == List.filled_by(23, at => "{week(3 + at)},,,,,,0,0,,")
    expect weeks[26..] == ["2021-07-05,97.91,2.06,2021-01-11,-2.09,2.06,6,5,p0 (-2.085),"]
  })
}

test "a base needs as many real links as any other week" with scenarios {
  // The last product's 250,000 is measured from its 400,000, so only two link to the first week.
  var rows = rows_of(0, "p", 3) + [row(1, "p2", "s", 400_000, 0)]
  for number in 2..4 {
    rows += rows_of(number, "p", 2) + [row(number, "p2", "s", 250_000, 0)]
  }

  with_tool(() => {
    expect weeks_in(published(rows, Setup { settings: "--min-links 3" }))
      == ["2021-01-18,100.00,,,,,3,0,,", "2021-01-25,100.00,0.00,2021-01-18,0.00,0.00,3,3,,"]
  })
}

// Two groups of five products are in the base, and then have a week each. In the fourth week, some
// of the first group are back at the same price, and some of the second at twice theirs.
fn after_two_groups(steady: Size, doubled: Size) -> Text {
  rows = rows_of(0, "a", 5) + rows_of(0, "b", 5) + rows_of(1, "a", 5) + rows_of(2, "b", 5)
  last = rows_of(3, "a", steady) + rows_of(3, "b", doubled, 200_000)
  weeks = weeks_in(published(rows + last, Setup { settings: "--window 3" }))
  expect weeks[..3] == [
    "2021-01-04,100.00,,,,,10,0,,",
    "2021-01-11,100.00,0.00,2021-01-04,0.00,0.00,5,5,,",
    "2021-01-18,100.00,0.00,2021-01-11,0.00,0.00,5,5,,",
  ]
  weeks[3]
}

test "one product doesn't set the index when four join the week to another" with scenarios {
  with_tool(() => {
    expect after_two_groups(4, 1) == "2021-01-25,100.00,0.00,2021-01-11,0.00,0.00,5,5,,"
  })
}

test "two products don't set the index when five join the week to another" with scenarios {
  with_tool(() => {
    expect after_two_groups(5, 2) == "2021-01-25,100.00,0.00,2021-01-11,0.00,0.00,7,7,,"
  })
}
