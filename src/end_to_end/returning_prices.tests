// When every price is back, so is the index.
import server/scenarios
import ../main { with_tool }
import ./scenes { columns_in, index_in, published, row, rows_with_lamp }

test "the index comes back when a promotion that went in two steps ends" with scenarios {
  (usual, first, second, expected) = each(
    ((100_000, 0), (50_000, 0), (30_000, 0), "100.00 100.00 89.09 81.82 100.00"),
    ((100_000, 0), (50_000, 0), (10_000, 0), "100.00 100.00 89.09 89.09 100.00"),
    ((100_000, 20_000), (100_000, 10_000), (100_000, 0), "100.00 100.00 98.56 97.01 100.00"),
  )
  with_tool(() => {
    expect index_in(published(rows_with_lamp([usual, usual, first, second, usual]))) == expected
  })
}

test "three years of promotions leave the index at 100" with scenarios {
  (usual, promotion): ((Int, Int), List<(Int, Int)>) = each(
    ((100_000, 0), [(50_000, 0), (30_000, 0)]),
    ((100_000, 0), [(30_000, 0), (30_000, 0), (50_000, 0)]),
    ((100_000, 20_000), [(100_000, 10_000), (100_000, 0)]),
  )
  rows = List.filled_by(156 * 20, at => {
    (number, product) = (at / 20, at % 20)
    (price, fee) = promotion.get(number % 26 - 2 - product) else usual
    row(number, "p{product}", "s", price, fee)
  })

  with_tool(() => {
    weeks = columns_in(published(rows), ["index"])
    expect List.filled_by(6, half => weeks[26 * half + 25]).join(" ")
      == "100.00 100.00 100.00 100.00 100.00 100.00"
  })
}

test "a slip that got in leaves again when it's corrected" with scenarios {
  with_tool(() => {
    expect index_in(published(rows_with_lamp([6000, 30_000, 3000, 3000].map(fee => (20_000, fee)))))
      == "100.00 111.51 97.98 97.98"
  })
}

test "a price that jumps back counts only if it's near an earlier one" with scenarios {
  (costs, expected): (List<(Int, Int)>, Str) = each(
    ([(100_000, 0), (250_000, 0), (600_000, 0), (120_000, 0)], "100.00 116.50 134.80 103.09"),
    ([(100_000, 0), (250_000, 0), (600_000, 0), (121_000, 0)], "100.00 116.50 134.80 134.80"),
    ([(20_000, 6001), (20_000, 30_000), (20_000, 3000)], "100.00 111.51 111.51"),
    ([(20_000, 0), (20_000, 15_000), (20_000, 1500)], "100.00 109.78 109.78"),
  )
  with_tool(() => {
    expect index_in(published(rows_with_lamp(costs))) == expected
  })
}
