import ./helpers { Grid, weeks_of }

fn panel_of(grid: Grid) -> Panel { Panel.new(weeks_of(grid)) }

fn Panel.prices(self) -> Grid {
  @tracks.map(track => track.points.map(point => Int(point.price.won)))
}

test "a track spans gaps, and needs two prices" {
  expect panel_of([[100, 0, 90], [0, 500, 0]]).prices() == [[100, 90]]
}

test "a lone seller's typo is left out, whichever week it's in" {
  expect panel_of([[1000, 98, 97]]).prices() == [[98, 97]]
  expect panel_of([[100, 980, 97]]).prices() == [[100, 97]]
  expect panel_of([[100, 98, 9]]).prices() == [[100, 98]]
}

test "only a jump in the newest week is named" {
  expect panel_of([[100, 980, 97], [100, 98, 9], [0, 0, 5]]).jumped == ["p1"]
}

test "a jump is believed if several sellers agree at both ends" {
  expect are_comparable(Price { won: 1000, sellers: 3 }, Price { won: 200, sellers: 3 })
  expect not are_comparable(Price { won: 1000, sellers: 1 }, Price { won: 200, sellers: 9 })
  expect not are_comparable(Price { won: 1000, sellers: 9 }, Price { won: 200, sellers: 1 })
}

test "two sellers who make the same typo aren't believed" {
  expect not are_comparable(
    Price { won: 1_570_000, sellers: 4 },
    Price { won: 15_700_000, sellers: 2 },
  )
}

test "a link needs a price in the newest week and in a marked one" {
  panel = panel_of([[9, 9, 9], [9, 0, 9], [0, 9, 9], [9, 9, 0], [0, 0, 9], [9, 9, 90]])
  expect panel.links([true, true, false]) == 3
  expect panel.links([true, false, false]) == 2
  expect panel.links([false, false, true]) == 0
}

test "weeks are connected through chains of products" {
  panel = panel_of([[9, 0, 9, 0, 0], [0, 9, 0, 9, 0], [0, 0, 9, 0, 9]])
  expect panel.connected() == [true, false, true, false, true]
}
