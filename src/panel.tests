import ./helpers { panel_of, weeks_of, weeks_with_sales }
import ./levels { levels_in, newly_set_aside }

test "a track spans gaps, and needs two prices" {
  tracks = panel_of(weeks_of([[100, 0, 90], [0, 500, 0]])).tracks
  expect tracks.map(track => track.points.map(point => (point.won, point.run)))
    == [[(100, 0), (90, 0)]]
}

test "a link needs a price in the newest week and in a marked one" {
  panel = panel_of(weeks_of([[9, 9, 9], [9, 0, 9], [0, 9, 9], [9, 9, 0], [0, 0, 9], [9, 9, 90]]))
  expect panel.links([true, true, false]) == 3
  expect panel.links([true, false, false]) == 2
  expect panel.links([false, false, true]) == 0
}

test "weeks are connected through chains of products" {
  panel = panel_of(weeks_of([[9, 0, 9, 0, 0], [0, 9, 0, 9, 0], [0, 0, 9, 0, 9]]))
  expect panel.connected() == [true, false, true, false, true]
}

test "a product that weighs nothing joins no weeks, but its jump is still named" {
  window = weeks_with_sales([[9, 9, 9], [9, 9, 90], [0, 9, 9]], [[0, 0, 5], [0, 0, 5], [0, 1, 0]])
  panel = panel_of(window, :from_first_sale)
  expect panel.tracks.map(track => track.product) == ["p2"]
  expect panel.links([true, true, false]) == 1
  expect panel.connected() == [false, true, true]
  expect newly_set_aside(levels_in(window), window) == ["p1"]
}
