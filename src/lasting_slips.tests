import ./helpers { cost, counted_in, weeks_with_costs }
import ./screening { Cost }

fn counted(costs: [List<Cost>]) -> Text { counted_in(weeks_with_costs(costs)) }

const parcel = cost(20_000, 3000)
const freight = cost(20_000, 30_000)

test "a slip that's outvoted for weeks stays out, however the price moves meanwhile" {
  cheaper = cost(19_000, 3000)
  expect counted([
    [parcel, parcel, parcel],
    [freight, parcel, parcel],
    [freight, cheaper, cheaper],
    [freight, cheaper],
    [cheaper, cheaper],
  ]) == "23000 23000 22000 22000 22000"
}

test "a slip stays out when the other seller leaves and then comes back" {
  expect counted([[parcel, parcel], [freight], [freight, parcel]]) == "23000 23000 23000"
  expect counted([[parcel; 3], [freight, parcel, parcel], [freight], [freight, parcel]])
    == "23000 23000 23000 23000"
}

test "a slip that was corrected keeps no later change out" {
  earlier: List<List<Cost>> = [
    [parcel; 3],
    [freight, parcel, parcel],
    [parcel; 3],
    [cost(10_000, 3000); 2],
  ]
  expect counted(earlier[each(0, 1)..]).ends_with(" 13000")
}

test "a real freight charge costs at most two changes, and none if it was always there" {
  cut: List<List<Cost>> = List.filled_by(3, at => [freight, cost(20_000 - 2000 * at, 3000)])
  expect counted(cut) == "36500 35500 34500"
  expect counted([List.filled(2, parcel)] + cut) == "23000 23000 23000 22352"
  expect counted([[freight, parcel, parcel], [freight, parcel]]) == "23000 36500"
  expect counted([[cost(50_000)], [freight], [cost(19_000, 30_000)]]) == "50000 50000 49000"
}
