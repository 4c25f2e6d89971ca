import ./markups { TwoPlaces }

fn prices(bid: Cents, costs: [Cents]) -> List<Cents> {
  spread(widen(bid), costs).map(price => price.to_i128() else panic("a price is at most the bid"))
}

test "leftover cents go to the largest remainders, and in a tie to the first" {
  expect prices(10, [1, 2, 4]) == [1, 3, 6]
  expect prices(6_183_657, [1_200_000, 3_051_000, 1_200_000]) == [1_361_290, 3_461_078, 1_361_289]
  expect prices(2, [5, 5, 5]) == [1, 1, 0]
}

test "a section that costs nothing is free, unless they all do" {
  expect prices(101, [0, 1, 1]) == [0, 51, 50]
  expect prices(101, [0, 0, 0]) == [34, 34, 33]
}

test "a bid with no markup gives each section its cost" (first: u64, others: List<u64>) {
  costs = ([first] + others).map(cost => i128(cost) * 1_000_000_000)
  expect prices(costs.sum(), costs) == costs
}

test "the prices are those of the library's largest remainder method" (bid: u32, costs: List<u8>) {
  expected = TwoPlaces.units(bid).split_by_weights(costs.map(cost => Int(cost))) else return
  expect prices(bid, costs.map(cost => i128(cost))) == expected.map(share => i128(share.units))
}
