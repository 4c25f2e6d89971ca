// Spreads a bid over its sections, in whole cents.
import ./money { BigCents, Cents, widen }

// Each section counts for its cost, or they all count the same if the whole cost is nothing.
spec fn weight_of(costs: [Cents], at: Int) -> Int {
  if costs.sum() == 0 { 1 } else { costs[at] }
}

spec fn whole_weight(costs: [Cents]) -> Int {
  if costs.sum() == 0 { costs.size } else { costs.sum() }
}

// The price is less than a cent from the section's exact share of the bid.
pub spec fn is_within_a_cent(price: Int, bid: Int, costs: [Cents], at: Int) -> Bool {
  whole = whole_weight(costs)
  -whole < price * whole - bid * weight_of(costs, at) < whole
}

// Rounds each share down, and gives the leftover cents to the largest remainders.
fn split(total: BigCents, weights: [Cents]) -> List<BigCents> {
  require weights.sum() > 0
  claim result.size == weights.size
  claim result.sum(share => share.value()) == total.value()
  claim every at, share in result {
    -weights.sum() < share.value() * weights.sum() - total.value() * weights[at] < weights.sum()
  }

  whole = weights.sum()
  var shares = List<BigCents>(), remainders = List<Cents>(), leftover = total
  for weight in weights {
    exact = total.mul(widen(weight)).div_rem_floor(widen(whole)) else panic("the whole isn't zero")
    remainders.push(exact.remainder.to_i128() else panic("a remainder is less than the whole"))
    leftover = leftover.sub(exact.quotient)
    shares.push(exact.quotient)
  }

  // The sort is stable, so the first of a tie comes first.
  order = List.filled_by(weights.size, at => at).sorted_by(at => -remainders[at])
  for at in order {
    if leftover.is_zero() { break }
    shares[at] = shares[at].add_int(1)
    leftover = leftover.sub_int(1)
  }

  shares
}

// Returns a price for each of the sections' costs.
pub fn spread(bid: BigCents, costs: [Cents]) -> List<BigCents> {
  require not costs.is_empty() and costs.sum() >= 0
  claim result.size == costs.size
  claim result.sum(price => price.value()) == bid.value()
  claim every at, price in result { is_within_a_cent(price.value(), bid.value(), costs, at) }

  if costs.sum() == 0 { split(bid, List<Cents>.filled(costs.size, 1)) } else { split(bid, costs) }
}
