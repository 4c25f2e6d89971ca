// Spreads a bid over its sections, in whole cents.
import ./money { BigCents, Cents, widen }

// How far a share is above its exact part of the total, in cents times the sum of the weights.
spec fn excess(share: Int, total: Int, weights: [Cents], at: Int) -> Int {
  share * weights.sum() - total * weights[at]
}

// Each share is less than a cent from its exact part of the total.
spec fn are_within_a_cent(shares: [BigCents], total: Int, weights: [Cents]) -> Bool {
  shares.size == weights.size and every at, share in shares {
    -weights.sum() < excess(share.value(), total, weights, at) < weights.sum()
  }
}

// The prices go by the costs, or are equal if the whole cost is nothing.
pub spec fn are_fair_prices(prices: [BigCents], bid: Int, costs: [Cents]) -> Bool {
  prices.size == costs.size
    and if costs.sum() == 0 {
      every price in prices { -costs.size < price.value() * costs.size - bid < costs.size }
    } else {
      are_within_a_cent(prices, bid, costs)
    }
}

// Marks that many of the largest remainders, and of two that tie, the first.
fn mark_largest(remainders: [Cents], count: Int) -> List<Bool> {
  require 0 <= count <= remainders.size
  claim result.size == remainders.size and result.count(is_marked => is_marked) == count
  claim every won in 0..result.size {
    every lost in 0..result.size {
      if result[won] and not result[lost] {
        remainders[won] > remainders[lost] or remainders[won] == remainders[lost] and won < lost
      }
    }
  }

  order = List.filled_by(remainders.size, at => at).sorted_by(at => (-remainders[at], at))

  var marks = List.filled(remainders.size, false)
  for rank in 0..count {
    invariant every place, at in order { marks[at] == (place < rank) }

    marks[order[rank]] = true
  }

  marks
}

// Rounds each share down, and gives the leftover cents to the largest remainders.
fn split(total: BigCents, weights: [Cents]) -> List<BigCents> {
  require weights.sum() > 0
  claim result.sum(share => share.value()) == total.value()
  claim are_within_a_cent(result, total.value(), weights)

  whole = weights.sum()
  var shares = List<BigCents>(), remainders = List<Cents>(), leftover = total
  for at, weight in weights {
    invariant shares.size == at and remainders.size == at
    invariant leftover.value() == total.value() - shares.sum(share => share.value())
    invariant shares.sum(share => share.value()) * whole + remainders.sum()
      == total.value() * weights[..at].sum()
    invariant every remainder in remainders { 0 <= remainder < whole }
    invariant every done in 0..at {
      excess(shares[done].value(), total.value(), weights, done) == -remainders[done]
    }

    exact = total.mul(widen(weight)).div_rem_floor(widen(whole)) else panic("the whole isn't zero")
    remainders.push(exact.remainder.to_i128() else panic("a remainder is less than the whole"))
    leftover = leftover.sub(exact.quotient)
    shares.push(exact.quotient)
  }

  cents = leftover.to_int() else panic("less than a cent is left over for each share")
  prove cents * whole == remainders.sum()
  gets_a_cent = mark_largest(remainders, cents)
  prove every at in 0..weights.size {
    if gets_a_cent[at] { remainders[at] > 0 }
  } by {
    exact_shares_get_no_cent(remainders, gets_a_cent, whole)
  }

  spec floors = shares
  for at in 0..weights.size {
    invariant shares.size == weights.size
    invariant shares.sum(share => share.value())
      == floors.sum(share => share.value()) + gets_a_cent[..at].count(is_marked => is_marked)
    invariant every other in 0..weights.size {
      shares[other].value() == floors[other].value() + Int(other < at and gets_a_cent[other])
    }

    if gets_a_cent[at] { shares[at] = shares[at].add_int(1) }
  }

  shares
}

// If one did, so would every share with a remainder, and those come to less than a cent each.
proof fn exact_shares_get_no_cent(remainders: [Cents], marks: [Bool], whole: Int) {
  require marks.size == remainders.size, whole > 0
  require every remainder in remainders { 0 <= remainder < whole }
  require marks.count(is_marked => is_marked) * whole == remainders.sum()
  require every won in 0..marks.size {
    every lost in 0..marks.size {
      if marks[won] and not marks[lost] { remainders[won] >= remainders[lost] }
    }
  }

  claim every at in 0..marks.size {
    if marks[at] { remainders[at] > 0 }
  }

  if every at in 0..marks.size { marks[at] or remainders[at] == 0 } {
    prove every at in 0..=marks.size {
      remainders[..at].sum() <= marks[..at].count(is_marked => is_marked) * (whole - 1)
    }
  }
}

// Returns a price for each of the sections' costs.
pub fn spread(bid: BigCents, costs: [Cents]) -> List<BigCents> {
  require not costs.is_empty() and costs.sum() >= 0
  claim result.sum(price => price.value()) == bid.value()
  claim are_fair_prices(result, bid.value(), costs)

  if costs.sum() == 0 { split(bid, List<Cents>.filled(costs.size, 1)) } else { split(bid, costs) }
}
