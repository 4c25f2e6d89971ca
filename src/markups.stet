// What takes a job's cost up to its bid: overhead, profit, a bond, a last-minute cut.
import big
import json { Json }
import ./money { BigCents, Cents, FourPlaces, widen }
import ./names { Name }

pub type Percent = FourPlaces where 0 <= it <= 100
pub type TwoPlaces = Decimal(2)
pub type LumpSum = TwoPlaces where 0 <= it <= 999_999_999.99

// A percentage's units are millionths.
const hundred_percent = 1_000_000
const max_of_bid = 500_000

pub type Basis =
  | of_cost(Percent)
  | of_subtotal(Percent)
  | add(LumpSum)
  | cut(LumpSum)
  | of_bid(Percent)

pub Basis is Json

// The markups, in the order in which they were first set.
pub type Markups { pub readonly bases: Map<Name, Basis> = Map() }
  claim @bases.values().sum(basis => basis.millionths_of_bid()) <= 500_000,
    "the percentages of the bid come to over 50"

pub Markups is Json

pub type MarkupError = over_half_of_bid | no_markup(Name)

pub MarkupError is Shown {
  fn text(self) -> Text {
    match self {
      :over_half_of_bid => "the --of-bid percentages would come to over 50"
      :no_markup(name) => "there's no markup called {name}"
    }
  }
}

pub data Markup { name: Name, basis: Basis, amount: BigCents }

// `markups` is in the order in which they're listed.
pub data Bid { markups: List<Markup>, amount: BigCents }

fn Basis.millionths_of_bid(self) -> Int {
  claim result == if self is :of_bid(percent) { percent.units } else { 0 }

  if self is :of_bid(percent) { percent.units } else { 0 }
}

fn Markups.millionths_of_bid(self) -> Int {
  @bases.values().sum(basis => basis.millionths_of_bid())
}

pub fn Markups.new() -> Markups { Markups {} }

// With this markup set, the percentages of the bid would come to 50 at most.
pub spec fn Markups.has_room_for(self, name: Name, basis: Basis) -> Bool {
  replaced = @bases.get(name)?.millionths_of_bid() else 0
  @millionths_of_bid() - replaced + basis.millionths_of_bid() <= 500_000
}

pub fn Markups.set(edit self, name: Name, basis: Basis) {
  claim succeeds == (old self).has_room_for(name, basis)
  claim if succeeds { @bases.get(name) == basis } else { identical(self, old self) }
  claim every other: Name {
    other == name or @bases.get(other) == (old @bases).get(other)
  }

  // A new markup takes the last turn, and one that's replaced keeps its own.
  claim if succeeds {
    @bases.keys() == (old @bases).keys() + if (old @bases).has(name) { [] } else { [name] }
  }

  replaced = @bases.get(name)?.millionths_of_bid() else 0
  if @millionths_of_bid() - replaced + basis.millionths_of_bid() > max_of_bid {
    fail MarkupError.over_half_of_bid
  }

  @bases[name] = basis
}

pub fn Markups.remove(edit self, name: Name) {
  claim succeeds == (old @bases).has(name)
  claim if succeeds { not @bases.has(name) } else { identical(self, old self) }
  claim every other: Name {
    other == name or @bases.get(other) == (old @bases).get(other)
  }

  if not @bases.has(name) { fail MarkupError.no_markup(name) }
  @bases.retain((other, _) => other != name)
}

// figure * percent / whole, to the nearest cent with half a cent up, or nothing if it's negative.
spec fn rounded_part(figure: Int, percent: Percent, whole: Int) -> Int {
  if figure < 0 or whole <= 0 { 0 } else { (2 * figure * percent.units + whole) / (2 * whole) }
}

// The cost, plus each of these markups that isn't a percentage of the bid.
spec fn subtotal_after(cost: Int, bases: [Basis]) -> Int {
  last = bases.last() else return cost
  above = subtotal_after(cost, bases[..bases.size - 1])
  match last {
    :of_cost(percent) => above + rounded_part(cost, percent, 1_000_000)
    :of_subtotal(percent) => above + rounded_part(above, percent, 1_000_000)
    :add(amount) => above + amount.units
    :cut(amount) => above - amount.units
    :of_bid(_) => above
  }
}

// What these markups' percentages of the bid come to, where `rest` is what all of them leave of it.
spec fn charges_on_bid(subtotal: Int, rest: Int, bases: [Basis]) -> Int {
  bases.sum(basis => {
    if basis is :of_bid(percent) { rounded_part(subtotal, percent, rest) } else { 0 }
  })
}

// The cost plus every markup.
pub spec fn Markups.bid_on(self, cost: Int) -> Int {
  bases = @bases.values()
  subtotal = subtotal_after(cost, bases)
  rest = 1_000_000 - bases.sum(basis => basis.millionths_of_bid())
  subtotal + charges_on_bid(subtotal, rest, bases)
}

// `whole` is the percentage that `figure` stands for, in millionths.
fn percent_of(figure: BigCents, percent: Percent, whole: Int = hundred_percent) -> BigCents {
  require whole > 0
  claim result.value() == rounded_part(figure.value(), percent, whole)

  if figure.negative { return widen(0) }
  figure.mul_int(percent.units).div_rounded(big.Integer.from_int(whole), :half_up)
    else panic("the whole isn't zero")
}

spec fn Bid.adds_up_from(self, cost: Int) -> Bool {
  @amount.value() == cost + @markups.sum(markup => markup.amount.value())
}

fn Bid.add(edit self, take markup: Markup) {
  @amount = @amount.add(markup.amount)
  @markups.push(markup)
}

pub fn Markups.apply_to(self, cost: Cents) -> Bid {
  claim result.amount.value() == @bid_on(cost)
  claim result.adds_up_from(cost)

  // Nothing is added unasked, and nothing but a cut takes the bid below cost.
  claim if @bases.is_empty() { result.amount.value() == cost }
  claim if @bases.values().all(basis => basis is not :cut(_)) { result.amount.value() >= cost }

  var bid = Bid { markups: [], amount: widen(cost) }
  names = @bases.keys()
  bases = @bases.values()
  for at, basis in bases {
    invariant bid.amount.value() == subtotal_after(cost, bases[..at]) and bid.adds_up_from(cost)

    amount = match basis {
      :of_cost(percent) => percent_of(widen(cost), percent)
      :of_subtotal(percent) => percent_of(bid.amount, percent)
      :add(sum) => widen(sum.units)
      :cut(sum) => widen(-sum.units)
      :of_bid(_) => continue
    }

    bid.add(Markup { name: names[at], basis, amount })
  }

  // The subtotal is what's left of the bid once these have been taken out of it.
  subtotal = bid.amount
  rest = hundred_percent - @millionths_of_bid()
  for at, basis in bases {
    invariant bid.amount.value()
      == subtotal.value() + charges_on_bid(subtotal.value(), rest, bases[..at])
    invariant bid.adds_up_from(cost)

    :of_bid(percent) = basis else continue
    bid.add(Markup { name: names[at], basis, amount: percent_of(subtotal, percent, rest) })
  }

  bid
}
