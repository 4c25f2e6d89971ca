import ./samples { name }

// The markups are called 0, 1, 2 and so on.
fn markups_of(bases: [Basis]) -> Markups {
  var markups = Markups.new()
  for at, basis in bases { markups.set(name("{at}"), basis) }
  markups
}

fn amounts(cost: Cents, bases: [Basis]) -> List<Cents> {
  markups_of(bases).apply_to(cost).markups.map(markup => {
    markup.amount.to_i128() else panic("a test's amounts are small")
  })
}

fn Markups.listed(self) -> Text {
  @apply_to(0).markups.map(markup => "{markup.name}").join(" ")
}

test "each kind of markup is taken on its own figure" {
  bases: List<Basis> = [:of_bid(1.5), :of_cost(8), :cut(1000), :of_subtotal(5.25)]
  expect amounts(5_901_000, bases) == [472_080, -100_000, 329_337, 100_544]
  expect markups_of(bases).apply_to(5_901_000).amount == widen(6_702_961)
}

test "a subtotal has only the markups above it, and the cost has none" {
  expect amounts(1000, [:add(10), :of_subtotal(10), :of_cost(10), :add(5)]) == [1000, 200, 100, 500]
}

test "percentages of the bid allow for each other" {
  expect amounts(7000, [:of_bid(10), :of_bid(20)]) == [1000, 2000]
}

test "a markup is rounded once, and half a cent goes up" {
  expect amounts(1, [:of_cost(50), :of_cost(49.9999), :of_subtotal(25)]) == [1, 0, 1]
  expect amounts(2, [:of_bid(20)]) == [1] and amounts(2, [:of_bid(19.9999)]) == [0]
}

test "a percentage of a negative figure is nothing" {
  expect amounts(1000, [:cut(20), :of_subtotal(10), :of_cost(10), :of_bid(10)])
    == [-2000, 0, 100, 0]
}

test "markups that compound are exact however large" {
  markups = markups_of(List.filled(200, Basis.of_subtotal(100)))
  expect markups.apply_to(3).amount == widen(3).shl(200)
}

test "a markup keeps its turn when it's set again, but not when it's removed" {
  var markups = markups_of([:of_bid(1), :add(1), :add(2), :add(3)])
  expect markups.listed() == "1 2 3 0"
  markups.set(name("0"), :of_cost(1))
  markups.set(name("2"), :cut(2))
  expect markups.listed() == "0 1 2 3"
  markups.remove(name("1"))
  markups.set(name("1"), :add(1))
  expect markups.listed() == "0 2 3 1"
  expect markups.remove(name("4")) fails :no_markup(_)
}

test "the percentages of the bid come to 50 at most, without the one that's replaced" {
  var markups = markups_of([:of_bid(30), :of_bid(20), :of_cost(100)])
  expect markups.set(name(each("2", "3")), :of_bid(0.0001)) fails :over_half_of_bid
  expect markups.set(name("0"), :of_bid(30.0001)) fails :over_half_of_bid
  markups.set(name("0"), :of_bid(29))
  markups.set(name("2"), :of_bid(1))
  expect markups.apply_to(100).amount == widen(200)
}
