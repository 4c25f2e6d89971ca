import ./prices { Update }
import ./samples { cheapest, name, opening_prices, quantity, quote, rate, slab_sheet, withdraw }

fn review_after(sheet: Sheet, updates: [Update]) -> Review {
  var prices = opening_prices()
  for update in updates { prices.apply(update) }
  review(sheet, prices)
}

fn costs_after(updates: [Update]) -> List<Cents> {
  review_after(slab_sheet(), updates).changes.map((_, change) => change.cost)
}

test "a cheaper quote is a change, and its cost is the saving" {
  changes = review_after(slab_sheet(), [quote("rebar", "birch", 1.05)]).changes
  expect changes.keys() == [cheapest("rebar")]
  expect changes[cheapest("rebar")]
    == Change { was: :offer(name("acme"), 1.1), now: :offer(name("birch"), 1.05), cost: -51_000 }
}

test "what wasn't consulted isn't a change" {
  expect costs_after([rate("sand", 1), quantity("roof", 2), quote("mesh", "acme", 0)]).is_empty()
}

test "a rate that moved and came back isn't a change" {
  expect costs_after([rate("ready-mix", 150), rate("ready-mix", 142.5)]).is_empty()
}

test "a quantity is costed on all its lines at their old prices, and a rate on the new quantity" {
  expect costs_after([rate("ready-mix", 150), quantity("slab", 130)]) == [149_625 + 93_500, 102_375]
}

test "changes that cancel out are still changes" {
  expect costs_after([rate("ready-mix", 151), quote("rebar", "birch", 0.995)])
    == [107_100, -107_100]
}

test "a reading that no line uses can change, at no cost" {
  var sheet = slab_sheet()
  sheet.consult(opening_prices(), cheapest("precast"))
  expect review_after(sheet, [quote("precast", "cole", 200)]).changes.values()
    == [Change { was: :nothing, now: :offer(name("cole"), 200), cost: 0 }]
}

test "the last quote's withdrawal leaves its line unpriced" {
  found = review_after(slab_sheet(), [withdraw("rebar", "acme")])
  expect found.changes[cheapest("rebar")].now == :nothing
  expect found.after.unpriced_lines() == [name("steel")]
}
