import ./samples { cheapest, name, prices_after, quantity, quote, rate, withdraw }

fn offer(supplier: Str, price: Figure) -> Answer { :offer(name(supplier), price) }

test "a rate, a quantity and a quote of one name are three things" {
  prices = prices_after([rate("sand", 30), quantity("sand", 8), quote("sand", "pit", 28)])
  expect prices.answer(:rate(name("sand"))) == :figure(30)
  expect prices.answer(:quantity(name("sand"))) == :figure(8)
  expect prices.answer(cheapest("sand")) == offer("pit", 28)
  expect prices.answer(:rate(name("lime"))) == :nothing
}

test "a search with a deadline passes over slow quotes, and those with no lead time" {
  prices = prices_after([
    quote("rebar", "unsure", 1),
    quote("rebar", "slow", 2, lead: 8),
    quote("rebar", "quick", 3, lead: 7),
  ])
  expect prices.answer(cheapest("rebar")) == offer("unsure", 1)
  expect prices.answer(cheapest("rebar", within: 8)) == offer("slow", 2)
  expect prices.answer(cheapest("rebar", within: 7)) == offer("quick", 3)
  expect prices.answer(cheapest("rebar", within: 6)) == :nothing
}

// Returns what becomes of a search that found Acme at 10, when Birch was asking 11.
fn search_after(update: Update) -> Answer {
  prices = prices_after([quote("rebar", "birch", 11), quote("rebar", "acme", 10), update])
  prices.answer_again(cheapest("rebar"), offer("acme", 10))
}

test "a search stands against dearer quotes and ties" {
  update = each(
    quote("rebar", "cole", 10.0001),
    quote("rebar", "cole", 10),
    quote("rebar", "birch", 10),
    quote("rebar", "acme", 10, lead: 90),
    withdraw("rebar", "birch"),
    quote("mesh", "cole", 1),
    rate("rebar", 1),
  )
  expect search_after(update) == offer("acme", 10)
}

test "a search is altered by a cheaper quote, or by a change to the one that it found" {
  expect search_after(quote("rebar", "cole", 9.9999)) == offer("cole", 9.9999)
  expect search_after(quote("rebar", "acme", 9)) == offer("acme", 9)
  expect search_after(quote("rebar", "acme", 11)) == offer("acme", 11)
  expect search_after(quote("rebar", "acme", 12)) == offer("birch", 11)
  expect search_after(withdraw("rebar", "acme")) == offer("birch", 11)
}
