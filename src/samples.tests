// Shorthand that the tests share.
import ./money { Figure }
import ./names { Name }
import ./prices { Days, Prices, Question, Quote, Search, Update }
import ./sheet { Line, Sheet }

pub fn name(text: Str) -> Name { Name.read(text) else panic("a test's names are valid") }

pub fn rate(material: Str, price: Figure) -> Update { :set(:rate(name(material), price)) }

pub fn quantity(item: Str, amount: Figure) -> Update { :set(:quantity(name(item), amount)) }

pub fn quote(material: Str, supplier: Str, price: Figure, lead: Days? = none) -> Update {
  :set(:quote(name(material), name(supplier), Quote { price, lead }))
}

pub fn withdraw(material: Str, supplier: Str) -> Update {
  :withdraw(name(material), name(supplier))
}

pub fn pull(supplier: Str) -> Update { :pull(name(supplier)) }

pub fn cheapest(material: Str, within: Days? = none) -> Question {
  :cheapest(Search { material: name(material), within })
}

pub fn prices_after(updates: [Update]) -> Prices {
  var prices = Prices {}
  for update in updates { prices.apply(update) }
  prices
}

pub fn opening_prices() -> Prices {
  prices_after([quantity("slab", 120), rate("ready-mix", 142.5), quote("rebar", "acme", 1.1)])
}

// A slab priced on `opening_prices`: 17,955.00 of concrete, 11,220.00 of steel and a 900.00 pump.
pub fn slab_sheet() -> Sheet {
  prices = opening_prices()
  slab = name("slab")
  rebar = Search { material: name("rebar") }
  var sheet = Sheet.new()
  sheet.set_line(prices, name("pour"), Line {
    times: 1.05,
    quantity: slab,
    price: :rate(name("ready-mix")),
  })

  sheet.set_line(prices, name("steel"), Line { times: 85, quantity: slab, price: :cheapest(rebar) })
  sheet.set_line(prices, name("pump"), Line { price: :fixed(900) })
  sheet
}
