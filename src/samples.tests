// Shorthand that the tests share.
import ./money { Figure }
import ./names { Name }
import ./prices { Days, Prices, Question, Quote, Search, Update }

pub fn name(text: Str) -> Name { Name.read(text) else panic("a test's names are valid") }

pub fn rate(material: Str, price: Figure) -> Update { :rate(name(material), price) }

pub fn quantity(item: Str, amount: Figure) -> Update { :quantity(name(item), amount) }

pub fn quote(material: Str, supplier: Str, price: Figure, lead: Days? = none) -> Update {
  :quote(name(material), name(supplier), Quote { price, lead })
}

pub fn withdraw(material: Str, supplier: Str) -> Update {
  :withdraw(name(material), name(supplier))
}

pub fn cheapest(material: Str, within: Days? = none) -> Question {
  :cheapest(Search { material: name(material), within })
}

pub fn prices_after(updates: [Update]) -> Prices {
  var prices = Prices {}
  for update in updates { prices.apply(update) }
  prices
}
