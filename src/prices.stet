// What the buyers keep up to date, and the questions that an estimator can ask of it.
import json { Json }
import ./money { Figure }
import ./names { Name, NewName }

pub type Days = Int where 0 <= it

pub data Quote is Json { price: Figure, lead: Days? = none }

// A search for the lowest price of a material. `within` is the longest lead time that will do.
pub data Search is Json { material: Name, within: Days? = none }

pub type Question = rate(Name) | quantity(Name) | cheapest(Search)
pub Question is Json

// That there was nothing to find is an answer too, and can go stale like any other.
pub type Answer = nothing | figure(Figure) | offer(supplier: Name, price: Figure)
pub Answer is Json

// One row of the price list.
pub type Entry =
  | rate(material: Name, price: Figure)
  | quantity(item: Name, amount: Figure)
  | quote(material: Name, supplier: Name, quote: Quote)

pub type Update =
  | set(Entry)
  | withdraw(material: Name, supplier: Name)
  | pull(supplier: Name)  // withdraws all of its quotes

pub data Prices is Json {
  rates: Map<Name, Figure> = Map(),
  quantities: Map<Name, Figure> = Map(),
  quotes: Map<Name, Map<Name, Quote>> = Map(),  // by material, and then by supplier
}

pub fn Answer.value(self) -> Figure? {
  match self {
    :nothing => none
    :figure(figure) | :offer(_, figure) => figure
  }
}

pub spec fn Prices.quote(self, material: Name, supplier: Name) -> Quote? {
  offers = try @quotes.get(material)
  offers.get(supplier)
}

pub spec fn Prices.has_no_quote_from(self, supplier: Name) -> Bool {
  every material: Name { @quote(material, supplier) is none }
}

// The price at which a supplier meets a search, if it does.
spec fn Prices.offered(self, search: Search, supplier: Name) -> Figure? {
  quote = try @quote(search.material, supplier)
  limit = search.within else return quote.price
  if quote.lead is some(days) and days <= limit { quote.price } else { none }
}

spec fn is_stated(answer: Answer, figure: Figure?) -> Bool {
  if figure is some(stated) { answer == :figure(stated) } else { answer is :nothing }
}

// What it means for an answer to be true of these prices. In a tie, several are.
pub spec fn Prices.bears_out(self, question: Question, answer: Answer) -> Bool {
  match question {
    :rate(material) => is_stated(answer, @rates.get(material))
    :quantity(item) => is_stated(answer, @quantities.get(item))
    :cheapest(search) => match answer {
      :nothing => every supplier: Name { @offered(search, supplier) is none }
      :figure(_) => false
      :offer(chosen, lowest) => @offered(search, chosen) == lowest and every supplier: Name {
        if @offered(search, supplier) is some(price) { lowest <= price }
      }
    }
  }
}

// A quote that states no lead time can't be relied on to meet a deadline.
fn Search.allows(self, quote: Quote) -> Bool {
  limit = @within else return true
  quote.lead is some(days) and days <= limit
}

fn Prices.cheapest(self, search: Search) -> Answer {
  claim @bears_out(:cheapest(search), result)

  offers = @quotes.get(search.material) else return :nothing
  var best = Answer.nothing
  for supplier, quote in offers {
    invariant best is :nothing
      or best is :offer(chosen, lowest) and @offered(search, chosen) == lowest
    invariant every seen: Name {
      if not _rest.has(seen) and @offered(search, seen) is some(price) {
        best is :offer(_, lowest) and lowest <= price
      }
    }

    if not search.allows(quote) { continue }
    if best is :offer(_, lowest) and lowest <= quote.price { continue }
    best = :offer(supplier, quote.price)
  }

  best
}

fn stated(figure: Figure?) -> Answer { :figure(figure else return :nothing) }

pub fn Prices.answer(self, question: Question) -> Answer {
  claim @bears_out(question, result)

  match question {
    :rate(material) => stated(@rates.get(material))
    :quantity(item) => stated(@quantities.get(item))
    :cheapest(search) => @cheapest(search)
  }
}

pub fn Prices.find_quote(self, material: Name, supplier: Name) -> Quote? {
  offers = try @quotes.get(material)
  offers.get(supplier)
}

pub fn Prices.materials_quoted_by(self, supplier: Name) -> List<Name> {
  claim every material: Name {
    result.has(material) == (@quote(material, supplier) is not none)
  }

  @quotes.filter_map((material, offers) => if offers.has(supplier) { material } else { none })
}

// Answers a question again. A supplier who was found before keeps its place in a tie.
pub fn Prices.answer_again(self, question: Question, was: Answer) -> Answer {
  claim @bears_out(question, result)
  claim (result == was) == @bears_out(question, was)

  now = @answer(question)
  :cheapest(search) = question else return now
  :offer(supplier, _) = was else return now
  quote = @find_quote(search.material, supplier) else return now
  if search.allows(quote) and now.value() == quote.price { return :offer(supplier, quote.price) }
  now
}

// A material stays in `quotes` after its last quote is withdrawn.
fn Prices.is_quoted(self, material: Name) -> Bool {
  @quotes.get(material) is some(offers) and not offers.is_empty()
}

pub spec fn gives_quote_from(updates: [Update], supplier: Name) -> Bool {
  any update in updates { update is :set(:quote(_, from, _)) and from == supplier }
}

// Returns the suppliers that these updates give a quote, and that have none on offer. Quotes are
// kept by material, so this looks for them all in one pass, and not in a pass for each.
fn Prices.absent_suppliers(self, updates: [Update]) -> Set<Name> {
  claim every supplier: Name {
    result.has(supplier) == (@has_no_quote_from(supplier) and gives_quote_from(updates, supplier))
  }

  var absent = Set<Name>()
  for at, update in updates {
    invariant every supplier: Name {
      absent.has(supplier) == gives_quote_from(updates[..at], supplier)
    }

    if update is :set(:quote(_, supplier, _)) { absent.add(supplier) }
  }

  for _, offers in @quotes {
    invariant every supplier: Name {
      absent.has(supplier)
        == (gives_quote_from(updates, supplier)
          and every material: Name { _rest.has(material) or @quote(material, supplier) is none })
    }

    if absent.is_empty() { break }
    for supplier, _ in offers { absent.swap_remove(supplier) }
  }

  absent
}

// Returns the names that these prices lack, in the order in which the updates first give them.
pub fn Prices.new_names(self, updates: [Update]) -> Set<NewName> {
  claim every supplier: Name {
    result.has(:supplier(supplier))
      == (@has_no_quote_from(supplier) and gives_quote_from(updates, supplier))
  }

  absent = @absent_suppliers(updates)
  var found = Set<NewName>()
  for at, update in updates {
    invariant every supplier: Name {
      found.has(:supplier(supplier))
        == (absent.has(supplier) and gives_quote_from(updates[..at], supplier))
    }

    match update {
      :set(:rate(material, _)) => if not @rates.has(material) { found.add(:rate(material)) }
      :set(:quantity(item, _)) => if not @quantities.has(item) { found.add(:quantity(item)) }
      :set(:quote(material, supplier, _)) => {
        if not @is_quoted(material) { found.add(:quote(material)) }
        if absent.has(supplier) { found.add(:supplier(supplier)) }
      }
      :withdraw(_, _) | :pull(_) => {}
    }
  }

  found
}

// Whether an update is to the rate, the quantity or the quotes that a question is about. A pull
// may be to any material's quotes.
pub spec fn Update.concerns(self, question: Question) -> Bool {
  match self {
    :set(:rate(material, _)) => question == :rate(material)
    :set(:quantity(item, _)) => question == :quantity(item)
    :set(:quote(material, _, _)) | :withdraw(material, _) =>
      question is :cheapest(search) and search.material == material
    :pull(_) => question is :cheapest(_)
  }
}

// These prices are the earlier ones with that one update made, and nothing else changed.
pub spec fn Prices.follows(self, earlier: Prices, update: Update) -> Bool {
  rates_follow = every material: Name {
    @rates.get(material) == match update {
      :set(:rate(named, price)) if named == material => some(price)
      else => earlier.rates.get(material)
    }
  }

  quantities_follow = every item: Name {
    @quantities.get(item) == match update {
      :set(:quantity(named, amount)) if named == item => some(amount)
      else => earlier.quantities.get(item)
    }
  }

  quotes_follow = every material: Name {
    every supplier: Name {
      @quote(material, supplier) == match update {
        :set(:quote(named, from, quote)) if named == material and from == supplier => some(quote)
        :withdraw(named, from) if named == material and from == supplier => none
        :pull(from) if from == supplier => none
        else => earlier.quote(material, supplier)
      }
    }
  }

  rates_follow and quantities_follow and quotes_follow
}

// These prices have what the update gave, or lack the quotes that it withdrew.
pub spec fn Prices.has_in_force(self, update: Update) -> Bool {
  match update {
    :set(:rate(material, price)) => @rates.get(material) == price
    :set(:quantity(item, amount)) => @quantities.get(item) == amount
    :set(:quote(material, supplier, quote)) => @quote(material, supplier) == quote
    :withdraw(material, supplier) => @quote(material, supplier) is none
    :pull(supplier) => @has_no_quote_from(supplier)
  }
}

pub fn Prices.apply(edit self, update: Update) {
  claim @follows(old self, update)

  // The answers to other questions are as true as they were.
  claim every question: Question {
    every answer: Answer {
      update.concerns(question)
        or @bears_out(question, answer) == (old self).bears_out(question, answer)
    }
  }

  match update {
    :set(:rate(material, price)) => @rates[material] = price
    :set(:quantity(item, amount)) => @quantities[item] = amount
    :set(:quote(material, supplier, quote)) =>
      @quotes.get_or_insert(material, Map())[supplier] = quote
    :withdraw(material, supplier) => if edit @quotes.get(material) is some(offers) {
      offers.swap_remove(supplier)
    }
    :pull(supplier) => for _, edit offers in @quotes { offers.swap_remove(supplier) }
  }
}
