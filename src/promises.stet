// The spec's promises, as an estimator would put them. Nothing calls these: they're here to be
// proved. `Job.submit` is proved to go by the same test, `Sheet.is_current`.
import ./job { Job }
import ./markups { Basis }
import ./money { Figure }
import ./names { Name }
import ./prices { Prices, Question, Quote, Search, Update }
import ./review { review }
import ./sheet { Sheet }

pub fn what_was_not_consulted_never_matters(
  sheet: Sheet,
  edit prices: Prices,
  update: Update,
) -> Bool {
  proved require every question, _ in sheet.readings { not update.concerns(question) }
  claim result

  was_current = sheet.is_current(prices)
  prices.apply(update)
  sheet.is_current(prices) == was_current
}

pub fn a_moved_rate_is_a_conflict(
  sheet: Sheet,
  edit prices: Prices,
  material: Name,
  price: Figure,
) -> Bool {
  proved require sheet.readings.get(:rate(material)) is some(seen) and seen.value() != price
  claim result

  prices.apply(:set(:rate(material, price)))
  not sheet.is_current(prices)
}

pub fn a_moved_quantity_is_a_conflict(
  sheet: Sheet,
  edit prices: Prices,
  item: Name,
  amount: Figure,
) -> Bool {
  proved require sheet.readings.get(:quantity(item)) is some(seen) and seen.value() != amount
  claim result

  prices.apply(:set(:quantity(item, amount)))
  not sheet.is_current(prices)
}

pub fn a_cheaper_quote_is_a_conflict(
  sheet: Sheet,
  edit prices: Prices,
  search: Search,
  supplier: Name,
  quote: Quote,
) -> Bool {
  proved require sheet.readings.get(:cheapest(search)) is some(seen)
    and (seen.value() is none or seen.value() is some(lowest) and quote.price < lowest)
  proved require if search.within is some(limit) { quote.lead is some(days) and days <= limit }
  claim result

  prices.apply(:set(:quote(search.material, supplier, quote)))
  not sheet.is_current(prices)
}

pub fn losing_the_chosen_quote_is_a_conflict(
  sheet: Sheet,
  edit prices: Prices,
  search: Search,
  supplier: Name,
) -> Bool {
  proved require sheet.readings.get(:cheapest(search)) is some(:offer(chosen, _))
    and chosen == supplier
  claim result

  prices.apply(:withdraw(search.material, supplier))
  not sheet.is_current(prices)
}

pub fn a_pull_spares_a_section_that_found_others(
  sheet: Sheet,
  edit prices: Prices,
  supplier: Name,
) -> Bool {
  proved require sheet.is_current(prices)
  proved require every _, seen in sheet.readings {
    not (seen is :offer(chosen, _) and chosen == supplier)
  }

  claim result

  prices.apply(:pull(supplier))
  sheet.is_current(prices)
}

// No section goes into the bid on the price of a supplier that has backed out.
pub fn pulling_the_chosen_supplier_is_a_conflict(
  sheet: Sheet,
  edit prices: Prices,
  search: Search,
  supplier: Name,
) -> Bool {
  proved require sheet.readings.get(:cheapest(search)) is some(:offer(chosen, _))
    and chosen == supplier
  claim result

  prices.apply(:pull(supplier))
  not sheet.is_current(prices)
}

// A rival's quote doesn't alter a search unless it's both cheaper and in time.
pub fn a_quote_that_loses_is_no_conflict(
  edit prices: Prices,
  search: Search,
  supplier: Name,
  quote: Quote,
) -> Bool {
  proved require prices.answer(:cheapest(search)) is :offer(chosen, lowest)
    and chosen != supplier
    and (quote.price >= lowest
      or search.within is some(limit) and not (quote.lead is some(days) and days <= limit))
  claim result

  var sheet = Sheet.new()
  sheet.consult(prices, :cheapest(search))
  prices.apply(:set(:quote(search.material, supplier, quote)))
  sheet.is_current(prices)
}

pub fn a_line_that_stays_unpriced_gives_no_figure(
  sheet: Sheet,
  prices: Prices,
  label: Name,
  question: Question,
) -> Bool {
  proved require sheet.lines.get(label) is some(line) and line.uses(question)
  claim result

  is_priced = sheet.lines[label].amount(sheet.refreshed(prices).readings) is not none
  is_priced or review(sheet, prices).costs().get(question) is not some(:known(_))
}

// `basis` is none if the markup is being removed.
pub fn a_markup_makes_no_section_stale(
  edit job: Job,
  section: Name,
  markup: Name,
  basis: Basis?,
) -> Bool {
  proved require job.sections.has(section)
  claim if succeeds { result }

  status = job.status(section, Set())
  if basis is some(set) { job.set_markup(markup, set) } else { job.remove_markup(markup) }
  job.status(section, Set()) == status
}
