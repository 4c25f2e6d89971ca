// What the commands print.
import unicode
import ./job { FormRow, Job }
import ./markups { Basis, Percent }
import ./money {
  BigCents, Cents, amount_text, big_amount_text, big_difference_text, difference_text, price_text,
  quantity_text, widen,
}
import ./names { Name, NewName }
import ./prices { Answer, Days, Entry, Prices, Question }
import ./review { Cost, Review, review }
import ./sheet { Line, Sheet }

fn days_text(days: Days) -> Text { days.with_noun("day", "days") }

// The cells that describe an entry: its kind, its name, its number, and for a quote, its terms.
fn entry_row(entry: Entry) -> List<Text> {
  match entry {
    :rate(material, price) => ["rate", "{material}", price_text(price)]
    :quantity(item, amount) => ["quantity", "{item}", quantity_text(amount)]
    :quote(material, supplier, quote) => {
      lead = if quote.lead is some(days) { " in {days_text(days)}" } else { "" }
      ["quote", "{material}", price_text(quote.price), "from {supplier}{lead}"]
    }
  }
}

pub fn entry_saved(entry: Entry) -> Text { "Saved: {entry_row(entry).join(" ")}\n" }

// The materials are in the order of the price list.
pub fn withdrawn(supplier: Name, materials: [Name]) -> Text {
  materials.sorted().map(material => "Saved: quote {material} withdrawn by {supplier}\n").join("")
}

fn new_name_line(new_name: NewName) -> Text {
  described = match new_name {
    :rate(material) => "rate {material}"
    :quantity(item) => "quantity {item}"
    :quote(material) => "quote {material}"
    :supplier(supplier) => "supplier {supplier}"
    :markup(name) => "markup {name}"
  }

  "New name: {described}\n"
}

pub fn new_names(names: Set<NewName>) -> Text { names.map(name => new_name_line(name)).join("") }

pub fn price_list(prices: Prices) -> Text {
  var rows = List<List<Text>>()
  for item in prices.quantities.keys().sorted() {
    rows.push(entry_row(:quantity(item, prices.quantities[item])))
  }

  for material in prices.rates.keys().sorted() {
    rows.push(entry_row(:rate(material, prices.rates[material])))
  }

  for material in prices.quotes.keys().sorted() {
    for offer in prices.quotes[material].entry_list().sorted_by(offer => offer.value.price) {
      rows.push(entry_row(:quote(material, offer.key, offer.value)))
    }
  }

  if rows.is_empty() { return "There are no prices yet.\n" }
  unicode.format_table(rows, [:left, :left, :right])
}

fn question_text(question: Question) -> Text {
  match question {
    :rate(material) => "rate {material}"
    :quantity(item) => "quantity {item}"
    :cheapest(search) => {
      deadline = if search.within is some(days) { " within {days_text(days)}" } else { "" }
      "cheapest {search.material}{deadline}"
    }
  }
}

fn answer_text(question: Question, answer: Answer) -> Text {
  match answer {
    :nothing => "none"
    :figure(amount) if question is :quantity(_) => quantity_text(amount)
    :figure(price) => price_text(price)
    :offer(supplier, price) => "{price_text(price)} from {supplier}"
  }
}

// Shows the session's reading, and warns if it has been overtaken.
pub fn reading(sheet: Sheet, prices: Prices, question: Question) -> Text {
  was = sheet.readings[question]
  now = prices.answer_again(question, was)
  warning = if now == was { "" } else { " (stale, now {answer_text(question, now)})" }
  "{question_text(question)}: {answer_text(question, was)}{warning}\n"
}

fn line_row(sheet: Sheet, label: Name, line: Line) -> List<Text> {
  var factors = List<Text>()
  if line.times != 1 { factors.push(quantity_text(line.times)) }
  if line.quantity is some(item) {
    quantity = line.quantity_in(sheet.readings).map(amount => quantity_text(amount))
    factors.push("{quantity else "?"} ({item})")
  }

  price = line.price_in(sheet.readings).map(figure => price_text(figure)) else "?"
  source = line.price_question().map(question => " ({question_text(question)})") else ""
  factors.push("{price}{source}")
  amount = line.amount(sheet.readings).map(cents => amount_text(cents)) else "unpriced"
  ["{label}", factors.join(" x "), amount]
}

fn line_text(sheet: Sheet, label: Name, line: Line) -> Text {
  unicode.format_table([line_row(sheet, label, line)], [])
}

// Shows a line that has just been set, what it consulted, and any line that it replaced.
pub fn line(sheet: Sheet, prices: Prices, label: Name, replaced: Line?) -> Text {
  set = sheet.lines[label]
  var text = ""
  if set.quantity_question() is some(question) { text += reading(sheet, prices, question) }
  if set.price_question() is some(question) { text += reading(sheet, prices, question) }
  text += line_text(sheet, label, set)
  if replaced is some(was) { text += "Replaced: {line_text(sheet, label, was)}" }
  text
}

fn total_text(sheet: Sheet) -> Text {
  if sheet.unpriced_lines().is_empty() { amount_text(sheet.cost()) } else { "incomplete" }
}

pub fn worksheet(sheet: Sheet, prices: Prices) -> Text {
  var rows = sheet.lines.map((label, line) => line_row(sheet, label, line))
  rows.push(["Total", "", total_text(sheet)])
  var text = unicode.format_table(rows, [:left, :left, :right])
  if not sheet.readings.is_empty() { text += "\nConsulted:\n" }
  for question, _ in sheet.readings { text += "  {reading(sheet, prices, question)}" }
  text
}

fn cost_text(cost: Cost) -> Text {
  match cost {
    :known(cents) => difference_text(cents)
    :unknown => "unknown"
    :unpriced => "unpriced"
  }
}

fn total_cost_text(found: Review) -> Text {
  if found.before.unpriced_lines().is_empty() and found.after.unpriced_lines().is_empty() {
    difference_text(found.after.cost() - found.before.cost())
  } else {
    "unknown"
  }
}

pub fn changes(found: Review) -> Text {
  costs = found.costs()
  var rows: List<List<Text>> = [["  Changed", "Was", "Now", "Cost"]]
  for question, change in found.changes {
    rows.push([
      "  {question_text(question)}",
      answer_text(question, change.was),
      answer_text(question, change.now),
      cost_text(costs[question]),
    ])
  }

  rows.push(["  Total", total_text(found.before), total_text(found.after), total_cost_text(found)])
  unicode.format_table(rows, [:left, :left, :left, :right])
}

pub fn returned(name: Name, found: Review) -> Text {
  "Returned {name}.\n{changes(found)}To take these up, refresh the section and submit it again.\n"
}

fn percent_text(percent: Percent) -> Text { "{percent.text().without_trailing_zeros()}%" }

fn basis_text(basis: Basis) -> Text {
  match basis {
    :of_cost(percent) => "{percent_text(percent)} of cost"
    :of_subtotal(percent) => "{percent_text(percent)} of subtotal"
    :add(amount) => "add {amount_text(amount.units)}"
    :cut(amount) => "cut {amount_text(amount.units)}"
    :of_bid(percent) => "{percent_text(percent)} of bid"
  }
}

pub fn markup_saved(name: Name, basis: Basis, is_new: Bool) -> Text {
  warning = if is_new { new_name_line(:markup(name)) } else { "" }
  "Saved: markup {name} {basis_text(basis)}\n{warning}"
}

fn markup_table(job: Job, is_any_stale: Bool) -> Text {
  if job.markups.bases.is_empty() { return "" }

  bid = job.bid()
  var rows: List<List<Text>> = [["Markup", "Basis", "Amount"]]
  for markup in bid.markups {
    rows.push(["{markup.name}", basis_text(markup.basis), big_difference_text(markup.amount)])
  }

  rows.push(["Bid", "", big_amount_text(bid.amount)])
  if is_any_stale {
    rows.push(["If refreshed", "", job.bid_if_refreshed().map(big_amount_text) else "unknown"])
  }

  "\n{unicode.format_table(rows, [:left, :left, :right])}"
}

fn verdict(job: Job, revised: Set<Name>) -> Text {
  if job.sealed_bid is some(bid) { return "Sealed at {big_amount_text(bid.cents)}." }
  if job.obstacle(revised) is some(obstacle) { return "Not ready to seal: {obstacle}." }
  "Ready to seal."
}

pub fn summary(job: Job, revised: Set<Name>) -> Text {
  var rows: List<List<Text>> = [["Section", "Status", "Accepted", "Since then"]]
  var details = "", is_any_stale = false
  for name, section in job.sections {
    status = job.status(name, revised)
    var row: List<Text> = ["{name}", status.label]
    if section.accepted is some(sheet) {
      row.push(amount_text(sheet.cost()))
      if status is :stale {
        is_any_stale = true
        found = review(sheet, job.prices)
        row.push(total_cost_text(found))
        details += "\nSince {name} was accepted:\n{changes(found)}"
      }
    }

    rows.push(row)
  }

  rows.push(["Total", "", amount_text(job.cost())])
  sections = unicode.format_table(rows, [:left, :left, :right, :right])
  "{sections}{markup_table(job, is_any_stale)}{details}\n{verdict(job, revised)}\n"
}

fn form_cells(label: Str, cost: Cents, price: BigCents) -> List<Text> {
  [label, amount_text(cost), big_difference_text(price.sub(widen(cost))), big_amount_text(price)]
}

pub fn bid_form(job: Job, form: [FormRow]) -> Text {
  var rows: List<List<Text>> = [["Section", "Cost", "Markup", "Price"]]
  for row in form { rows.push(form_cells("{row.section}", row.cost, row.price)) }
  rows.push(form_cells("Total", job.cost(), job.bid().amount))
  unicode.format_table(rows, [:left, :right, :right, :right])
}
