// A section's working: its lines, and every reading that was taken to price them.
import json { Json }
import ./money { Cents, Factor, Figure, extend }
import ./names { Name }
import ./prices { Answer, Prices, Question, Search }

// Where a line's unit price comes from.
pub type Source = fixed(Figure) | rate(Name) | cheapest(Search)
pub Source is Json

// A line comes to times * quantity * price. With no quantity, it's times * price.
pub data Line is Json { times: Factor = 1, quantity: Name? = none, price: Source }

pub type Readings = Map<Question, Answer>

pub type Sheet {
  pub readonly lines: Map<Name, Line> = Map(),
  pub readonly readings: Readings = Map(),
}
  // No line uses a rate, a quantity or a search that isn't on record.
  claim every _, line in @lines { line.is_recorded_in(@readings) }

pub Sheet is Json
pub Sheet is Equal

pub fn Line.quantity_question(self) -> Question? { :quantity(try @quantity) }

pub fn Line.price_question(self) -> Question? {
  match @price {
    :fixed(_) => none
    :rate(material) => :rate(material)
    :cheapest(search) => :cheapest(search)
  }
}

pub fn Line.uses(self, question: Question) -> Bool {
  claim result == match question {
    :quantity(item) => @quantity == item
    :rate(material) => @price == :rate(material)
    :cheapest(search) => @price == :cheapest(search)
  }

  @quantity_question() == question or @price_question() == question
}

fn Line.is_recorded_in(self, readings: Readings) -> Bool {
  if @quantity_question() is some(question) and not readings.has(question) { return false }
  readings.has(@price_question() else return true)
}

// The claim on Sheet, without the helper that it shares with the reader of saved sheets.
pub proof fn what_a_line_uses_is_on_record(sheet: Sheet, label: Name, question: Question) {
  require sheet.lines.get(label) is some(line) and line.uses(question)
  claim sheet.readings.has(question)
}

pub fn Line.quantity_in(self, readings: Readings) -> Figure? {
  question = @quantity_question() else return 1
  readings.get(question)?.value()
}

pub fn Line.price_in(self, readings: Readings) -> Figure? {
  if @price is :fixed(price) { return price }
  readings.get(try @price_question())?.value()
}

spec fn figure_seen(readings: Readings, question: Question) -> Figure? {
  match readings.get(question) {
    some(:figure(figure)) | some(:offer(_, figure)) => figure
    else => none
  }
}

// What a line comes to, with its quantity from one set of readings and its price from another.
pub spec fn Line.comes_to(self, quantities: Readings, prices: Readings) -> Cents? {
  quantity: Figure = if @quantity is some(item) {
    try figure_seen(quantities, :quantity(item))
  } else {
    1
  }

  price = match @price {
    :fixed(figure) => figure
    :rate(material) => try figure_seen(prices, :rate(material))
    :cheapest(search) => try figure_seen(prices, :cheapest(search))
  }

  extend(@times, quantity, price)
}

// Returns none if the line is unpriced, because one of its readings found nothing.
pub fn Line.amount(self, readings: Readings) -> Cents? {
  claim result == @comes_to(readings, readings)

  extend(@times, try @quantity_in(readings), try @price_in(readings))
}

// What the line adds to its sheet's cost. A sheet with an unpriced line can't be accepted.
pub fn Line.worth(self, readings: Readings) -> Cents {
  claim result == (@comes_to(readings, readings) else 0)

  @amount(readings) else 0
}

pub fn Sheet.new() -> Sheet { Sheet {} }

// Returns the session's reading. The first one stands, so that all its lines use the same figure.
pub fn Sheet.consult(edit self, prices: Prices, question: Question) -> ignorable Answer {
  claim @readings.get(question) == result
  claim (old @readings).has(question) or prices.bears_out(question, result)
  claim every earlier, answer in old @readings { @readings.get(earlier) == answer }
  claim every recorded, _ in @readings { recorded == question or (old @readings).has(recorded) }
  claim identical(@lines, old @lines)

  @readings.get_or_insert_by(question, () => prices.answer(question))
}

pub fn Sheet.set_line(edit self, prices: Prices, label: Name, line: Line) {
  claim @lines.get(label) == line
  claim every other: Name {
    other == label or @lines.get(other) == (old @lines).get(other)
  }

  claim every earlier, answer in old @readings { @readings.get(earlier) == answer }
  claim every recorded, answer in @readings {
    (old @readings).has(recorded) or line.uses(recorded) and prices.bears_out(recorded, answer)
  }

  if line.quantity_question() is some(question) { @consult(prices, question) }
  if line.price_question() is some(question) { @consult(prices, question) }
  @lines[label] = line
}

pub type EditError = no_line(Name) | not_consulted | in_use(line: Name)

pub EditError is Shown {
  fn text(self) -> Text {
    match self {
      :no_line(label) => "the section has no line called {label}"
      :not_consulted => "the section hasn't consulted that"
      :in_use(label) => "the line {label} uses that, so change or remove the line first"
    }
  }
}

// The line's readings stay on record, since they may be why it was removed.
pub fn Sheet.remove_line(edit self, label: Name) {
  claim succeeds == (old @lines).has(label)
  claim not @lines.has(label)
  claim every other: Name {
    other == label or @lines.get(other) == (old @lines).get(other)
  }

  claim identical(@readings, old @readings)

  if not @lines.has(label) { fail EditError.no_line(label) }
  @lines.retain((other, _) => other != label)
}

// Strikes a reading from the record, when the estimator says that nothing rests on it.
pub fn Sheet.forget(edit self, question: Question) {
  claim succeeds
    == ((old @readings).has(question) and every _, line in @lines { not line.uses(question) })
  claim if succeeds { not @readings.has(question) } else { identical(self, old self) }
  claim every other: Question {
    other == question or @readings.get(other) == (old @readings).get(other)
  }

  claim identical(@lines, old @lines)

  if not @readings.has(question) { fail EditError.not_consulted }
  for label, line in @lines {
    if line.uses(question) { fail EditError.in_use(label) }
  }

  @readings.retain((other, _) => other != question)
}

// Some line that uses this reading is unpriced.
pub spec fn Sheet.has_unpriced_user(self, question: Question) -> Bool {
  any _, line in @lines {
    line.uses(question) and line.comes_to(@readings, @readings) is none
  }
}

pub fn Sheet.questions_of_unpriced_lines(self) -> Set<Question> {
  claim every question: Question { result.has(question) == @has_unpriced_user(question) }

  var used = Set<Question>()
  for _, line in @lines {
    if line.amount(@readings) is not none { continue }
    if line.quantity_question() is some(question) { used.add(question) }
    if line.price_question() is some(question) { used.add(question) }
  }

  used
}

// It has lines, and every one of them is priced.
pub spec fn Sheet.is_finished(self) -> Bool {
  not @lines.is_empty() and every _, line in @lines { line.amount(@readings) is not none }
}

pub fn Sheet.unpriced_lines(self) -> List<Name> {
  @lines.filter_map((label, line) => if line.amount(@readings) is none { label } else { none })
}

pub fn Sheet.cost(self) -> Cents { @lines.values().sum(line => line.worth(@readings)) }

// Everything that the sheet consulted is still true of these prices.
pub spec fn Sheet.stands_on(self, prices: Prices) -> Bool {
  every question, answer in @readings { prices.bears_out(question, answer) }
}

pub fn Sheet.is_current(self, prices: Prices) -> Bool {
  claim result == @stands_on(prices)

  @readings.all((question, was) => prices.answer_again(question, was) == was)
}

// Returns the same lines, with every reading taken again.
pub fn Sheet.refreshed(self, prices: Prices) -> Sheet {
  claim result.stands_on(prices)
  claim identical(result.lines, @lines)
  claim every question: Question { result.readings.has(question) == @readings.has(question) }
  claim every question, was in @readings {
    (result.readings.get(question) == was) == prices.bears_out(question, was)
  }

  var readings: Readings = Map()
  for question, was in @readings { readings[question] = prices.answer_again(question, was) }
  Sheet { lines: @lines, readings }
}
