// What has changed under a sheet, and what each change costs.
import ./money { Cents, extend }
import ./prices { Answer, Prices, Question }
import ./sheet { Line, Readings, Sheet }

// `cost` is what this change adds to the section's cost, with an unpriced line counted as nothing.
// That could mislead, so other modules get it only from `Review.costs`.
pub type Change { pub was: Answer, pub now: Answer, cost: Cents = 0 }

// What an estimator is told that a change costs. A line that loses its price isn't a saving, and
// one that's still waiting for a price or a quantity isn't free.
pub type Cost = known(Cents) | unknown | unpriced

pub type Changes = Map<Question, Change>

pub data Review { changes: Changes, before: Sheet, after: Sheet }

fn differences(before: Readings, after: Readings) -> Changes {
  require every question, _ in before { after.has(question) }
  claim every question: Question {
    result.has(question) == (before.has(question) and before.get(question) != after.get(question))
  }

  claim every question, change in result {
    before.get(question) == change.was and after.get(question) == change.now
  }

  claim total_cost(result) == 0
  claim every _, change in result { change.cost == 0 }

  var changes: Changes = Map()
  for question, was in before {
    now = after[question]
    if now != was { changes[question] = Change { was, now } }
  }

  changes
}

// What a line would be worth if only its quantity had changed.
fn worth_at_old_price(line: Line, before: Readings, after: Readings) -> Cents {
  claim result == (line.comes_to(after, before) else 0)

  quantity = line.quantity_in(after) else return 0
  price = line.price_in(before) else return 0
  extend(line.times, quantity, price)
}

spec fn total_cost(changes: Changes) -> Int { changes.values().sum(change => change.cost) }

// What a change to one reading adds to one line.
spec fn cost_to_line(line: Line, question: Question, before: Readings, after: Readings) -> Int {
  if not line.uses(question) { return 0 }

  was = line.comes_to(before, before) else 0
  with_new_quantity = line.comes_to(after, before) else 0
  now = line.comes_to(after, after) else 0
  if question is :quantity(_) { with_new_quantity - was } else { now - with_new_quantity }
}

// Only the costs differ.
spec fn are_same_changes(first: Changes, second: Changes) -> Bool {
  every question: Question {
    first.get(question)?.was == second.get(question)?.was
      and first.get(question)?.now == second.get(question)?.now
  }
}

fn charge(edit changes: Changes, question: Question?, cost: Cents) {
  proved require cost == 0 or question is some(changed) and changes.has(changed)
  claim total_cost(changes) == total_cost(old changes) + cost
  claim are_same_changes(changes, old changes)
  claim every changed, change in changes {
    change.cost == (old changes)[changed].cost + if question == changed { cost } else { 0 }
  }

  if edit changes.get(question else return) is some(change) { change.cost += cost }
}

// If both of a line's readings have changed, the new quantity is costed at the old price, and then
// the new price on the new quantity.
pub fn review(sheet: Sheet, prices: Prices) -> Review {
  claim identical(result.before, sheet) and identical(result.after, sheet.refreshed(prices))

  // It lists just the readings that no longer hold, each with what was seen and what's true now.
  claim every question, was in sheet.readings {
    result.changes.has(question) == not prices.bears_out(question, was)
  }

  claim every question, change in result.changes {
    sheet.readings.get(question) == change.was and prices.bears_out(question, change.now)
  }

  // No cent of the difference goes unexplained, or is counted twice.
  claim total_cost(result.changes) == result.after.cost() - sheet.cost()

  // Each change is charged with what it does to the lines that use it, and nothing else.
  claim every question, change in result.changes {
    change.cost == sheet.lines.values()
      .sum(line => cost_to_line(line, question, sheet.readings, result.after.readings))
  }

  after = sheet.refreshed(prices)
  var changes = differences(sheet.readings, after.readings)
  spec uncosted = changes
  lines = sheet.lines.values()
  for at, line in lines {
    invariant are_same_changes(changes, uncosted)
    invariant total_cost(changes)
      == lines[..at].sum(done => done.worth(after.readings))
        - lines[..at].sum(done => done.worth(sheet.readings))
    invariant every question, change in changes {
      change.cost
        == lines[..at].sum(done => cost_to_line(done, question, sheet.readings, after.readings))
    }

    midway = worth_at_old_price(line, sheet.readings, after.readings)
    charge(edit changes, line.quantity_question(), midway - line.worth(sheet.readings))
    charge(edit changes, line.price_question(), line.worth(after.readings) - midway)
  }

  Review { changes, before: sheet, after }
}

pub fn Review.costs(self) -> Map<Question, Cost> {
  claim every question, _ in result { @changes.has(question) }

  // A change has a figure just when every line that uses it would be priced after a refresh.
  claim every question, change in @changes {
    result.get(question)
      == if not @after.has_unpriced_user(question) {
        Cost.known(change.cost)
      } else if change.now is :nothing {
        Cost.unpriced
      } else {
        Cost.unknown
      }
  }

  unsettled = @after.questions_of_unpriced_lines()
  var costs = Map<Question, Cost>()
  for question, change in @changes {
    costs[question] = if not unsettled.has(question) {
      :known(change.cost)
    } else if change.now is :nothing {
      :unpriced
    } else {
      :unknown
    }
  }

  costs
}
