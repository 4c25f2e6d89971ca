// A buyer's spreadsheet of changes, saved as CSV.
import csv
import ./money { Figure }
import ./names { Name }
import ./prices { Days, Quote, Subject, Update }

type Kind = rate | quantity | quote | withdraw

data Row { kind: Kind, name: Name, value: Figure?, supplier: Name?, lead: Days? }
  where (value is none) == (kind is :withdraw), "every row but a withdrawal needs a value",
    (supplier is none) == (kind is :rate | :quantity),
    "only quotes and withdrawals have a supplier, and they need one",
    lead is none or kind is :quote, "only a quote has a lead time"

Row is csv.Csv

pub data Unreadable { reason: Text }

fn Row.update(self) -> Update {
  match (@kind, @value, @supplier) {
    (:rate, some(price), _) => :rate(@name, price)
    (:quantity, some(amount), _) => :quantity(@name, amount)
    (:quote, some(price), some(supplier)) => :quote(@name, supplier, Quote { price, lead: @lead })
    (:withdraw, _, some(supplier)) => :withdraw(@name, supplier)
    else => panic("a Row has the cells that its kind needs")
  }
}

spec fn has_no_repeats(updates: [Update]) -> Bool {
  every later in 0..updates.size {
    every earlier in 0..later { updates[earlier].subject() != updates[later].subject() }
  }
}

// The positions of two updates to one subject.
data Repeat { earlier: Size, later: Size }

fn first_repeat(updates: [Update]) -> Repeat? {
  claim if result is some(repeat) {
    repeat.earlier < repeat.later < updates.size
      and updates[repeat.earlier].subject() == updates[repeat.later].subject()
      and has_no_repeats(updates[..repeat.later])
  } else {
    has_no_repeats(updates)
  }

  var seen = Map<Subject, Size>()
  for at, update in updates {
    if seen.get(update.subject()) is some(earlier) { return Repeat { earlier, later: at } }
    seen[update.subject()] = at
  }

  none
}

// The line that each row of a file starts on. Like `csv.decode`, it passes over blank rows.
fn row_lines(text: Str) -> List<Int> {
  var reader = csv.named_reader(text, ','), lines = List<Int>()
  while reader.next() {
    if not reader.row.all(cell => cell.is_empty()) { lines.push(reader.line) }
  }

  lines
}

// All five columns have to be there, so that a misspelled heading can't lose the lead times.
pub fn parse(contents: [u8]) -> List<Update> {
  claim if succeeds { has_no_repeats(result) }

  text = contents.utf8() else fail Unreadable { reason: "it isn't UTF-8" }
  rows = csv.decode<Row>(text, ',', csv.RecordOptions { trim_cells: true }) catch e {
    fail Unreadable { reason: "{e}" }
  }

  updates = rows.map(row => row.update())
  repeat = first_repeat(updates) else return updates
  lines = row_lines(text) catch _ { panic("the file has already been decoded") }
  fail Unreadable {
    reason: "line {lines[repeat.later]} repeats line {lines[repeat.earlier]}: "
      + "give each rate, each quantity and each supplier's quote just one row",
  }
}
