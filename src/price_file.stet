// A buyer's spreadsheet of changes, saved as CSV.
import csv
import ./money { Figure }
import ./names { Name }
import ./prices { Days, Quote, Subject, Update }

type Kind = rate | quantity | quote | withdraw | pull

data Row { kind: Kind, name: Name?, value: Figure?, supplier: Name?, lead: Days? }
  where kind is not :pull
      or supplier is not none and name is none and value is none and lead is none,
    "a pull needs a supplier, and has no name, value or lead time",
    name is not none or kind is :pull, "name: must be a name, on one line",
    (value is none) == (kind is :withdraw | :pull), "every row but a withdrawal needs a value",
    (supplier is none) == (kind is :rate | :quantity),
    "only quotes and withdrawals have a supplier, and they need one",
    lead is none or kind is :quote, "only a quote has a lead time"

Row is csv.Csv

pub data Unreadable { reason: Text }

fn Row.update(self) -> Update {
  match (@kind, @name, @value, @supplier) {
    (:rate, some(material), some(price), _) => :rate(material, price)
    (:quantity, some(item), some(amount), _) => :quantity(item, amount)
    (:quote, some(material), some(price), some(supplier)) =>
      :quote(material, supplier, Quote { price, lead: @lead })
    (:withdraw, some(material), _, some(supplier)) => :withdraw(material, supplier)
    (:pull, _, _, some(supplier)) => :pull(supplier)
    else => panic("a Row has the cells that its kind needs")
  }
}

spec fn has_no_repeats(updates: [Update]) -> Bool {
  every later in 0..updates.size {
    every earlier in 0..later { updates[earlier].subject() != updates[later].subject() }
  }
}

// The positions of two updates to one subject.
data Repeat { earlier: Size, later: Size }

fn first_repeat(updates: [Update]) -> Repeat? {
  claim if result is some(repeat) {
    repeat.earlier < repeat.later < updates.size
      and updates[repeat.earlier].subject() == updates[repeat.later].subject()
      and has_no_repeats(updates[..repeat.later])
  } else {
    has_no_repeats(updates)
  }

  var seen = Map<Subject, Size>()
  for at, update in updates {
    if seen.get(update.subject()) is some(earlier) { return Repeat { earlier, later: at } }
    seen[update.subject()] = at
  }

  none
}

spec fn quotes_no_pulled_supplier(updates: [Update]) -> Bool {
  every pull in updates {
    every quote in updates {
      not (pull is :pull(pulled) and quote is :quote(_, from, _) and from == pulled)
    }
  }
}

// The positions of a pull and a quote for one supplier. Whichever is later would undo the other.
data Clash { supplier: Name, pull: Size, quote: Size }

fn first_clash(updates: [Update]) -> Clash? {
  claim if result is some(clash) {
    updates.get(clash.pull) == :pull(clash.supplier)
      and updates.get(clash.quote) is some(:quote(_, from, _))
      and from == clash.supplier
  } else {
    quotes_no_pulled_supplier(updates)
  }

  var pulls = Map<Name, Size>()
  for at, update in updates {
    invariant every done in 0..at {
      if updates[done] is :pull(supplier) { pulls.has(supplier) }
    }

    if update is :pull(supplier) { pulls[supplier] = at }
  }

  for at, update in updates {
    if update is :quote(_, supplier, _) and pulls.get(supplier) is some(pull) {
      return Clash { supplier, pull, quote: at }
    }
  }

  none
}

const spacing = ascii_set(" \t")

// The reader skips an empty line but counts it, so each row that looks blank is turned into one.
fn with_blank_rows_emptied(text: Str) -> Text {
  var reader = csv.reader(text, ','), lines = text.split('\n').list()

  // A row that isn't valid CSV is left for `csv.decode` to report, after any mistake above it.
  while reader.next() catch _ { false } {
    if reader.row.all(cell => cell.trim_chars(spacing).is_empty()) { lines[reader.line - 1] = "" }
  }

  lines.join("\n")
}

// The line that each row of a file starts on.
fn row_lines(text: Str) -> List<Int> {
  var reader = csv.named_reader(text, ','), lines = List<Int>()
  while reader.next() { lines.push(reader.line) }
  lines
}

// All five columns have to be there, so that a misspelled heading can't lose the lead times.
pub fn parse(contents: [u8]) -> List<Update> {
  claim if succeeds { has_no_repeats(result) and quotes_no_pulled_supplier(result) }

  written = contents.utf8() else fail Unreadable { reason: "it isn't UTF-8" }
  text = with_blank_rows_emptied(written)
  rows = csv.decode<Row>(text, ',', csv.RecordOptions { trim_cells: true }) catch e {
    fail Unreadable { reason: "{e}" }
  }

  updates = rows.map(row => row.update())
  if first_repeat(updates) is some(repeat) {
    lines = row_lines(text) catch _ { panic("the file has already been decoded") }
    fail Unreadable {
      reason: "line {lines[repeat.later]} repeats line {lines[repeat.earlier]}: "
        + "give each rate, each quantity and each supplier's quote just one row",
    }
  }

  if first_clash(updates) is some(clash) {
    lines = row_lines(text) catch _ { panic("the file has already been decoded") }
    fail Unreadable {
      reason: "line {lines[clash.pull]} pulls {clash.supplier}, but line {lines[clash.quote]} is a "
        + "quote from it: remove one, or import the pull first in a file of its own",
    }
  }

  updates
}
