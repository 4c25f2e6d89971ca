// A buyer's spreadsheet of changes, saved as CSV.
import csv
import ./money { Figure }
import ./names { Name }
import ./prices { Days, Quote, Update }

type Kind = rate | quantity | quote | withdraw | pull

data Row { kind: Kind, name: Name?, value: Figure?, supplier: Name?, lead: Days? }

Row is csv.Csv

pub data Unreadable { reason: Text }

// Returns the row's update, or refuses a row that lacks a cell or has one too many.
fn Row.update(self, line: Int) -> Update {
  mistake = match (@kind, @name, @value, @supplier, @lead) {
    // These are the cells that each kind of row needs.
    (:rate, some(material), some(price), none, none) => return :set(:rate(material, price))
    (:quantity, some(item), some(amount), none, none) => return :set(:quantity(item, amount))
    (:quote, some(material), some(price), some(supplier), lead) =>
      return :set(:quote(material, supplier, Quote { price, lead }))
    (:withdraw, some(material), none, some(supplier), none) => return :withdraw(material, supplier)
    (:pull, none, none, some(supplier), none) => return :pull(supplier)

    // Any other row is refused for the first of these that fits it.
    (:pull, _, _, _, _) => "a pull needs a supplier, and has no name, value or lead time"
    (_, none, _, _, _) => "name: {Name.misfit}"
    (:rate | :quantity | :quote, _, none, _, _) | (:withdraw, _, some(_), _, _) =>
      "every row but a withdrawal needs a value"
    (:rate | :quantity, _, _, some(_), _) | (:quote | :withdraw, _, _, none, _) =>
      "only quotes and withdrawals have a supplier, and they need one"
    (_, _, _, _, some(_)) => "only a quote has a lead time"
  }

  fail Unreadable { reason: "{mistake}, on line {line}" }
}

// What a row sets or withdraws. Of two rows with one subject, the later would undo the earlier.
// A pull also undoes its supplier's quotes, which have other subjects: `first_clash` finds those.
type Subject = rate(Name) | quantity(Name) | quote(material: Name, supplier: Name) | pull(Name)

fn subject(update: Update) -> Subject {
  match update {
    :set(:rate(material, _)) => :rate(material)
    :set(:quantity(item, _)) => :quantity(item)
    :set(:quote(material, supplier, _)) | :withdraw(material, supplier) =>
      :quote(material, supplier)
    :pull(supplier) => :pull(supplier)
  }
}

spec fn has_no_repeats(updates: [Update]) -> Bool {
  every later in 0..updates.size {
    every earlier in 0..later { subject(updates[earlier]) != subject(updates[later]) }
  }
}

// The positions of two updates to one subject.
data Repeat { earlier: Size, later: Size }

fn first_repeat(updates: [Update]) -> Repeat? {
  claim if result is some(repeat) {
    repeat.earlier < repeat.later < updates.size
      and subject(updates[repeat.earlier]) == subject(updates[repeat.later])
      and has_no_repeats(updates[..repeat.later])
  } else {
    has_no_repeats(updates)
  }

  var seen = Map<Subject, Size>()
  for at, update in updates {
    if seen.get(subject(update)) is some(earlier) { return Repeat { earlier, later: at } }
    seen[subject(update)] = at
  }

  none
}

spec fn quotes_no_pulled_supplier(updates: [Update]) -> Bool {
  every pull in updates {
    every quote in updates {
      not (pull is :pull(pulled) and quote is :set(:quote(_, from, _)) and from == pulled)
    }
  }
}

// The positions of a pull and a quote for one supplier. Whichever is later would undo the other.
data Clash { supplier: Name, pull: Size, quote: Size }

fn first_clash(updates: [Update]) -> Clash? {
  claim if result is some(clash) {
    updates.get(clash.pull) == :pull(clash.supplier)
      and updates.get(clash.quote) is some(:set(:quote(_, from, _)))
      and from == clash.supplier
  } else {
    quotes_no_pulled_supplier(updates)
  }

  var pulls = Map<Name, Size>()
  for at, update in updates {
    invariant every done in 0..at {
      if updates[done] is :pull(supplier) { pulls.has(supplier) }
    }

    if update is :pull(supplier) { pulls[supplier] = at }
  }

  for at, update in updates {
    if update is :set(:quote(_, supplier, _)) and pulls.get(supplier) is some(pull) {
      return Clash { supplier, pull, quote: at }
    }
  }

  none
}

const spacing = ascii_set(" \t")

// The reader skips an empty line but counts it, so each row that looks blank is turned into one.
fn with_blank_rows_emptied(text: Str) -> Text {
  var reader = csv.reader(text, ','), lines = text.split('\n').list()

  // A row that isn't valid CSV is left for `read_rows` to report, after any mistake above it.
  while reader.next() catch _ { false } {
    if reader.row.all(cell => cell.trim_chars(spacing).is_empty()) { lines[reader.line - 1] = "" }
  }

  lines.join("\n")
}

const trimmed = csv.RecordOptions { trim_cells: true }

// Returns a reader that's past the heading. All five columns have to be there, even if there are no
// rows, so that a misspelled heading can't lose the lead times.
fn read_heading(text: Str) -> csv.Reader {
  reader = csv.named_reader(text, ',')

  // Decoding a row would blame that row for a missing column, so the heading is decoded by itself.
  // A quoted name in it may span lines.
  last_line = reader.line + reader.names.sum(name => name.count("\n"))
  var heading = ""
  for at, line in text.split('\n') {
    if at == last_line { break }
    heading += "{line}\n"
  }

  _ = csv.decode<Row>(heading, ',', trimmed)
  reader
}

// Returns each row's update, and the line that the row starts on. It stops at the first mistake.
fn read_rows(text: Str) -> (List<Update>, List<Int>) {
  var reader = read_heading(text), updates = List<Update>(), lines = List<Int>()
  while reader.next() {
    updates.push(reader.decode<Row>(trimmed).update(reader.line))
    lines.push(reader.line)
  }

  (updates, lines)
}

pub fn parse(contents: [u8]) -> List<Update> {
  claim if succeeds { has_no_repeats(result) and quotes_no_pulled_supplier(result) }

  text = contents.utf8() else fail Unreadable { reason: "it isn't UTF-8" }
  (updates, lines) = read_rows(with_blank_rows_emptied(text)) catch e {
    fail match e {
      Unreadable(row) => row
      else => Unreadable { reason: "{e}" }
    }
  }

  if first_repeat(updates) is some(repeat) {
    fail Unreadable {
      reason: "line {lines[repeat.later]} repeats line {lines[repeat.earlier]}: "
        + "give each rate, each quantity and each supplier's quote just one row",
    }
  }

  if first_clash(updates) is some(clash) {
    fail Unreadable {
      reason: "line {lines[clash.pull]} pulls {clash.supplier}, but line {lines[clash.quote]} is a "
        + "quote from it: remove one, or import the pull first in a file of its own",
    }
  }

  updates
}
