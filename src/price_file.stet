// A buyer's spreadsheet of changes, saved as CSV.
import csv
import ./money { Figure }
import ./names { Name }
import ./prices { Days, Quote, Update }

type Kind = rate | quantity | quote | withdraw

data Row { kind: Kind, name: Name, value: Figure?, supplier: Name?, lead: Days? }
  where (value is none) == (kind is :withdraw), "every row but a withdrawal needs a value",
    (supplier is none) == (kind is :rate | :quantity),
    "only quotes and withdrawals have a supplier, and they need one",
    lead is none or kind is :quote, "only a quote has a lead time"

Row is csv.Csv

pub data Unreadable { reason: Text }

fn Row.update(self) -> Update {
  match (@kind, @value, @supplier) {
    (:rate, some(price), _) => :rate(@name, price)
    (:quantity, some(amount), _) => :quantity(@name, amount)
    (:quote, some(price), some(supplier)) => :quote(@name, supplier, Quote { price, lead: @lead })
    (:withdraw, _, some(supplier)) => :withdraw(@name, supplier)
    else => panic("a Row has the cells that its kind needs")
  }
}

// All five columns have to be there, so that a misspelled heading can't lose the lead times.
pub fn parse(contents: [u8]) -> List<Update> {
  text = contents.utf8() else fail Unreadable { reason: "it isn't UTF-8" }
  rows = csv.decode<Row>(text, ',', csv.RecordOptions { trim_cells: true }) catch e {
    fail Unreadable { reason: "{e}" }
  }

  rows.map(row => row.update())
}
