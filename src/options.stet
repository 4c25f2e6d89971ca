// The command line. The comments beside its fields and cases are the text of --help.
import cli
import ./markups { Basis, LumpSum, Percent, TwoPlaces }
import ./money { BigCents, Factor, Figure, amount_text, big_amount_text, read_amount }
import ./names { Name }
import ./prices { Days, Question, Search }
import ./sheet { Line, Source }

// Prices one job's sections in a shared folder, and accepts each only on current prices.
pub data Options {
  job: cli.File?,        // the shared folder, or else $BIDDAY_JOB, or else the current folder
  wait: Duration = 10s,  // how long to wait if the folder is locked
  command: Command,
}

pub Options is cli.Cli { job as "-j --job FOLDER", command as "COMMAND" }

pub type Command =
  | init  // start a job in the folder
  | rate(material: Name, price: Figure)  // set a material's rate
  | quantity(item: Name, amount: Figure)  // set a measured quantity
  | quote(material: Name, supplier: Name, price: Figure, Terms)  // add or replace a quote
  | withdraw(material: Name, supplier: Name)  // take a quote off offer
  | pull(supplier: Name)  // take all of a supplier's quotes off offer
  | import(file: cli.FileOrDash)  // make all the changes in a CSV file at once
  | prices  // list all rates, quantities and quotes, outside any session
  | open(section: Name)  // add a section to the bid, and start its pricing session
  | look(section: Name, Topic)  // consult a rate, a quantity or a search, and record it
  | line(section: Name, label: Name, Pricing)  // add or replace a line
  | remove(section: Name, label: Name)  // remove a line
  | forget(section: Name, Topic)  // strike a reading that nothing rests on from the record
  | show(section: Name, Version)  // print a section's lines and readings
  | submit(section: Name)  // have a section accepted, or returned with what has changed
  | refresh(section: Name)  // take every reading again, and reprice the lines
  | discard(section: Name)  // throw away a session's work since the section was last accepted
  | drop(section: Name)  // take a section out of the bid
  | markup(name: Name, Marking)  // add or replace a markup on the job's cost
  | unmark(name: Name)  // remove a markup
  | summary  // print the bid, and mark the sections that have gone stale
  | watch  // print the summary whenever it changes, until the bid is sealed
  | bid  // print each section's cost, markup and price, for the bid form
  | seal(total: Total)  // freeze the bid, if every section is current and the bid is TOTAL

pub data Terms {
  lead: Days?,  // the lead time
}

pub Terms is cli.Cli { lead as "--lead DAYS" }

pub data Total { cents: BigCents }

pub Total is Shown {
  fn text(self) -> Text { big_amount_text(@cents) }
}

pub Total is FromText {
  misfit = "must be an amount, such as 1,200.50"

  fn read(text: Str) -> Total? { Total { cents: try read_amount(text) } }
}

pub data Version {
  accepted: Bool,  // as it was last accepted, in place of its session
}

pub Version is cli.Cli

pub type Topic =
  | rate(material: Name)                // a material's rate
  | quantity(item: Name)                // a measured quantity
  | cheapest(material: Name, Deadline)  // the lowest quote for a material

pub data Deadline {
  within: Days?,  // only count quotes whose lead time is at most this
}

pub Deadline is cli.Cli { within as "--within DAYS" }

pub fn Topic.question(self) -> Question {
  match self {
    :rate(material) => :rate(material)
    :quantity(item) => :quantity(item)
    :cheapest(material, deadline) => :cheapest(Search { material, within: deadline.within })
  }
}

pub data Pricing {
  times: Factor = 1,  // a count, or a factor such as 1.05 for waste
  quantity: Name?,    // multiply by this measured quantity
  rate: Name?,        // price it at this material's rate
  cheapest: Name?,    // price it at this material's lowest quote
  within: Days?,      // only count quotes whose lead time is at most this
  price: Figure?,     // price it at a figure of your own
}
  where Int(rate is not none) + Int(cheapest is not none) + Int(price is not none) == 1,
    "give exactly one of --rate, --cheapest and --price",
    within is none or cheapest is not none, "--within goes with --cheapest"

pub Pricing is cli.Cli {
  quantity as "--quantity ITEM"
  rate as "--rate MATERIAL"
  cheapest as "--cheapest MATERIAL"
  within as "--within DAYS"
}

fn Pricing.source(self) -> Source {
  if @rate is some(material) { return :rate(material) }
  if @cheapest is some(material) { return :cheapest(Search { material, within: @within }) }
  :fixed(@price else panic("a Pricing has one source"))
}

pub fn Pricing.line(self) -> Line {
  Line { times: @times, quantity: @quantity, price: @source() }
}

pub data Lump { amount: LumpSum }

pub Lump is Shown, FromText {
  misfit = "must be an amount below a billion, such as 1,200.50"

  fn text(self) -> Text { amount_text(@amount.units) }

  fn read(text: Str) -> Lump? {
    cents = try read_amount(text)?.to_int()
    Lump { amount: try LumpSum.of(TwoPlaces.units(cents)) }
  }
}

pub data Marking {
  of_cost: Percent?,      // P% of the accepted sections
  of_subtotal: Percent?,  // P% of those and the markups above this one
  add: Lump?,             // add a lump sum
  cut: Lump?,             // take off a lump sum
  of_bid: Percent?,       // P% of the final bid, with this markup in it
}
  where Int(of_cost is not none)
        + Int(of_subtotal is not none)
        + Int(add is not none)
        + Int(cut is not none)
        + Int(of_bid is not none)
      == 1, "give exactly one of --of-cost, --of-subtotal, --add, --cut and --of-bid"

pub Marking is cli.Cli {
  of_cost as "--of-cost P"
  of_subtotal as "--of-subtotal P"
  add as "--add AMOUNT"
  cut as "--cut AMOUNT"
  of_bid as "--of-bid P"
}

pub fn Marking.basis(self) -> Basis {
  if @of_cost is some(percent) { return :of_cost(percent) }
  if @of_subtotal is some(percent) { return :of_subtotal(percent) }
  if @add is some(lump) { return :add(lump.amount) }
  if @cut is some(lump) { return :cut(lump.amount) }
  :of_bid(@of_bid else panic("a Marking has one basis"))
}
