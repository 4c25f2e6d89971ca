// One job's shared state, and the rules for changing it. Its cost is the sum of the accepted
// sections, and its bid is that cost plus every markup.
import big
import json { Json }
import system
import ./markups { Basis, Bid, Markups }
import ./money { BigCents, Cents, big_amount_text, widen }
import ./names { Name }
import ./prices { Prices, Update }
import ./review { Review, review }
import ./shares { are_fair_prices, spread }
import ./sheet { Sheet }

// `session` numbers the file that has the section's work in progress.
pub data Section is Json { session: Int, accepted: Sheet? = none }

// `revising` is current, but its session has work that hasn't been accepted.
pub table Status | label: Str {
  unsubmitted    | "not submitted"
  stale          | "STALE"
  revising       | "being revised"
  current        | "current"
}

// It's saved as its digits. A bare BigCents would be too, but JSON refuses to read a very long one.
pub data SealedBid { cents: BigCents }

pub SealedBid is Shown, FromText {
  is_number = true

  fn text(self) -> Text { @cents.decimal() }

  fn read(text: Str) -> SealedBid? {
    SealedBid { cents: try big.Integer.parse_decimal(text, system.no_limit) }
  }
}

pub type Job {
  pub readonly prices: Prices = Prices {},
  pub readonly sections: Map<Name, Section> = Map(),
  pub readonly markups: Markups = Markups.new(),
  pub readonly sealed_bid: SealedBid? = none,
  // Numbers aren't reused, so a dropped section's work can't come back.
  pub readonly last_session: Int = 0,
}
  // Nothing in a sealed job ever changes.
  claim every method {
    if (old self).sealed_bid is not none { identical(self, old self) }
  }

  // Every session's number has been used up, and stays so.
  claim every _, section in @sections { section.session <= @last_session }
  claim every method { @last_session >= (old self).last_session }

pub Job is Json {
  is_saved = true
  sealed_bid as "sealed_total"
}

pub type Refusal =
  | no_quote(material: Name, supplier: Name)
  | no_quotes(supplier: Name)
  | no_section(Name)
  | section_exists(Name)
  | never_accepted(Name)
  | no_lines
  | unpriced(labels: List<Name>)
  | no_sections
  | not_current(section: Name, status: Status)
  | below_zero
  | wrong_bid(stated: BigCents, actual: BigCents, has_markups: Bool)
  | sealed

pub Refusal is Shown {
  fn text(self) -> Text {
    match self {
      :no_quote(material, supplier) => "{supplier} has no quote for {material}"
      :no_quotes(supplier) => "{supplier} has no quote on offer"
      :no_section(name) => "there's no section called {name}"
      :section_exists(name) => "there's already a section called {name}"
      :never_accepted(name) => "{name} has never been accepted"
      :no_lines => "the section has no lines"
      :unpriced(labels) => "these lines are unpriced: {labels.map(label => "{label}").join(", ")}"
      :no_sections => "the bid has no sections"
      :not_current(section, status) => "{section} is {status.label}"
      :below_zero => "the bid is below zero"
      :wrong_bid(stated, actual, has_markups) => {
        opening = if has_markups { "the bid comes" } else { "the sections come" }
        "{opening} to {big_amount_text(actual)}, not {big_amount_text(stated)}"
      }
      :sealed => "the bid is sealed"
    }
  }
}

// A submission that came back, because something that it consulted has changed.
pub data Returned { section: Name, review: Review }

// A section as it goes on the bid form.
pub data FormRow { section: Name, cost: Cents, price: BigCents }

// What a session goes back to if it's discarded.
pub fn Section.baseline(self) -> Sheet {
  claim if @accepted is some(sheet) {
    identical(result, sheet)
  } else {
    result.lines.is_empty() and result.readings.is_empty()
  }

  @accepted else Sheet.new()
}

pub fn Job.new() -> Job { Job {} }

// It differs from the earlier job in that one section at most.
spec fn Job.keeps_all_but(self, name: Name, earlier: Job) -> Bool {
  identical(@prices, earlier.prices)
    and identical(@markups, earlier.markups)
    and @sealed_bid == earlier.sealed_bid
    and every other: Name {
      other == name or identical(@sections.get(other), earlier.sections.get(other))
    }
}

pub fn Job.check_unsealed(self) {
  claim succeeds == (@sealed_bid is none)

  if @sealed_bid is not none { fail Refusal.sealed }
}

pub fn Job.update(edit self, update: Update) {
  claim fails
    == ((old @sealed_bid) is not none
      or update is :withdraw(material, supplier) and (old @prices).quote(material, supplier) is none
      or update is :pull(pulled) and (old @prices).has_no_quote_from(pulled))
  claim if succeeds { @prices.follows(old @prices, update) } else { identical(self, old self) }
  claim identical(self, Job { ..old self, prices: @prices })

  @check_unsealed()

  // A mistyped withdrawal would leave the real quote on offer, so the buyer has to hear of it.
  if update is :withdraw(material, supplier) and @prices.find_quote(material, supplier) is none {
    fail Refusal.no_quote(material, supplier)
  }

  if update is :pull(supplier) and @prices.materials_quoted_by(supplier).is_empty() {
    fail Refusal.no_quotes(supplier)
  }

  @prices.apply(update)
}

pub fn Job.set_markup(edit self, name: Name, basis: Basis) {
  claim succeeds == ((old @sealed_bid) is none and (old @markups).has_room_for(name, basis))
  claim if succeeds { @markups.bases.get(name) == basis } else { identical(self, old self) }
  claim identical(self, Job { ..old self, markups: @markups })
  claim every other: Name {
    other == name or @markups.bases.get(other) == (old @markups).bases.get(other)
  }

  @check_unsealed()
  @markups.set(name, basis)
}

pub fn Job.remove_markup(edit self, name: Name) {
  claim succeeds == ((old @sealed_bid) is none and (old @markups).bases.has(name))
  claim if succeeds { not @markups.bases.has(name) } else { identical(self, old self) }
  claim identical(self, Job { ..old self, markups: @markups })
  claim every other: Name {
    other == name or @markups.bases.get(other) == (old @markups).bases.get(other)
  }

  @check_unsealed()
  @markups.remove(name)
}

pub fn Job.section(self, name: Name) -> read Section {
  claim if @sections.has(name) { succeeds and identical(result, @sections[name]) } else { fails }

  @sections.get(name) else fail Refusal.no_section(name)
}

pub fn Job.open_section(edit self, name: Name, session: Int) {
  proved require session > @last_session
  claim succeeds == ((old @sealed_bid) is none and not (old @sections).has(name))
  claim if fails { identical(self, old self) }
  claim @keeps_all_but(name, old self)

  // It starts with nothing accepted, and with a session that none of this job's sections has had.
  claim if succeeds {
    @sections.get(name) is some(opened)
      and opened.accepted is none
      and opened.session == session
      and opened.session > old @last_session
  }

  @check_unsealed()
  if @sections.has(name) { fail Refusal.section_exists(name) }

  @last_session = session
  @sections[name] = Section { session }
}

pub fn Job.drop_section(edit self, name: Name) {
  claim succeeds == ((old @sealed_bid) is none and (old @sections).has(name))
  claim if succeeds { not @sections.has(name) } else { identical(self, old self) }
  claim @keeps_all_but(name, old self)

  @check_unsealed()
  if not @sections.has(name) { fail Refusal.no_section(name) }

  @sections.retain((other, _) => other != name)
}

pub fn Job.submit(edit self, name: Name, sheet: Sheet) {
  // A finished sheet is accepted if what it consulted still holds, and only then.
  claim succeeds
    == ((old @sealed_bid) is none
      and (old @sections).has(name)
      and sheet.is_finished()
      and sheet.stands_on(old @prices))
  claim if succeeds {
    identical(@sections[name], Section { session: (old @sections)[name].session, accepted: sheet })
  }

  claim if fails { identical(self, old self) }
  claim @keeps_all_but(name, old self)

  // A stale sheet comes back with its review against the job's prices, whatever else is wrong with
  // it.
  claim if (old @sealed_bid) is none
      and (old @sections).has(name)
      and not sheet.stands_on(old @prices) {
    fails Returned(back)
      and back.section == name
      and identical(back.review, review(sheet, old @prices))
  }

  @check_unsealed()
  if not @sections.has(name) { fail Refusal.no_section(name) }
  if not sheet.is_current(@prices) {
    fail Returned { section: name, review: review(sheet, @prices) }
  }

  if sheet.lines.is_empty() { fail Refusal.no_lines }

  unpriced = sheet.unpriced_lines()
  if not unpriced.is_empty() { fail Refusal.unpriced(unpriced) }

  @sections[name].accepted = sheet
}

// `revised` has the sections whose sessions differ from what was accepted.
pub fn Job.status(self, name: Name, revised: Set<Name>) -> Status {
  require @sections.has(name)
  claim (result is :unsubmitted) == (@sections[name].accepted is none)
  claim (result is :stale)
    == (@sections[name].accepted is some(sheet) and not sheet.stands_on(@prices))
  claim if result is :revising | :current { (result is :revising) == revised.has(name) }

  sheet = @sections[name].accepted else return :unsubmitted
  if not sheet.is_current(@prices) { return :stale }
  if revised.has(name) { :revising } else { :current }
}

fn Section.cost(self) -> Cents {
  claim result
    == if @accepted is some(sheet) {
      sheet.lines.values().sum(line => line.worth(sheet.readings))
    } else {
      0
    }

  @accepted?.cost() else 0
}

// The sum of the sections as they were accepted, before any markup.
pub fn Job.cost(self) -> Cents {
  claim result == @sum_of_lines()

  @sections.values().sum(section => section.cost())
}

pub fn Job.bid(self) -> Bid {
  claim result.amount.value() == @bid_on_lines()

  @markups.apply_to(@cost())
}

// The bid with each accepted section at current prices, or none if a line would be unpriced.
pub fn Job.bid_if_refreshed(self) -> BigCents? {
  var cost: Cents = 0
  for _, section in @sections {
    sheet = (section.accepted else continue).refreshed(@prices)
    if not sheet.unpriced_lines().is_empty() { return none }
    cost += sheet.cost()
  }

  @markups.apply_to(cost).amount
}

// Returns the first thing that stops the bid from being ready. A sealed one is still ready.
pub fn Job.obstacle(self, revised: Set<Name>) -> Refusal? {
  claim (result is none) == @is_ready(revised)

  if @sections.is_empty() { return :no_sections }
  for name, _ in @sections {
    status = @status(name, revised)
    if status is not :current { return :not_current(name, status) }
  }

  if @bid().amount.compare(widen(0)) < 0 { :below_zero } else { none }
}

spec fn Job.is_all_current(self) -> Bool {
  every _, section in @sections { section.accepted is some(sheet) and sheet.stands_on(@prices) }
}

// The sum of every line of every accepted section.
spec fn Job.sum_of_lines(self) -> Int {
  @sections.values().sum(section => {
    if section.accepted is some(sheet) {
      sheet.lines.values().sum(line => line.worth(sheet.readings))
    } else {
      0
    }
  })
}

spec fn Job.bid_on_lines(self) -> Int { @markups.bid_on(@sum_of_lines()) }

spec fn Job.is_ready(self, revised: Set<Name>) -> Bool {
  not @sections.is_empty()
    and @is_all_current()
    and (every name, _ in @sections { not revised.has(name) })
    and @bid_on_lines() >= 0
}

pub fn Job.bid_form(self, revised: Set<Name>) -> List<FormRow> {
  claim succeeds == @is_ready(revised)
  claim if succeeds { result.sum(row => row.price.value()) == @bid_on_lines() }

  // Each section is listed in its turn, at its own cost and within a cent of its exact share.
  claim if succeeds {
    result.size == @sections.size and every at, row in result {
      row.section == @sections.keys()[at] and row.cost == @sections.values()[at].cost()
    }
  }

  claim if succeeds {
    are_fair_prices(result.map(row => row.price), @bid_on_lines(), result.map(row => row.cost))
  }

  if @obstacle(revised) is some(refusal) { fail refusal }

  names = @sections.keys()
  costs = @sections.values().map(section => section.cost())
  prices = spread(@bid().amount, costs)
  List.filled_by(names.size, at => FormRow {
    section: names[at],
    cost: costs[at],
    price: prices[at],
  })
}

pub fn Job.seal(edit self, stated: BigCents, revised: Set<Name>) {
  claim succeeds
    == ((old @sealed_bid) is none and @is_ready(revised) and stated.value() == @bid_on_lines())
  claim if succeeds { @sealed_bid?.cents == stated } else { @sealed_bid == old @sealed_bid }
  claim identical(@sections, old @sections) and identical(@prices, old @prices)
  claim identical(@markups, old @markups)

  @check_unsealed()
  if @obstacle(revised) is some(refusal) { fail refusal }

  bid = @bid().amount
  if stated.compare(bid) != 0 {
    fail Refusal.wrong_bid(stated, bid, has_markups: not @markups.bases.is_empty())
  }

  @sealed_bid = SealedBid { cents: stated }
}

// Only an edit of the saved file can make this false.
pub fn Job.is_seal_intact(self) -> Bool {
  claim result
    == if @sealed_bid is some(sealed) {
      sealed.cents.value() == @bid_on_lines() and @is_all_current()
    } else {
      true
    }

  sealed = @sealed_bid else return true
  sealed.cents.compare(@bid().amount) == 0
    and @sections.all((name, _) => @status(name, Set()) is :current)
}
