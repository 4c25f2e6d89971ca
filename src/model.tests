// Plays generated bid days through the real main, beside a plain model of the spec that shares no
// code with it. Prices are whole dollars, and are few, so that ties and returns are common.
import random { Rng }
import server/scenarios { CommandResult, read_file, run_command, write_file }
import ./running { bidday, import_rows, on_machine, remove_file }

type Material = sand | lime
type Supplier = acme | birch | cole
type Trade = walls | floors
type Dollars = Int where 1 <= it <= 3
type Lead = Int where 0 <= it <= 2

type Label = base | extra | trim

table Times | text: Str | thousandths: Int {
  one       | "1"       | 1000
  waste     | "1.05"    | 1050
  third     | "0.335"   | 335
}

type Topic = rate(Material) | area | cheapest(Material, Lead?)
type Price = fixed(Dollars) | rate(Material) | cheapest(Material, Lead?)

data Item { times: Times, by_area: Bool, price: Price }

type News =
  | rate(Material, Dollars)
  | area(Dollars)
  | quote(Material, Supplier, Dollars, Lead?)
  | withdraw(Material, Supplier)
  | pull(Supplier)

type Action =
  | look(Topic)
  | line(Label, Item)
  | remove(Label)
  | forget(Topic)
  | refresh
  | submit
  | discard
  | drop

type Loss = deleted | emptied | cut_short

type Margin = overhead | profit | bond

table Percent | text: Str | thousandths: Int {
  zero        | "0"       | 0
  small       | "1.5"     | 15
  fifth       | "20"      | 200
  large       | "30"      | 300
  half        | "50"      | 500
  whole       | "100"     | 1000
}

table Lump | cents: Int {
  penny    | 1
  little   | 150
  most     | 800
}

type Charge = of_cost(Percent) | of_subtotal(Percent) | add(Lump) | cut(Lump) | of_bid(Percent)

data Marked { margin: Margin, charge: Charge }

type Step =
  | buy(News)
  | import(List<News>)
  | open(Trade)
  | work(Trade, Action)
  | lose(Trade, Loss, attempt: Action)
  | mark(Margin, Charge)
  | unmark(Margin)

data Offer { material: Material, supplier: Supplier, price: Int, lead: Lead? }
data Seen { value: Int?, supplier: Supplier? = none }

data Work { lines: Map<Label, Item> = Map(), seen: Map<Topic, Seen> = Map() }

// A section is in the bid if it has a session.
data Model {
  rates: Map<Material, Int> = Map(),
  area: Int? = none,
  offers: List<Offer> = [],
  sessions: Map<Trade, Work> = Map(),
  accepted: Map<Trade, Work> = Map(),
  openings: List<Trade> = [],  // in the order of their session files
  markups: List<Marked> = [],  // in the order first set
}

// Everything that a fresh look could rightly find.
fn Model.right_answers(self, topic: Topic) -> List<Seen> {
  match topic {
    :rate(material) => [Seen { value: @rates.get(material) }]
    :area => [Seen { value: @area }]
    :cheapest(material, limit) => {
      eligible = @offers.filter(offer => {
        offer.material == material and (limit is none or (offer.lead else 99) <= (limit else 0))
      })

      lowest = eligible.map(offer => offer.price).min() else return [Seen { value: none }]
      eligible
        .filter(offer => offer.price == lowest)
        .map(offer => Seen { value: lowest, supplier: offer.supplier })
    }
  }
}

fn Model.changed_topics(self, work: Work) -> List<Topic> {
  work.seen.keys().filter(topic => not @right_answers(topic).has(work.seen[topic]))
}

fn Item.topics(self) -> List<Topic> {
  area: List<Topic> = if @by_area { [:area] } else { [] }
  match @price {
    :fixed(_) => area
    :rate(material) => area + [:rate(material)]
    :cheapest(material, limit) => area + [:cheapest(material, limit)]
  }
}

fn Work.cents(self, item: Item) -> Int? {
  var thousandths = item.times.thousandths
  if item.price is :fixed(dollars) { thousandths *= dollars }
  for topic in item.topics() { thousandths *= try @seen[topic].value }
  (thousandths + 5) / 10
}

fn Work.uses(self, topic: Topic) -> Bool { @lines.any((_, item) => item.topics().has(topic)) }

fn Work.is_priced(self) -> Bool { @lines.all((_, item) => @cents(item) is not none) }

fn Work.total(self) -> Int { @lines.values().sum(item => @cents(item) else 0) }

fn dollars(cents: Int) -> Text {
  if cents < 0 { "-{dollars(-cents)}" } else { "{cents / 100}.{(cents % 100).zero_pad(2)}" }
}

fn signed(cents: Int) -> Text {
  if cents > 0 { "+{dollars(cents)}" } else { dollars(cents) }
}

fn Work.total_text(self) -> Text {
  if @is_priced() { dollars(@total()) } else { "incomplete" }
}

fn deadline(option: Str, days: Lead?) -> Text {
  if days is some(count) { " {option} {count}" } else { "" }
}

fn Topic.words(self) -> Text {
  match self {
    :rate(material) => "rate {material.name}"
    :area => "quantity area"
    :cheapest(material, limit) => "cheapest {material.name}{deadline("--within", limit)}"
  }
}

fn Topic.heading(self) -> Text {
  :cheapest(material, some(days)) = self else return @words()
  "cheapest {material.name} within {days.with_noun("day", "days")}"
}

fn Seen.text(self, topic: Topic) -> Text {
  value = @value else return "none"
  if topic is :area { return "{value}" }
  if @supplier is some(supplier) { "{value}.00 from {supplier.name}" } else { "{value}.00" }
}

fn Item.words(self) -> Text {
  price = match @price {
    :fixed(amount) => "price {amount}"
    :rate(material) => Topic.rate(material).words()
    :cheapest(material, limit) => Topic.cheapest(material, limit).words()
  }

  "--times {@times.text} --{price}{if @by_area { " --quantity area" } else { "" }}"
}

type Row = List<Text>

fn Work.row(self, heading: Str, item: Item) -> Row {
  var factors = List<Text>()
  if item.times is not :one { factors.push(item.times.text) }
  for topic in item.topics() {
    value = @seen[topic].value
    factors.push(
      if topic is :area {
        "{value.map(area => "{area}") else "?"} (area)"
      } else {
        "{value.map(price => "{price}.00") else "?"} ({topic.heading()})"
      }
    )
  }

  if item.price is :fixed(price) { factors.push("{price}.00") }
  [heading, factors.join(" x "), @cents(item).map(dollars) else "unpriced"]
}

// Splits a report into its cells, which are at least two spaces apart.
fn rows_of(report: Str) -> List<Row> {
  report.lines()
    .map(line => line.split_text("  ").map(cell => Text(cell.trim())).filter(cell => cell != ""))
}

fn expect_refusal(command: Str, reason: Str) {
  outcome = run_command(command)
  expect outcome.exit_code == 1 and outcome.stdout == "" and outcome.stderr.contains(reason)
}

// The spec leaves a tie open, so the model looks at which of the right answers the program took.
fn Model.record(edit self, trade: Trade, topic: Topic) {
  if @sessions[trade].seen.has(topic) { return }

  shown = bidday("show {trade.name}")
  seen = @right_answers(topic).first_where(answer => {
    shown.contains("  {topic.heading()}: {answer.text(topic)}\n")
  }) else panic("a wrong reading of {topic.heading()}: {shown}")

  @sessions[trade].seen[topic] = seen
}

// Takes up the changes one at a time, the area first, and costs each by how far the total moves.
// Returns what they cost in all.
fn Model.check_changes(self, work: Work, report: Str) -> Text {
  rows = rows_of(report)
  topics = @changed_topics(work)
  var refreshed = copy work, repriced = copy work
  for topic in topics { refreshed.seen[topic] = @right_answers(topic)[0] }
  for topic in topics.sorted_by(topic => topic is not :area) {
    answers = @right_answers(topic)
    before = repriced.total()
    repriced.seen[topic] = answers[0]
    is_lost = answers[0].value is none and work.uses(topic)
    is_waiting =
      work.lines.any((_, item) => item.topics().has(topic) and refreshed.cents(item) is none)
    cost = if is_lost {
      "unpriced"
    } else if is_waiting {
      "unknown"
    } else {
      signed(repriced.total() - before)
    }

    was = work.seen[topic].text(topic)
    expect answers.any(now => rows.has([topic.heading(), was, now.text(topic), cost]))
  }

  is_known = work.is_priced() and repriced.is_priced()
  cost = if is_known { signed(repriced.total() - work.total()) } else { "unknown" }

  // There are two lines above the changes, and the total is right below them.
  expect rows[2 + topics.size] == ["Total", work.total_text(), repriced.total_text(), cost]
  cost
}

fn Model.refresh(edit self, trade: Trade, report: Str) {
  topics = @changed_topics(@sessions[trade])
  if topics.is_empty() {
    expect report == "Nothing that {trade.name} consulted has changed.\n"
    return
  }

  _ = @check_changes(@sessions[trade], report)
  for topic in topics {
    @sessions[trade].seen.swap_remove(topic)
    @record(trade, topic)
  }
}

fn Model.submit(edit self, trade: Trade, outcome: CommandResult) {
  work = @sessions[trade]
  changes = @changed_topics(work).size
  if changes > 0 {
    expect outcome.exit_code == 1 and outcome.stdout.count("\n") == changes + 4
    _ = @check_changes(work, outcome.stdout)
  } else if work.lines.is_empty() {
    expect outcome.exit_code == 1 and outcome.stderr.contains("no lines")
  } else if work.is_priced() {
    expect outcome.stdout == "Accepted {trade.name} at {work.total_text()}.\n"
    @accepted[trade] = work
  } else {
    expect outcome.exit_code == 1 and outcome.stderr.contains("unpriced")
  }
}

fn Model.remove_offer(edit self, material: Material, supplier: Supplier) -> Bool {
  count = @offers.size
  @offers.retain(offer => offer.material != material or offer.supplier != supplier)
  @offers.size < count
}

// Returns false for a withdrawal or a pull that finds no quote.
fn Model.hear(edit self, news: News) -> Bool {
  match news {
    :rate(material, price) => @rates[material] = price
    :area(area) => @area = area
    :quote(material, supplier, price, lead) => {
      _ = @remove_offer(material, supplier)
      @offers.push(Offer { material, supplier, price, lead })
    }
    :withdraw(material, supplier) => return @remove_offer(material, supplier)
    :pull(supplier) => {
      if not @offers.any(offer => offer.supplier == supplier) { return false }
      @offers.retain(offer => offer.supplier != supplier)
    }
  }

  true
}

fn News.command(self) -> Text {
  match self {
    :rate(material, price) => "rate {material.name} {price}"
    :area(area) => "quantity area {area}"
    :quote(material, supplier, price, lead) =>
      "quote {material.name} {supplier.name} {price}{deadline("--lead", lead)}"
    :withdraw(material, supplier) => "withdraw {material.name} {supplier.name}"
    :pull(supplier) => "pull {supplier.name}"
  }
}

fn News.csv(self) -> Text {
  match self {
    :rate(material, price) => "rate,{material.name},{price},,\n"
    :area(area) => "quantity,area,{area},,\n"
    :quote(material, supplier, price, lead) =>
      "quote,{material.name},{price},{supplier.name},{lead.map(days => "{days}") else ""}\n"
    :withdraw(material, supplier) => "withdraw,{material.name},,{supplier.name},\n"
    :pull(supplier) => "pull,,,{supplier.name},\n"
  }
}

// The lines that warn of each name that has nothing on record yet.
fn Model.warnings(self, batch: [News]) -> Text {
  var lines = List<Text>()
  for news in batch {
    (words, topic) = match news {
      :rate(material, _) => ("rate {material.name}", Topic.rate(material))
      :area(_) => ("quantity area", Topic.area)
      :quote(material, _, _, _) => ("quote {material.name}", Topic.cheapest(material, none))
      :withdraw(_, _) | :pull(_) => continue
    }

    if @right_answers(topic)[0].value is none { lines.push_unique("New name: {words}\n") }
    if news is :quote(_, supplier, _, _) and not @offers.any(offer => offer.supplier == supplier) {
      lines.push_unique("New name: supplier {supplier.name}\n")
    }
  }

  lines.join("")
}

fn Model.buy(edit self, news: News) {
  warnings = @warnings([news])
  offers = @offers.sorted_by(offer => offer.material.name)
  if not @hear(news) { return expect_refusal(news.command(), "no quote") }

  printed = bidday(news.command())
  if news is :pull(supplier) {
    expect printed
      == offers
        .filter(offer => offer.supplier == supplier)
        .map(offer => "Saved: quote {offer.material.name} withdrawn by {supplier.name}\n")
        .join("")
  } else {
    expect printed.cut('\n').1 == warnings
  }
}

fn News.subject(self) -> Text {
  match self {
    :rate(material, _) => "rate {material.name}"
    :area(_) => "area"
    :quote(material, supplier, _, _) | :withdraw(material, supplier) =>
      "{material.name} from {supplier.name}"
    :pull(supplier) => "all from {supplier.name}"
  }
}

fn Model.import(edit self, batch: [News]) {
  var imported = copy self, rows = "", is_valid = true
  for news in batch {
    rows += news.csv()
    if not imported.hear(news) { is_valid = false }
  }

  outcome = import_rows(rows)
  for at, news in batch {
    earlier = batch[..at].find_where(other => other.subject() == news.subject()) else continue
    expect outcome.exit_code == 2 and outcome.stdout == ""
    expect outcome.stderr.contains("line {at + 2} repeats line {earlier + 2}:")
    return
  }

  for at, news in batch {
    :quote(_, supplier, _, _) = news else continue
    pull = batch.find(:pull(supplier)) else continue
    expect outcome.exit_code == 2 and outcome.stdout == ""
    expect outcome.stderr.contains("line {pull + 2} pulls {supplier.name}, but line {at + 2} ")
    return
  }

  if not is_valid {
    expect outcome.exit_code == 1 and outcome.stdout == ""
    return
  }

  count = batch.size.with_noun("change", "changes")
  expect outcome.exit_code == 0 and outcome.stdout == "Saved {count}.\n{@warnings(batch)}"
  self = imported
}

fn Action.command(self, trade: Trade) -> Text {
  match self {
    :look(topic) => "look {trade.name} {topic.words()}"
    :line(label, item) => "line {trade.name} {label.name} {item.words()}"
    :remove(label) => "remove {trade.name} {label.name}"
    :forget(topic) => "forget {trade.name} {topic.words()}"
    :refresh => "refresh {trade.name}"
    :submit => "submit {trade.name}"
    :discard => "discard {trade.name}"
    :drop => "drop {trade.name}"
  }
}

fn Model.act(edit self, trade: Trade, action: Action) {
  command = action.command(trade)
  work = @sessions.get(trade) else return expect_refusal(command, "no section")
  match action {
    :look(topic) => {
      shown = bidday(command)
      @record(trade, topic)
      expect shown.starts_with("{topic.heading()}: {@sessions[trade].seen[topic].text(topic)}")
    }
    :line(label, item) => {
      printed = bidday(command)
      for topic in item.topics() { @record(trade, topic) }
      var expected: List<Row> = [@sessions[trade].row(label.name, item)]
      if work.lines.get(label) is some(was) {
        expected.push(work.row("Replaced: {label.name}", was))
      }

      // Above those, there's a row for each reading.
      expect rows_of(printed)[item.topics().size..] == expected
      @sessions[trade].lines[label] = item
    }
    :remove(label) if not work.lines.has(label) => expect_refusal(command, "no line")
    :remove(label) => {
      _ = bidday(command)
      @sessions[trade].lines.swap_remove(label)
    }
    :forget(topic) if not work.seen.has(topic) => expect_refusal(command, "hasn't consulted")
    :forget(topic) if work.uses(topic) => expect_refusal(command, "uses that")
    :forget(topic) => {
      _ = bidday(command)
      @sessions[trade].seen.swap_remove(topic)
    }
    :refresh => @refresh(trade, bidday(command))
    :submit => @submit(trade, run_command(command))
    :discard => {
      _ = bidday(command)
      @sessions[trade] = @accepted.get(trade) else Work {}
    }
    :drop => {
      _ = bidday(command)
      @sessions.retain((other, _) => other != trade)
      @accepted.swap_remove(trade)
    }
  }
}

fn Model.session_file(self, trade: Trade) -> Text {
  at = @openings.find_last_where(opened => opened == trade) else panic("it was opened")
  "session-{at + 1}.json"
}

fn Loss.befall(self, file: Str) {
  match self {
    :deleted => remove_file(file)
    :emptied => write_file(file, "")
    :cut_short => write_file(file, `{"sheet":{"lines":{`)
  }
}

fn expect_lost(command: Str, trade: Trade) {
  outcome = run_command(command)
  expect outcome.exit_code == 3 and outcome.stdout == ""
  expect outcome.stderr.contains(trade.name) and outcome.stderr.contains("discard")
}

// Once a session is lost, nothing that needs it works until it's discarded or dropped.
fn Model.lose(edit self, trade: Trade, loss: Loss, attempt: Action) {
  if not @sessions.has(trade) { return }

  file = @session_file(trade)
  loss.befall(file)
  saved = (read_file("job.json"), read_file(file))
  if attempt is not :discard | :drop { expect_lost(attempt.command(trade), trade) }
  expect_lost("show {trade.name}", trade)
  seal = "seal {dollars(@bid_on(@total()).abs())}"
  if @accepted.has(trade) {
    for command in ["summary", "bid", seal] { expect_lost(command, trade) }
  } else {
    @check_summary()
    expect run_command(seal).exit_code == 1
  }

  expect (read_file("job.json"), read_file(file)) == saved
  @act(trade, if attempt is :drop { :drop } else { :discard })
}

fn Charge.option(self) -> Text {
  match self {
    :of_cost(percent) => "--of-cost {percent.text}"
    :of_subtotal(percent) => "--of-subtotal {percent.text}"
    :add(lump) => "--add {dollars(lump.cents)}"
    :cut(lump) => "--cut {dollars(lump.cents)}"
    :of_bid(percent) => "--of-bid {percent.text}"
  }
}

fn Charge.text(self) -> Text {
  match self {
    :of_cost(percent) => "{percent.text}% of cost"
    :of_subtotal(percent) => "{percent.text}% of subtotal"
    :add(lump) => "add {dollars(lump.cents)}"
    :cut(lump) => "cut {dollars(lump.cents)}"
    :of_bid(percent) => "{percent.text}% of bid"
  }
}

fn thousandths_of_bid(markups: [Marked]) -> Int {
  markups.sum(marked => if marked.charge is :of_bid(percent) { percent.thousandths } else { 0 })
}

fn Model.mark(edit self, margin: Margin, charge: Charge) {
  command = "markup {margin.name} {charge.option()}"
  var markups = copy @markups, expected = "Saved: markup {margin.name} {charge.text()}\n"
  if markups.find_where(marked => marked.margin == margin) is some(at) {
    markups[at].charge = charge
  } else {
    markups.push(Marked { margin, charge })
    expected += "New name: markup {margin.name}\n"
  }

  if thousandths_of_bid(markups) > 500 { return expect_refusal(command, "over 50") }

  expect bidday(command) == expected
  @markups = markups
}

fn Model.unmark(edit self, margin: Margin) {
  command = "unmark {margin.name}"
  at = @markups.find_where(marked => marked.margin == margin)
    else return expect_refusal(command, "no markup")

  expect bidday(command) == "Removed markup {margin.name}.\n"
  _ = @markups.remove(at)
}

fn Model.listed(self) -> List<Marked> { @markups.sorted_by(marked => marked.charge is :of_bid(_)) }

fn Percent.of(self, cents: Int, out_of: Int) -> Int {
  exact = max(cents, 0) * @thousandths
  exact / out_of + Int(2 * (exact % out_of) >= out_of)
}

// What each listed markup comes to.
fn Model.amounts(self, cost: Int) -> List<Int> {
  others = @markups.count(marked => marked.charge is not :of_bid(_))
  var amounts = List<Int>()
  for marked in @listed() {
    amounts.push(match marked.charge {
      :of_cost(percent) => percent.of(cost, 1000)
      :of_subtotal(percent) => percent.of(cost + amounts.sum(), 1000)
      :add(lump) => lump.cents
      :cut(lump) => -lump.cents
      :of_bid(percent) =>
        percent.of(cost + amounts[..others].sum(), 1000 - thousandths_of_bid(@markups))
    })
  }

  amounts
}

fn Model.bid_on(self, cost: Int) -> Int { cost + @amounts(cost).sum() }

fn Model.play(edit self, step: Step) {
  match step {
    :buy(news) => @buy(news)
    :import(batch) => @import(batch)
    :open(trade) if @sessions.has(trade) => expect_refusal("open {trade.name}", "already")
    :open(trade) => {
      _ = bidday("open {trade.name}")
      @sessions[trade] = Work {}
      @openings.push(trade)
    }
    :work(trade, action) => @act(trade, action)
    :lose(trade, loss, attempt) => @lose(trade, loss, attempt)
    :mark(margin, charge) => @mark(margin, charge)
    :unmark(margin) => @unmark(margin)
  }
}

fn Model.check_prices(self) {
  var expected: List<Row> = [["quantity", "area", Seen { value: @area }.text(:area)]]
  for material, price in @rates { expected.push(["rate", material.name, "{price}.00"]) }
  for offer in @offers {
    lead = offer.lead.map(days => " in {days.with_noun("day", "days")}") else ""
    expected.push([
      "quote",
      offer.material.name,
      "{offer.price}.00",
      "from {offer.supplier.name}{lead}",
    ])
  }

  expect rows_of(bidday("prices")).sorted() == expected.sorted()
}

fn Model.check_session(self, trade: Trade, work: Work) {
  rows = rows_of(bidday("show {trade.name}"))
  lines = rows[..work.lines.size].map(row => (row[0], row[2]))
  expect lines.sorted()
    == work.lines
      .map((label, item) => (Text(label.name), work.cents(item).map(dollars) else "unpriced"))
      .sorted()
  expect rows[work.lines.size] == ["Total", work.total_text()]

  readings = rows.last_items(max(rows.size - work.lines.size - 3, 0)).map(row => row[0])
  expect readings.size == work.seen.size
  for topic, seen in work.seen {
    reading = "{topic.heading()}: {seen.text(topic)}"
    expect if @right_answers(topic).has(seen) {
      readings.has(reading)
    } else {
      readings.any(shown => shown.starts_with("{reading} (stale, now "))
    }
  }
}

fn Model.status(self, trade: Trade) -> Text {
  work = @accepted.get(trade) else return "not submitted"
  if not @changed_topics(work).is_empty() { return "STALE" }
  if @sessions[trade] == work { "current" } else { "being revised" }
}

fn Model.total(self) -> Int { @accepted.values().sum(work => work.total()) }

fn Model.is_ready(self) -> Bool {
  not @sessions.is_empty()
    and @sessions.all((trade, _) => @status(trade) == "current")
    and @bid_on(@total()) >= 0
}

fn Model.bid_if_refreshed(self) -> Text {
  var cost = 0
  for _, work in @accepted {
    var refreshed = copy work
    for topic, _ in work.seen { refreshed.seen[topic] = @right_answers(topic)[0] }
    if not refreshed.is_priced() { return "unknown" }
    cost += refreshed.total()
  }

  dollars(@bid_on(cost))
}

fn Model.markup_rows(self) -> List<Row> {
  amounts = @amounts(@total())
  var rows: List<Row> = [["Markup", "Basis", "Amount"]]
  for at, marked in @listed() {
    rows.push([marked.margin.name, marked.charge.text(), signed(amounts[at])])
  }

  rows.push(["Bid", dollars(@bid_on(@total()))])
  if @sessions.any((trade, _) => @status(trade) == "STALE") {
    rows.push(["If refreshed", @bid_if_refreshed()])
  }

  rows
}

fn Model.check_bid_form(self, summary: Str) {
  if not @is_ready() {
    reason = summary.cut_text("Not ready to seal: ").1 else panic("no reason in {summary}")
    return expect_refusal("bid", reason.trim_suffix(".\n"))
  }

  trades = @sessions.keys()
  costs = trades.map(trade => @accepted[trade].total())
  weights = costs.map(cost => if @total() == 0 { 1 } else { cost })
  bid = @bid_on(@total())
  var prices = weights.map(weight => bid * weight / weights.sum())
  var remainders = weights.map(weight => bid * weight % weights.sum())
  while prices.sum() < bid {
    at = remainders.find(remainders.max() else 0) else panic("there's a largest")
    prices[at] += 1
    remainders[at] = -1
  }

  var rows: List<Row> = [["Section", "Cost", "Markup", "Price"]]
  for at, trade in trades {
    rows.push([trade.name, dollars(costs[at]), signed(prices[at] - costs[at]), dollars(prices[at])])
  }

  rows.push(["Total", dollars(@total()), signed(bid - @total()), dollars(bid)])
  expect rows_of(bidday("bid")) == rows
}

fn Model.check_summary(self) {
  summary = bidday("summary")
  rows = rows_of(summary)
  for at, trade in @sessions.keys() {
    var expected: Row = [trade.name, @status(trade)]
    if @accepted.get(trade) is some(work) { expected.push(work.total_text()) }
    if @status(trade) == "STALE" {
      details = summary.find_bytes("Since {trade.name}") else panic("no changes in {summary}")
      expected.push(@check_changes(@accepted[trade], summary[details..]))
    }

    expect rows[at + 1] == expected
  }

  expect rows[@sessions.size + 1] == ["Total", dollars(@total())]
  expect summary.ends_with("\nReady to seal.\n") == @is_ready()
  if @markups.is_empty() {
    expect not summary.contains("Markup") and not summary.contains("If refreshed")
  } else {
    expect rows_of(summary.split_text("\n\n").list()[1]) == @markup_rows()
  }

  @check_bid_form(summary)
}

fn Model.check_seal(self) {
  total = @bid_on(@total()).abs()
  expect run_command("seal {dollars(total + 1)}").exit_code == 1
  expect run_command("seal {dollars(total)}").exit_code == if @is_ready() { 0 } else { 1 }
  if not @is_ready() { return }

  // A sealed bid needs no sessions.
  summary = bidday("summary")
  for loss in Loss.all {
    for trade, work in @accepted {
      loss.befall(@session_file(trade))
      @check_session(trade, work)
    }

    expect bidday("summary") == summary
    @check_bid_form(summary)
  }
}

// Both sections start out accepted, so that even a short day can make one stale.
const morning: List<Step> = [
  :import([:area(2), :rate(:sand, 2), :quote(:lime, :acme, 2, 1)]),
  :open(:walls),
  :open(:floors),
  :work(:walls, :line(:base, Item { times: :one, by_area: true, price: :rate(:sand) })),
  :work(:floors, :line(:base, Item { times: :one, by_area: true, price: :cheapest(:lime, 1) })),
  :work(:walls, :submit),
  :work(:floors, :submit),
]

fn play_day(steps: [Step], catches_up: Bool) {
  on_machine(() => {
    var model = Model {}
    _ = bidday("init")
    for step in morning { model.play(step) }
    for step in steps {
      model.play(step)
      model.check_summary()
      model.check_prices()
      for trade, work in model.sessions { model.check_session(trade, work) }
    }

    for trade in Trade.all {
      if catches_up { model.act(trade, :refresh) }
      model.act(trade, :submit)
    }

    model.check_seal()
  })
}

test "a bid day goes as the model says" (steps: List<Step>, catches_up: Bool) with scenarios {
  set_time_limit(120s)
  play_day(steps, catches_up)
}

fn pick<T: Copy>(edit rng: Rng, choices: [T]) -> T { choices[rng.below(choices.size)] }

// Draws mostly what keeps both sections in play: news, lines, refreshes and submissions.
fn draw_step(edit rng: Rng) -> Step {
  trade = pick(edit rng, Trade.all)
  material = pick(edit rng, Material.all)
  label = pick(edit rng, Label.all)
  lead = draw_lead(edit rng)
  topic = pick<Topic>(edit rng, [:rate(material), :area, :cheapest(material, lead)])
  price = pick<Price>(edit rng, [:fixed(2), :rate(material), :cheapest(material, lead)])
  item = Item { times: pick(edit rng, Times.all), by_area: rng.chance(0.7), price }
  attempt = pick<Action>(edit rng, [
    :look(topic),
    :line(label, item),
    :remove(label),
    :forget(topic),
    :refresh,
    :submit,
  ])
  match rng.below(122) {
    0..=24 => :buy(draw_news(edit rng))
    25..=31 => :import([draw_news(edit rng), draw_news(edit rng), draw_news(edit rng)])
    32..=36 => :open(trade)
    37..=41 => :work(trade, :look(topic))
    42..=56 => :work(trade, :line(label, item))
    57..=62 => :work(trade, :remove(label))
    63..=70 => :work(trade, :forget(topic))
    71..=81 => :work(trade, :refresh)
    82..=95 => :work(trade, :submit)
    96..=98 => :work(trade, :discard)
    99 => :work(trade, :drop)
    100..=103 => :lose(trade, pick(edit rng, Loss.all), attempt)
    104..=117 => :mark(pick(edit rng, Margin.all), draw_charge(edit rng))
    else => :unmark(pick(edit rng, Margin.all))
  }
}

fn draw_charge(edit rng: Rng) -> Charge {
  percent = pick(edit rng, Percent.all)
  lump = pick(edit rng, Lump.all)
  pick<Charge>(edit rng, [
    :of_cost(percent),
    :of_subtotal(percent),
    :add(lump),
    :cut(lump),
    :of_bid(percent),
  ])
}

fn draw_lead(edit rng: Rng) -> Lead? { pick<Lead?>(edit rng, [none, 0, 1, 2]) }

fn draw_news(edit rng: Rng) -> News {
  material = pick(edit rng, Material.all)
  supplier = pick(edit rng, Supplier.all)
  figure = pick<Dollars>(edit rng, [1, 2, 3])
  match rng.below(8) {
    0..=1 => :rate(material, figure)
    2 => :area(figure)
    3 => :withdraw(material, supplier)
    4 => :pull(supplier)
    else => :quote(material, supplier, figure, draw_lead(edit rng))
  }
}

// A plain run gives the test above only a few short days, so these are played in every run.
test "long bid days go as the model says" with scenarios {
  set_time_limit(120s)
  day = each(0..20)
  var rng = random.new(u64(day))
  play_day(List.filled_by(60, _ => draw_step(edit rng)), catches_up: day % 4 != 0)
}
