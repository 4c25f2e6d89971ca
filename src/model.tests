// Plays generated bid days through the real main, beside a plain model of the spec that shares no
// code with it. Prices are whole dollars, and are few, so that ties and returns are common.
import server/scenarios { run_command }
import ./main as program

type Material = sand | lime
type Supplier = acme | birch | cole
type Trade = walls | floors
type Dollars = Int where 1 <= it <= 3
type Lead = Int where 0 <= it <= 2

type Label = base | extra | trim

table Times | text: Str | thousandths: Int {
  one       | "1"       | 1000
  waste     | "1.05"    | 1050
  third     | "0.335"   | 335
}

type Topic = rate(Material) | area | cheapest(Material, Lead?)
type Price = fixed(Dollars) | rate(Material) | cheapest(Material, Lead?)

data Item { times: Times, by_area: Bool, price: Price }

type Step =
  | rate(Material, Dollars)
  | area(Dollars)
  | quote(Material, Supplier, Dollars, Lead?)
  | withdraw(Material, Supplier)
  | look(Trade, Topic)
  | line(Trade, Label, Item)
  | refresh(Trade)
  | submit(Trade)
  | discard(Trade)

data Offer { material: Material, supplier: Supplier, price: Int, lead: Lead? }
data Seen { value: Int?, supplier: Supplier? = none }

data Work { lines: Map<Label, Item> = Map(), seen: Map<Topic, Seen> = Map() }

data Model {
  rates: Map<Material, Int> = Map(),
  area: Int = 2,
  offers: List<Offer> = [],
  sessions: Map<Trade, Work> = Map(),
  accepted: Map<Trade, Work> = Map(),
}

// Everything that a fresh look could rightly find.
fn Model.right_answers(self, topic: Topic) -> List<Seen> {
  match topic {
    :rate(material) => [Seen { value: @rates.get(material) }]
    :area => [Seen { value: @area }]
    :cheapest(material, limit) => {
      eligible = @offers.filter(offer => {
        offer.material == material and (limit is none or (offer.lead else 99) <= (limit else 0))
      })

      lowest = eligible.map(offer => offer.price).min() else return [Seen { value: none }]
      eligible
        .filter(offer => offer.price == lowest)
        .map(offer => Seen { value: lowest, supplier: offer.supplier })
    }
  }
}

fn Model.changed_topics(self, work: Work) -> List<Topic> {
  work.seen.keys().filter(topic => not @right_answers(topic).has(work.seen[topic]))
}

fn Item.topics(self) -> List<Topic> {
  area: List<Topic> = if @by_area { [:area] } else { [] }
  match @price {
    :fixed(_) => area
    :rate(material) => area + [:rate(material)]
    :cheapest(material, limit) => area + [:cheapest(material, limit)]
  }
}

fn Work.cents(self, item: Item) -> Int? {
  var thousandths = item.times.thousandths
  if item.price is :fixed(dollars) { thousandths *= dollars }
  for topic in item.topics() { thousandths *= try @seen[topic].value }
  (thousandths + 5) / 10
}

fn Work.uses(self, topic: Topic) -> Bool { @lines.any((_, item) => item.topics().has(topic)) }

fn Work.is_priced(self) -> Bool { @lines.all((_, item) => @cents(item) is not none) }

fn Work.total(self) -> Int { @lines.values().sum(item => @cents(item) else 0) }

fn dollars(cents: Int) -> Text { "{cents / 100}.{(cents % 100).zero_pad(2)}" }

fn signed(cents: Int) -> Text {
  if cents < 0 { "-{dollars(-cents)}" } else if cents > 0 { "+{dollars(cents)}" } else { "0.00" }
}

fn Work.total_text(self) -> Text {
  if @is_priced() { dollars(@total()) } else { "incomplete" }
}

fn deadline(option: Str, days: Lead?) -> Text {
  if days is some(count) { " {option} {count}" } else { "" }
}

fn Topic.words(self) -> Text {
  match self {
    :rate(material) => "rate {material.name}"
    :area => "quantity area"
    :cheapest(material, limit) => "cheapest {material.name}{deadline("--within", limit)}"
  }
}

fn Topic.heading(self) -> Text {
  :cheapest(material, some(days)) = self else return @words()
  "cheapest {material.name} within {days.with_noun("day", "days")}"
}

fn Seen.text(self, topic: Topic) -> Text {
  value = @value else return "none"
  if topic is :area { return "{value}" }
  if @supplier is some(supplier) { "{value}.00 from {supplier.name}" } else { "{value}.00" }
}

fn Item.words(self) -> Text {
  price = match @price {
    :fixed(amount) => "price {amount}"
    :rate(material) => Topic.rate(material).words()
    :cheapest(material, limit) => Topic.cheapest(material, limit).words()
  }

  "--times {@times.text} --{price}{if @by_area { " --quantity area" } else { "" }}"
}

type Row = List<Text>

// Splits a report into its cells, which are at least two spaces apart.
fn rows_of(report: Str) -> List<Row> {
  report.lines()
    .map(line => line.split_text("  ").map(cell => Text(cell.trim())).filter(cell => cell != ""))
}

fn succeed(command: Str) -> Text {
  outcome = run_command(command)
  expect outcome.exit_code == 0
  outcome.stdout
}

// The spec leaves a tie open, so the model looks at which of the right answers the program took.
fn Model.record(edit self, trade: Trade, topic: Topic) {
  if @sessions[trade].seen.has(topic) { return }

  shown = succeed("show {trade.name}")
  seen = @right_answers(topic).first_where(answer => {
    shown.contains("  {topic.heading()}: {answer.text(topic)}\n")
  }) else panic("a wrong reading of {topic.heading()}: {shown}")

  @sessions[trade].seen[topic] = seen
}

// Takes up the changes one at a time, the area first, and costs each by how far the total moves.
// Returns what they cost in all.
fn Model.check_changes(self, work: Work, report: Str) -> Text {
  rows = rows_of(report)
  topics = @changed_topics(work)
  var repriced = copy work
  for topic in topics.sorted_by(topic => topic is not :area) {
    answers = @right_answers(topic)
    before = repriced.total()
    repriced.seen[topic] = answers[0]
    is_lost = answers[0].value is none and work.uses(topic)
    cost = if is_lost { "unpriced" } else { signed(repriced.total() - before) }
    was = work.seen[topic].text(topic)
    expect answers.any(now => rows.has([topic.heading(), was, now.text(topic), cost]))
  }

  is_known = work.is_priced() and repriced.is_priced()
  cost = if is_known { signed(repriced.total() - work.total()) } else { "unknown" }

  // There are two lines above the changes, and the total is right below them.
  expect rows[2 + topics.size] == ["Total", work.total_text(), repriced.total_text(), cost]
  cost
}

fn Model.refresh(edit self, trade: Trade) {
  report = succeed("refresh {trade.name}")
  topics = @changed_topics(@sessions[trade])
  if topics.is_empty() {
    expect report == "Nothing that {trade.name} consulted has changed.\n"
    return
  }

  _ = @check_changes(@sessions[trade], report)
  for topic in topics {
    @sessions[trade].seen.swap_remove(topic)
    @record(trade, topic)
  }
}

fn Model.submit(edit self, trade: Trade) {
  outcome = run_command("submit {trade.name}")
  work = @sessions[trade]
  changes = @changed_topics(work).size
  if changes > 0 {
    expect outcome.exit_code == 1 and outcome.stdout.count("\n") == changes + 4
    _ = @check_changes(work, outcome.stdout)
  } else if work.is_priced() {
    expect outcome.stdout == "Accepted {trade.name} at {work.total_text()}.\n"
    @accepted[trade] = work
  } else {
    expect outcome.exit_code == 1 and outcome.stderr.contains("unpriced")
  }
}

fn Model.remove_offer(edit self, material: Material, supplier: Supplier) -> Bool {
  count = @offers.size
  @offers.retain(offer => offer.material != material or offer.supplier != supplier)
  @offers.size < count
}

fn Model.play(edit self, step: Step) {
  match step {
    :rate(material, price) => {
      _ = succeed("rate {material.name} {price}")
      @rates[material] = price
    }
    :area(area) => {
      _ = succeed("quantity area {area}")
      @area = area
    }
    :quote(material, supplier, price, lead) => {
      _ = succeed("quote {material.name} {supplier.name} {price}{deadline("--lead", lead)}")
      _ = @remove_offer(material, supplier)
      @offers.push(Offer { material, supplier, price, lead })
    }
    :withdraw(material, supplier) => {
      outcome = run_command("withdraw {material.name} {supplier.name}")
      expect outcome.exit_code == if @remove_offer(material, supplier) { 0 } else { 1 }
    }
    :look(trade, topic) => {
      shown = succeed("look {trade.name} {topic.words()}")
      @record(trade, topic)
      expect shown.starts_with("{topic.heading()}: {@sessions[trade].seen[topic].text(topic)}")
    }
    :line(trade, label, item) => {
      _ = succeed("line {trade.name} {label.name} {item.words()}")
      for topic in item.topics() { @record(trade, topic) }
      @sessions[trade].lines[label] = item
    }
    :refresh(trade) => @refresh(trade)
    :submit(trade) => @submit(trade)
    :discard(trade) => {
      _ = succeed("discard {trade.name}")
      @sessions[trade] = @accepted[trade]
    }
  }
}

fn Model.status(self, trade: Trade) -> Text {
  work = @accepted[trade]
  if not @changed_topics(work).is_empty() { return "STALE" }
  if @sessions[trade] == work { "current" } else { "being revised" }
}

fn Model.total(self) -> Int { @accepted.values().sum(work => work.total()) }

fn Model.is_ready(self) -> Bool { @sessions.all((trade, _) => @status(trade) == "current") }

fn Model.check_summary(self) {
  summary = succeed("summary")
  rows = rows_of(summary)
  for at, trade in @sessions.keys() {
    work = @accepted[trade]
    var expected: Row = [trade.name, @status(trade), work.total_text()]
    if @status(trade) == "STALE" {
      details = summary.find_bytes("Since {trade.name}") else panic("no changes in {summary}")
      expected.push(@check_changes(work, summary[details..]))
    }

    expect rows[at + 1] == expected
  }

  expect rows[@sessions.size + 1] == ["Total", dollars(@total())]
  expect summary.ends_with("\nReady to seal.\n") == @is_ready()
}

fn Model.check_seal(self) {
  expect run_command("seal {dollars(@total() + 1)}").exit_code == 1
  expect run_command("seal {dollars(@total())}").exit_code == if @is_ready() { 0 } else { 1 }
}

// Both sections start out accepted, so that even a short day can make one stale.
const morning: List<Step> = [
  :area(2),
  :rate(:sand, 2),
  :quote(:lime, :acme, 2, 1),
  :line(:walls, :base, Item { times: :one, by_area: true, price: :rate(:sand) }),
  :line(:floors, :base, Item { times: :one, by_area: true, price: :cheapest(:lime, 1) }),
  :submit(:walls),
  :submit(:floors),
]

test "a bid day goes as the model says" (steps: List<Step>, catches_up: Bool) with scenarios {
  set_time_limit(120s)
  scenarios.run(program.main, autostart: false, () => {
    var model = Model {}
    _ = succeed("init")
    for trade in Trade.all {
      _ = succeed("open {trade.name}")
      model.sessions[trade] = Work {}
    }

    for step in morning { model.play(step) }
    for step in steps {
      model.play(step)
      model.check_summary()
    }

    for trade in Trade.all {
      if catches_up { model.refresh(trade) }
      model.submit(trade)
    }

    model.check_seal()
  })
}
