// Plays generated bid days through the real main, beside a plain model of the spec that shares no
// code with it. Prices are whole dollars, and are few, so that ties and returns are common.
import server/scenarios { run_command }
import ./main as program

type Material = sand | lime
type Supplier = acme | birch | cole
type Trade = walls | floors
type Dollars = Int where 1 <= it <= 3
type Lead = Int where 0 <= it <= 2

type Topic = rate(Material) | area | cheapest(Material, Lead?)

type Step =
  | rate(Material, Dollars)
  | area(Dollars)
  | quote(Material, Supplier, Dollars, Lead?)
  | withdraw(Material, Supplier)
  | look(Trade, Topic)
  | rate_line(Trade, Material)
  | search_line(Trade, Material, Lead?)
  | refresh(Trade)
  | submit(Trade)
  | discard(Trade)

data Offer { material: Material, supplier: Supplier, price: Int, lead: Lead? }
data Seen { value: Int?, supplier: Supplier? = none }

// Each line is the area times a price, and is labeled by its material.
data Work { lines: Map<Material, Topic> = Map(), seen: Map<Topic, Seen> = Map() }

data Model {
  rates: Map<Material, Int> = Map(),
  area: Int = 2,
  offers: List<Offer> = [],
  sessions: Map<Trade, Work> = Map(),
  accepted: Map<Trade, Work> = Map(),
}

// Everything that a fresh look could rightly find.
fn Model.right_answers(self, topic: Topic) -> List<Seen> {
  match topic {
    :rate(material) => [Seen { value: @rates.get(material) }]
    :area => [Seen { value: @area }]
    :cheapest(material, limit) => {
      eligible = @offers.filter(offer => {
        offer.material == material and (limit is none or (offer.lead else 99) <= (limit else 0))
      })

      lowest = eligible.map(offer => offer.price).min() else return [Seen { value: none }]
      eligible
        .filter(offer => offer.price == lowest)
        .map(offer => Seen { value: lowest, supplier: offer.supplier })
    }
  }
}

fn Model.changes(self, work: Work) -> Int {
  work.seen.count((topic, seen) => not @right_answers(topic).has(seen))
}

fn Work.total(self) -> Int? {
  var total = 0
  for _, topic in @lines { total += (try @seen[:area].value) * (try @seen[topic].value) }
  total
}

fn deadline(option: Str, days: Lead?) -> Text {
  if days is some(count) { " {option} {count}" } else { "" }
}

fn Topic.words(self) -> Text {
  match self {
    :rate(material) => "rate {material.name}"
    :area => "quantity area"
    :cheapest(material, limit) => "cheapest {material.name}{deadline("--within", limit)}"
  }
}

fn succeed(command: Str) -> Text {
  outcome = run_command(command)
  expect outcome.exit_code == 0
  outcome.stdout
}

// The spec leaves a tie open, so the model asks which of the right answers the program took.
fn Model.record(edit self, trade: Trade, topic: Topic) {
  if @sessions[trade].seen.has(topic) { return }

  shown = succeed("look {trade.name} {topic.words()}")
  seen = @right_answers(topic).first_where(answer => {
    value = if answer.value is some(number) { ": {number}" } else { ": none" }
    shown.contains(value) and shown.contains(answer.supplier?.name else "")
  }) else panic("a wrong reading: {shown}")

  @sessions[trade].seen[topic] = seen
}

fn Model.set_line(edit self, trade: Trade, material: Material, topic: Topic) {
  _ = succeed("line {trade.name} {material.name} --quantity area --{topic.words()}")
  @record(trade, :area)
  @record(trade, topic)
  @sessions[trade].lines[material] = topic
}

fn Model.refresh(edit self, trade: Trade) {
  _ = succeed("refresh {trade.name}")
  for topic, seen in copy @sessions[trade].seen {
    if @right_answers(topic).has(seen) { continue }
    @sessions[trade].seen.swap_remove(topic)
    @record(trade, topic)
  }
}

fn Model.submit(edit self, trade: Trade) {
  outcome = run_command("submit {trade.name}")
  work = @sessions[trade]
  if @changes(work) > 0 {
    // Besides the changes, there are two lines above them and two below.
    expect outcome.exit_code == 1 and outcome.stdout.count("\n") == @changes(work) + 4
    for topic, seen in work.seen {
      name = if topic is :cheapest(_, some(_)) {
        "  {topic.words().replace("--", "")} day"
      } else {
        "  {topic.words()}  "
      }

      expect outcome.stdout.contains(name) == not @right_answers(topic).has(seen)
    }
  } else if work.total() is some(total) {
    expect outcome.stdout == "Accepted {trade.name} at {total}.00.\n"
    @accepted[trade] = work
  } else {
    expect outcome.exit_code == 1 and outcome.stderr.contains("unpriced")
  }
}

fn Model.remove_offer(edit self, material: Material, supplier: Supplier) -> Bool {
  count = @offers.size
  @offers.retain(offer => offer.material != material or offer.supplier != supplier)
  @offers.size < count
}

fn Model.play(edit self, step: Step) {
  match step {
    :rate(material, price) => {
      _ = succeed("rate {material.name} {price}")
      @rates[material] = price
    }
    :area(area) => {
      _ = succeed("quantity area {area}")
      @area = area
    }
    :quote(material, supplier, price, lead) => {
      _ = succeed("quote {material.name} {supplier.name} {price}{deadline("--lead", lead)}")
      _ = @remove_offer(material, supplier)
      @offers.push(Offer { material, supplier, price, lead })
    }
    :withdraw(material, supplier) => {
      outcome = run_command("withdraw {material.name} {supplier.name}")
      expect outcome.exit_code == if @remove_offer(material, supplier) { 0 } else { 1 }
    }
    :look(trade, topic) => @record(trade, topic)
    :rate_line(trade, material) => @set_line(trade, material, :rate(material))
    :search_line(trade, material, limit) => @set_line(trade, material, :cheapest(material, limit))
    :refresh(trade) => @refresh(trade)
    :submit(trade) => @submit(trade)
    :discard(trade) => {
      _ = succeed("discard {trade.name}")
      @sessions[trade] = @accepted[trade]
    }
  }
}

fn Model.check_summary(self) {
  rows = succeed("summary").lines().map(row => Text(row))
  for at, trade in Trade.all {
    expect rows[at + 1].contains("STALE") == (@changes(@accepted[trade]) > 0)
  }
}

fn Model.check_seal(self) {
  total = @accepted.values().sum(work => work.total() else panic("accepted work is priced"))
  is_ready = @accepted.all((trade, work) => @changes(work) == 0 and @sessions[trade] == work)
  expect run_command("seal {total}.01").exit_code == 1
  expect run_command("seal {total}").exit_code == if is_ready { 0 } else { 1 }
}

// Both sections start out accepted, so that even a short day can make one stale.
const morning: List<Step> = [
  :area(2),
  :rate(:sand, 2),
  :quote(:lime, :acme, 2, 1),
  :rate_line(:walls, :sand),
  :search_line(:floors, :lime, 1),
  :submit(:walls),
  :submit(:floors),
]

test "a bid day goes as the model says" (steps: List<Step>, catches_up: Bool) with scenarios {
  set_time_limit(120s)
  scenarios.run(program.main, autostart: false, () => {
    var model = Model {}
    _ = succeed("init")
    for trade in Trade.all {
      _ = succeed("open {trade.name}")
      model.sessions[trade] = Work {}
    }

    for step in morning { model.play(step) }
    for step in steps {
      model.play(step)
      model.check_summary()
    }

    for trade in Trade.all {
      if catches_up { model.refresh(trade) }
      model.submit(trade)
    }

    model.check_seal()
  })
}
