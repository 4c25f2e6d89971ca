// Session files outlive job.json when it's removed, or put back from a backup. These tests do that
// between commands, and check that no section ever has a line that was priced for another.
import random
import server/scenarios { read_file, run_command, write_file }
import ./running { bidday, on_machine, remove_file }

type Trade = walls | floors

type Step = open(Trade) | price(Trade) | drop(Trade) | back_up | restore(u8) | start_over

// Each time that a section is opened, it gets its own list in `History.labels`.
type Openings = Map<Trade, Int>

data Backup { file: Text, openings: Openings }

data History {
  openings: Openings = Map(),
  labels: List<List<Text>> = [],
  backups: List<Backup> = [],
}

fn is_done(command: Str) -> Bool {
  outcome = run_command(command)
  expect outcome.exit_code <= 1
  outcome.exit_code == 0
}

fn History.play(edit self, step: Step, label: Text) {
  match step {
    :open(trade) => {
      expect is_done("open {trade.name}") == not @openings.has(trade)
      if @openings.has(trade) { return }
      @openings[trade] = @labels.size
      @labels.push([])
    }
    :price(trade) => {
      expect is_done("line {trade.name} {label} --price 1") == @openings.has(trade)
      if @openings.get(trade) is some(opening) { @labels[opening].push(label) }
    }
    :drop(trade) => {
      expect is_done("drop {trade.name}") == @openings.has(trade)
      @openings.swap_remove(trade)
    }
    :back_up => {
      file = read_file("job.json") else panic("the job was saved")
      @backups.push(Backup { file, openings: @openings })
    }
    :restore(choice) => if not @backups.is_empty() {
      backup = @backups[choice % @backups.size]
      write_file("job.json", backup.file)
      @openings = backup.openings
    }
    :start_over => {
      remove_file("job.json")
      _ = bidday("init")
      @openings = Map()
    }
  }
}

fn play_history(steps: [Step]) {
  on_machine(() => {
    var history = History {}
    _ = bidday("init")
    for at, step in steps {
      history.play(step, "line-{at}")
      for trade, opening in history.openings {
        shown = bidday("show {trade.name}")
        expect shown.lines().map(row => Text(row.cut(' ').0)) == history.labels[opening] + ["Total"]
      }
    }
  })
}

test "a section has just the lines that were priced for it" (steps: List<Step>) with scenarios {
  set_time_limit(120s)
  play_history(steps)
}

// A plain run gives the test above only a few short histories, so these are played in every run.
test "a section keeps to its own lines through long histories" with scenarios {
  var rng = random.new(u64(each(0..10)))
  play_history(List.filled_by(60, _ => {
    trade = Trade.all[rng.below(2)]
    match rng.below(10) {
      0..=2 => Step.open(trade)
      3..=4 => :price(trade)
      5 => :drop(trade)
      6..=7 => :back_up
      8 => :restore(u8(rng.below(256)))
      else => :start_over
    }
  }))
}
