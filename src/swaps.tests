// The folder that --job names can become another job's while a command runs. These tests pause a
// command before each of its file operations in turn, and make the swap there.
import file_details
import io
import sim
import tasks
import server/scenarios {
  CommandResult, main_host, read_file, run_command, start_command, write_file,
}
import ./running { bidday, csv_heading, on_machine }

type Swap = moved_link | moved_folders

// The name and contents of each file in a folder.
type Files = List<(Text, Text)>

// `first` is the job that "today" leads to until the swap, and `second` the one that it does after.
data Jobs { first: Files, second: Files }

data Ending { printed: CommandResult, jobs: Jobs }

fn files_in(folder: Str) -> Files {
  main_host().run_function(() => {
    io.list_names("./{folder}").map(name => (Text(name), io.read_text("./{folder}/{name}")))
  })
}

fn job_after(commands: [Text]) -> Files {
  main_host().run_function(() => io.remove_tree("sample"))
  for command in commands { _ = bidday("-j sample {command}") }
  files_in("sample")
}

// The folders of the first job and the second.
table Swap.folders(self, is_made: Bool) -> (Str, Str) {
  :moved_link    | _     => ("a", "b")
  :moved_folders | false => ("today", "b")
  :moved_folders | true  => ("a", "today")
}

fn Swap.prepare(self, jobs: Jobs) {
  (first, second) = @folders(false)
  main_host().run_function(() => {
    for name in ["today", "a", "b"] { io.remove_tree("./{name}") }
    for folder in [first, second] { io.make_folders("./{folder}") }
    if self is :moved_link { file_details.make_symlink("a", "today") }
  })

  for (name, contents) in jobs.first { write_file("{first}/{name}", contents) }
  for (name, contents) in jobs.second { write_file("{second}/{name}", contents) }
}

fn Swap.make(self) {
  main_host().run_function(() => match self {
    :moved_link => {
      io.remove("today")
      file_details.make_symlink("b", "today")
    }
    :moved_folders => {
      io.rename("today", "a")
      io.rename("b", "today")
    }
  })
}

fn Swap.jobs(self, is_made: Bool) -> Jobs {
  (first, second) = @folders(is_made)
  Jobs { first: files_in(first), second: files_in(second) }
}

// Returns how the command ends on the first job or the second, with no swap while it runs.
fn Swap.undisturbed(self, jobs: Jobs, command: Str, is_made: Bool) -> Ending {
  @prepare(jobs)
  if is_made { @make() }
  Ending { printed: run_command("-j today {command}"), jobs: @jobs(is_made) }
}

// Returns how the command ends when the swap comes before its first file operation, its second, and
// so on.
fn Swap.endings(self, jobs: Jobs, command: Str) -> List<Ending> {
  var endings = List<Ending>()
  loop {
    @prepare(jobs)
    (printed, swapped) = sim.pause_at_file_operation(
      endings.size + 1,
      1m,
      () => run_command("-j today {command}"),
      _ => @make(),
    )

    if swapped is none { return endings }
    endings.push(Ending { printed, jobs: @jobs(true) })
  }
}

const concrete: List<Text> = [
  "init",
  "open concrete",
  "line concrete l --price 900",
  "submit concrete",
]

const roof: List<Text> = ["init", "open roof", "line roof l --price 5000", "submit roof"]

test "a rate isn't saved over a sealed job when the link is moved to it" with scenarios {
  on_machine(() => {
    jobs = Jobs { first: job_after(concrete), second: job_after(roof + ["seal 5000"]) }
    rated = job_after(concrete + ["rate rebar 2"])
    for ending in Swap.moved_link.endings(jobs, "rate rebar 2") {
      expect ending.jobs.second == jobs.second
      expect ending.jobs.first == if ending.printed.exit_code == 0 { rated } else { jobs.first }
    }
  })
}

test "a line doesn't replace another job's session when the folders are swapped" with scenarios {
  on_machine(() => {
    jobs = Jobs {
      first: job_after(concrete),
      second: job_after(roof + ["line roof m --price 700"]),
    }

    for ending in Swap.moved_folders.endings(jobs, "line concrete pump --price 50") {
      expect ending.jobs.second == jobs.second
    }
  })
}

// A command that has started on the first job has to stay there.
fn check_keeps_to_one_job(swap: Swap, jobs: Jobs, command: Str) {
  on_first = swap.undisturbed(jobs, command, false)
  on_second = swap.undisturbed(jobs, command, true)
  expect on_first.printed.exit_code == 0 and on_first != on_second

  endings = swap.endings(jobs, command)
  started = endings.find(on_first) else panic("{command} never kept to the first job")

  // The library won't start watching a path that changes while it does so.
  unwatched = CommandResult { exit_code: 3, stderr: "bidday: \"today\": no such file or folder\n" }
  for at, ending in endings {
    if command == "watch" and ending == Ending { printed: unwatched, jobs } { continue }
    expect ending == if at < started { on_second } else { on_first }
  }
}

// Two jobs with the same names in them, so that a command could go a long way on a mix of the two.
fn job_at(price: Int) -> List<Text> {
  [
    "init",
    "rate sand {price}",
    "quote lime acme {price}",
    "markup fee --add {price}",
    "open walls",
    "line walls base --price {price}",
    "look walls cheapest lime",
    "submit walls",
  ]
}

test "every command works on one job from start to finish" with scenarios {
  (before, command) = each<(List<Text>, Text)>(
    ([], "rate sand 5"),
    ([], "quantity area 5"),
    ([], "quote lime birch 5"),
    ([], "withdraw lime acme"),
    ([], "pull acme"),
    ([], "import new.csv"),
    ([], "prices"),
    ([], "open floors"),
    ([], "look walls rate sand"),
    ([], "line walls trim --rate sand"),
    ([], "remove walls base"),
    ([], "forget walls cheapest lime"),
    (["rate sand 7", "look walls rate sand", "rate sand 8"], "show walls"),
    (["line walls trim --price 7"], "submit walls"),
    (["quote lime acme 7"], "refresh walls"),
    (["line walls trim --price 7"], "discard walls"),
    ([], "drop walls"),
    ([], "markup tax --add 5"),
    ([], "unmark fee"),
    ([], "summary"),
    (["seal 2"], "watch"),
    ([], "bid"),
    ([], "seal 2"),
  )
  swap = each(Swap.all)
  on_machine(() => {
    write_file("new.csv", "{csv_heading}rate,sand,5,,\n")
    second = job_at(2) + if command == "watch" { ["seal 4"] } else { [] }
    jobs = Jobs { first: job_after(job_at(1) + before), second: job_after(second) }
    check_keeps_to_one_job(swap, jobs, command)
  })
}

test "a job, its locks and its first session are made in one folder" with scenarios {
  swap = each(Swap.all)
  on_machine(() => {
    check_keeps_to_one_job(swap, Jobs { first: [], second: [] }, "init")
    started = job_after(["init"])
    check_keeps_to_one_job(swap, Jobs { first: started, second: started }, "open walls")
  })
}

test "an import that waits for its file stays on the job that it started on" with scenarios {
  swap = each(Swap.all)
  on_machine(() => {
    jobs = Jobs { first: job_after(concrete), second: job_after(roof) }
    rated = job_after(concrete + ["rate rebar 2"])
    swap.prepare(jobs)
    buyer = start_command("-j today import -")
    _ = tasks.sleep(1s)
    swap.make()
    buyer.type_text("{csv_heading}rate,rebar,2,,\n")
    buyer.close_input()
    expect buyer.wait_for_exit(1s) == 0
    expect swap.jobs(true) == Jobs { ..jobs, first: rated }
  })
}

test "a watch never goes on to another job" with scenarios {
  swap = each(Swap.all)
  on_machine(() => {
    swap.prepare(Jobs { first: job_after(concrete), second: job_after(roof + ["seal 5000"]) })
    var expected = "\n{bidday("-j today summary")}"
    watcher = start_command("-j today watch")
    _ = tasks.sleep(1s)
    swap.make()
    _ = tasks.sleep(12s)
    _ = bidday("-j a seal 900")
    match swap {
      :moved_link => {
        expected += "\n{bidday("-j a summary")}"
        expect watcher.wait_for_exit(1s) == 0
      }
      :moved_folders => expect watcher.wait_for_exit(1s) == 3 and watcher.stderr().contains("moved")
    }

    expect watcher.stdout() == expected
  })
}
