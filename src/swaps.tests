// The folder that --job names can become another job's while a command runs. These tests pause a
// command before each of its file operations in turn, and make the swap there.
import file_details
import io
import sim
import server/scenarios { CommandResult, main_host, read_file, run_command, write_file }
import ./main as program

type Swap = moved_link | moved_folders

// The name and contents of each file in a folder.
type Files = List<(Text, Text)>

// `first` is the job that "today" leads to until the swap, and `second` the one that it does after.
data Jobs { first: Files, second: Files }

data Ending { printed: CommandResult, jobs: Jobs }

fn files_in(folder: Str) -> Files {
  main_host().run_function(() => {
    io.list_names("./{folder}").map(name => (Text(name), io.read_text("./{folder}/{name}")))
  })
}

fn job_after(commands: [Text]) -> Files {
  main_host().run_function(() => io.remove_tree("sample"))
  for command in commands { expect run_command("-j sample {command}").exit_code == 0 }
  files_in("sample")
}

// The folders of the first job and the second.
table Swap.folders(self, is_made: Bool) -> (Str, Str) {
  :moved_link    | _     => ("a", "b")
  :moved_folders | false => ("today", "b")
  :moved_folders | true  => ("a", "today")
}

fn Swap.prepare(self, jobs: Jobs) {
  (first, second) = @folders(false)
  main_host().run_function(() => {
    for name in ["today", "a", "b"] { io.remove_tree("./{name}") }
    for folder in [first, second] { io.make_folders("./{folder}") }
    if self is :moved_link { file_details.make_symlink("a", "today") }
  })

  for (name, contents) in jobs.first { write_file("{first}/{name}", contents) }
  for (name, contents) in jobs.second { write_file("{second}/{name}", contents) }
}

fn Swap.make(self) {
  main_host().run_function(() => match self {
    :moved_link => {
      io.remove("today")
      file_details.make_symlink("b", "today")
    }
    :moved_folders => {
      io.rename("today", "a")
      io.rename("b", "today")
    }
  })
}

// Returns how the command ends when the swap comes before its first file operation, its second, and
// so on.
fn Swap.endings(self, jobs: Jobs, command: Str) -> List<Ending> {
  var endings = List<Ending>()
  loop {
    @prepare(jobs)
    (printed, swapped) = sim.pause_at_file_operation(
      endings.size + 1,
      1m,
      () => run_command("-j today {command}"),
      _ => @make(),
    )

    if swapped is none { return endings }

    (first, second) = @folders(true)
    endings.push(Ending {
      printed,
      jobs: Jobs { first: files_in(first), second: files_in(second) },
    })
  }
}

const concrete: List<Text> = [
  "init",
  "open concrete",
  "line concrete l --price 900",
  "submit concrete",
]

const roof: List<Text> = ["init", "open roof", "line roof l --price 5000", "submit roof"]

test "a rate isn't saved over a sealed job when the link is moved to it" with scenarios {
  scenarios.run(program.main, autostart: false, () => {
    jobs = Jobs { first: job_after(concrete), second: job_after(roof + ["seal 5000"]) }
    rated = job_after(concrete + ["rate rebar 2"])
    for ending in Swap.moved_link.endings(jobs, "rate rebar 2") {
      expect ending.jobs.second == jobs.second
      expect ending.jobs.first == if ending.printed.exit_code == 0 { rated } else { jobs.first }
    }
  })
}

test "a line doesn't replace another job's session when the folders are swapped" with scenarios {
  scenarios.run(program.main, autostart: false, () => {
    jobs = Jobs {
      first: job_after(concrete),
      second: job_after(roof + ["line roof m --price 700"]),
    }

    for ending in Swap.moved_folders.endings(jobs, "line concrete pump --price 50") {
      expect ending.jobs.second == jobs.second
    }
  })
}
