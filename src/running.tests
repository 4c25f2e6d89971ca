// Runs the real main on a simulated machine.
import io
import server/scenarios { CommandResult, main_host, run_command }
import ./main as program

// The scene starts in an empty folder.
pub fn on_machine(scene: fn()) { scenarios.run(program.main, autostart: false, scene) }

// Runs a command that has to succeed, and returns what it prints.
pub fn bidday(arguments: Str) -> Text {
  outcome = run_command(arguments)
  expect outcome.stderr == "" and outcome.exit_code == 0
  outcome.stdout
}

// Runs commands that all have to succeed.
pub fn run_all(commands: [Str]) {
  for command in commands { _ = bidday(command) }
}

pub fn complaint(exit_code: Int, message: Str) -> CommandResult {
  CommandResult { exit_code, stderr: "bidday: {message}\n" }
}

pub const csv_heading = "kind,name,value,supplier,lead\n"

pub fn import_rows(rows: Str) -> CommandResult {
  run_command("import -", input: "{csv_heading}{rows}")
}

pub fn remove_file(file: Str) { main_host().run_function(() => io.remove("./{file}")) }
