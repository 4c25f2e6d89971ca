// The shared folder, held open. The files in store/ are parts of this module, so that its locks and
// saves stay private, and other modules can change a job only by the steps in store/steps.stet.
part store/files, store/locks, store/numbering, store/steps

import backoff
import fnv
import io
import json { Json }
import system { Disk, Lock }
import tasks
import ./folder
import ./job { Job, Section }
import ./money { BigCents }
import ./names { Name }
import ./prices { Prices }
import ./sheet { Sheet }

// The folder is held open, so a command keeps to one job even if its path comes to lead to another.
// `opened` is none if there was no such folder, and `wait` is how long to wait for a turn.
pub type Store { opened: io.Folder?, wait: Duration }

pub type Trouble =
  | no_job
  | job_exists
  | folder_moved
  | busy
  | session_busy(Name)
  | job_damaged(reason: Text)
  | session_missing(Name, file: Text)
  | session_damaged(Name, file: Text, reason: Text)

pub Trouble is Shown {
  fn text(self) -> Text {
    match self {
      :no_job => "there's no job in this folder: name one with --job, or start one with init"
      :job_exists => "this folder already has a job"
      :folder_moved => "the job's folder was moved, so it can't be watched any longer"
      :busy => "another command still has the folder locked, so nothing was changed"
      :session_busy(name) => "{name} is still busy with another command, so nothing was changed"
      :job_damaged(reason) => "{job_file} is damaged: {reason}"
      :session_missing(name, file) => "{file} is missing, so {lost_work_text(name)}"
      :session_damaged(name, file, reason) =>
        "{file} is damaged, so {lost_work_text(name)} ({reason})"
    }
  }
}

fn lost_work_text(name: Name) -> Text {
  "the work on {name} can't be read: discard takes the section back to what was last accepted"
}

// Only the path itself may be a link. An open folder follows none that's inside it, so one that a
// colleague plants can't lead to this user's files.
pub fn Store.open(path: Path, wait: Duration, create: Bool = false) -> Store {
  if create { io.make_folders(path) }

  opened = io.Folder.open_to_edit(path) catch io.Error { reason: :missing | :not_folder, .. } {
    return Store { opened: none, wait }
  }

  Store { opened, wait }
}

// Returns the open folder, or fails with `no_job` if there was none to open.
fn Store.folder(self) -> read io.Folder { @opened else fail Trouble.no_job }

// Returns false if `attempt` hasn't succeeded by the end of the wait.
fn Store.keep_trying<E>(self, attempt: fn() -> Bool fails E) -> Bool {
  deadline = Clock.monotonic() + @wait
  var delays = backoff.Backoff.new(first_delay: 1ms, max_delay: 100ms)
  while not attempt() {
    left = deadline - Clock.monotonic()
    if left <= 0s or tasks.sleep(min(delays.next_delay(), left)) is not :woke { return false }
  }

  true
}
