// The shared folder. job.json is only ever replaced whole, so readers need no lock, and writers
// take turns by an flock on job.lock. Each section's session is a file of its own, outside that
// lock.
import file_details
import io
import json { Json }
import unix
import ./job { Job, Section }
import ./names { Name }
import ./sheet { Sheet }

// `wait` is how long to wait for a turn.
pub data Store { folder: Path, wait: Duration }

pub type Trouble = no_job | job_exists | busy | damaged(file: Text, reason: Text)

pub Trouble is Shown {
  fn text(self) -> Text {
    match self {
      :no_job => "there's no job in this folder: name one with --job, or start one with init"
      :job_exists => "this folder already has a job"
      :busy => "another command still has the folder locked, so nothing was changed"
      :damaged(file, reason) => "{file} is damaged: {reason}"
    }
  }
}

data Session { sheet: Sheet }

Session is Json { is_saved = true }

const job_file = "job.json"

fn session_file(section: Section) -> Text { "session-{section.session}.json" }

// Colleagues can write to the folder, so a link in it mustn't lead to this user's other files.
fn Store.path(self, name: Str) -> Path {
  @folder.inside(name) else panic("our files have plain names")
}

// Makes new files as open as the folder is. Under the usual umask, the first user to create a file
// would be the only one who could change it.
fn Store.share_new_files(self) {
  folder = file_details.metadata(@folder, follow: true) else fail Trouble.no_job
  _ = unix.ProcessControl.umask(~folder.mode & 0o777)
}

fn decode<T: Json + Owned>(name: Str, contents: [u8]) -> T {
  json.decode_saved<T>(contents) catch e { fail Trouble.damaged(name, "{e}") }
}

pub fn Store.create(self) {
  io.make_folders(@folder)
  @share_new_files()
  io.save_new(
    @path(job_file),
    json.encode(Job.new()),
    @wait,
  ) catch io.Error { reason: :exists, .. } {
    fail Trouble.job_exists
  }
}

pub fn Store.load(self) -> Job {
  contents = io.read(@path(job_file)) catch io.Error { reason: :missing, .. } {
    fail Trouble.no_job
  }

  job = decode<Job>(job_file, contents)
  if not job.is_seal_intact() {
    fail Trouble.damaged(job_file, "it has changed since it was sealed")
  }

  job
}

// The lock lasts until the result is dropped, or the process dies. It's on a file because on NFS a
// lock on a folder may not keep out other machines.
fn Store.lock(self) -> io.File {
  if not io.exists(@path(job_file)) { fail Trouble.no_job }

  @share_new_files()
  file = io.open_to_write(@path("job.lock"), durable: false)
  file.lock(@wait) catch io.Error { reason: :busy, .. } { fail Trouble.busy }
  file
}

// Every change to the job goes through here. If `change` fails, nothing is saved.
pub fn Store.change<T: Owned, E>(self, change: fn(edit Job) -> T fails E) -> T {
  _lock = @lock()
  var job = @load()
  outcome = change(edit job)
  io.save(@path(job_file), json.encode(job))
  outcome
}

fn decode_session(section: Section, contents: [u8]?) -> Sheet {
  saved = contents else return section.baseline()
  decode<Session>(session_file(section), saved).sheet
}

pub fn Store.load_session(self, section: Section) -> Sheet {
  contents = io.read(@path(session_file(section))) catch io.Error { reason: :missing, .. } {
    return decode_session(section, none)
  }

  decode_session(section, contents)
}

// Returns the accepted sections whose sessions have moved on since. Sessions no longer count
// once the bid is sealed.
pub fn Store.revised_sections(self, job: Job) -> Set<Name> {
  var revised = Set<Name>()
  if job.sealed_total is not none { return revised }

  for name, section in job.sections {
    accepted = section.accepted else continue
    if @load_session(section) != accepted { revised.add(name) }
  }

  revised
}

// This waits only for another edit of the same session, and may call `change` more than once.
pub fn Store.change_session<T: Owned, E>(
  self,
  section: Section,
  change: readonly fn(edit Sheet) -> T fails E,
) -> T {
  @share_new_files()
  var outcome: T? = none
  io.update(@path(session_file(section)), wait: @wait, contents => {
    var sheet = decode_session(section, contents)
    outcome = change(edit sheet)
    json.encode(Session { sheet }).bytes
  })

  outcome else panic("an update that succeeds has called its function")
}

// This holds the folder's lock, so that a submission can't move the baseline meanwhile. It doesn't
// decode the session, so it also clears one that's damaged.
pub fn Store.discard_session(self, name: Name) {
  _lock = @lock()
  job = @load()
  job.check_unsealed()
  section = job.section(name)
  io.update(@path(session_file(section)), wait: @wait, _ => {
    json.encode(Session { sheet: section.baseline() }).bytes
  })
}
