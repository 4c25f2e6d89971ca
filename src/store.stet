// The shared folder. job.json is only ever replaced whole, so readers need no lock, and writers
// take turns by an flock on job.lock. Each section's session is a file of its own, outside that
// lock, and whoever saves it holds one byte of sessions.lock.
import backoff
import fnv
import io
import json { Json }
import system { Disk, Lock }
import tasks
import ./folder
import ./job { Job, Section }
import ./money { BigCents }
import ./names { Name }
import ./prices { Prices }
import ./sheet { Sheet }

// The folder is held open, so a command keeps to one job even if its path comes to lead to another.
// `opened` is none if there was no such folder, and `wait` is how long to wait for a turn.
pub type Store { opened: io.Folder?, wait: Duration }

pub type Trouble =
  | no_job
  | job_exists
  | folder_moved
  | busy
  | session_busy(Name)
  | job_damaged(reason: Text)
  | session_missing(Name, file: Text)
  | session_damaged(Name, file: Text, reason: Text)

pub Trouble is Shown {
  fn text(self) -> Text {
    match self {
      :no_job => "there's no job in this folder: name one with --job, or start one with init"
      :job_exists => "this folder already has a job"
      :folder_moved => "the job's folder was moved, so it can't be watched any longer"
      :busy => "another command still has the folder locked, so nothing was changed"
      :session_busy(name) => "{name} is still busy with another command, so nothing was changed"
      :job_damaged(reason) => "{job_file} is damaged: {reason}"
      :session_missing(name, file) => "{file} is missing, so {lost_work_text(name)}"
      :session_damaged(name, file, reason) =>
        "{file} is damaged, so {lost_work_text(name)} ({reason})"
    }
  }
}

fn lost_work_text(name: Name) -> Text {
  "the work on {name} can't be read: discard takes the section back to what was last accepted"
}

data Session { sheet: Sheet }

Session is Json { is_saved = true }

const job_file = "job.json"
const session_locks_file = "sessions.lock"

fn session_file(session: Int) -> Text { "session-{session}.json" }

pub fn Store.open(path: Path, wait: Duration, create: Bool = false) -> Store {
  if create { io.make_folders(path) }

  opened = io.Folder.open_to_edit(path) catch io.Error { reason: :missing | :not_folder, .. } {
    return Store { opened: none, wait }
  }

  Store { opened, wait }
}

// An open folder follows no link, so one that a colleague plants can't lead to this user's files.
fn Store.folder(self) -> read io.Folder { @opened else fail Trouble.no_job }

// Returns false if `attempt` hasn't succeeded by the end of the wait.
fn Store.keep_trying<E>(self, attempt: fn() -> Bool fails E) -> Bool {
  deadline = Clock.monotonic() + @wait
  var delays = backoff.Backoff.new(first_delay: 1ms, max_delay: 100ms)
  while not attempt() {
    left = deadline - Clock.monotonic()
    if left <= 0s or tasks.sleep(min(delays.next_delay(), left)) is not :woke { return false }
  }

  true
}

// Fails with :exists if the name is taken. If another command is making that file, this waits.
fn Store.save_new(self, name: Str, contents: [u8]) {
  is_saved = @keep_trying(() => {
    folder.save(@folder(), name, contents, :nothing) catch io.Error { reason: :busy, .. } {
      return false
    }

    true
  })

  if not is_saved { fail Trouble.busy }
}

pub fn Store.create(self) {
  folder.check_shareable(@folder())
  @save_new(job_file, json.encode(Job.new())) catch io.Error { reason: :exists, .. } {
    fail Trouble.job_exists
  }
}

pub fn Store.load(self) -> Job {
  contents = @folder().read(job_file) catch io.Error { reason: :missing, .. } {
    fail Trouble.no_job
  }

  job = json.decode_saved<Job>(contents) catch e { fail Trouble.job_damaged("{e}") }
  if not job.is_seal_intact() {
    fail Trouble.job_damaged("it has changed since it was sealed")
  }

  job
}

// A lock lasts until its file is dropped, or the process dies. It's on a file because on NFS a lock
// on a folder may not keep out other machines.
fn Store.open_lock(self, name: Str) -> io.File {
  if not @folder().exists(job_file) { fail Trouble.no_job }

  if not @folder().exists(name) {
    @save_new(name, "") catch io.Error { reason: :exists, .. } {}
  }

  @folder().open_to_write(name, create: false)
}

fn Store.lock(self) -> io.File {
  file = @open_lock("job.lock")
  file.lock(@wait) catch io.Error { reason: :busy, .. } { fail Trouble.busy }
  file
}

// Returns false if another command has the session. Its byte comes from the section's name, so that
// it can be locked before the job is read, and so that one open file can lock them all.
fn try_lock_session(locks: io.File, name: Name, mode: Lock) -> Bool {
  byte = Int(fnv.hash_64("{name}") >> 2)
  match Disk.lock(locks.handle, byte, 1, mode) {
    :done => true
    :failed(:busy) => false
    :failed(reason) => fail locks.error(reason)
  }
}

fn Store.lock_session(self, name: Name) -> io.File {
  locks = @open_lock(session_locks_file)
  if not @keep_trying(() => try_lock_session(locks, name, :exclusive)) {
    fail Trouble.session_busy(name)
  }

  locks
}

fn Store.save_job(self, job: Job) {
  claim if succeeds { folder.save returned _ }

  folder.save(@folder(), job_file, json.encode(job), :writable)
}

// Every change to the job goes through here. If `change` fails, nothing is saved.
pub fn Store.change<T: Owned, E>(self, change: fn(edit Job) -> T fails E) -> T {
  claim before Store.load(_) { Store.lock returned _ } except [change]

  _lock = @lock()
  var job = @load()
  job.check_unsealed()
  outcome = change(edit job)
  @save_job(job)
  outcome
}

fn session_after(session: Int) -> Int {
  session.checked_add(1) else fail Trouble.job_damaged("its last_session is too large")
}

// The job's own count isn't enough, since the folder keeps its sessions when job.json is started
// over or restored from a backup.
fn Store.unused_session(self, job: Job) -> Int {
  claim if succeeds { result > job.last_session }

  var session = session_after(job.last_session)
  while @folder().exists(session_file(session)) { session = session_after(session) }
  session
}

// Fails if the session already has a file.
fn Store.start_session(self, session: Int) {
  @save_new(session_file(session), json.encode(Session { sheet: Sheet.new() }))
}

// The session's file is made first, so that the folder shows its number as taken.
pub fn Store.open_section(self, name: Name) {
  claim before Store.save_job(_, saved) {
    saved.sections.get(name) is some(opened)
      and Store.start_session(session: opened.session) returned _
  }

  @change((edit job) => {
    session = @unused_session(job)
    job.open_section(name, session)
    @start_session(session)
  })
}

// A section that an older version opened may never have had a file, but that can't be told from
// one whose work was deleted.
pub fn Store.load_session(self, name: Name, section: Section) -> Sheet {
  // Nothing stands in for a session: it's decoded from what a read of a file returned.
  claim if succeeds {
    any io.Folder.read(_, _, _) returned contents {
      any json.decode_saved<Session>(decoded) returned session {
        decoded == contents and identical(result, session.sheet)
      }
    }
  }

  file = session_file(section.session)
  contents = @folder().read(file) catch io.Error { reason: :missing, .. } {
    fail Trouble.session_missing(name, file)
  }

  session = json.decode_saved<Session>(contents) catch e {
    fail Trouble.session_damaged(name, file, "{e}")
  }

  session.sheet
}

fn Store.save_session(self, section: Section, sheet: Sheet) {
  claim if succeeds { folder.save returned _ }

  folder.save(@folder(), session_file(section.session), json.encode(Session { sheet }), :writable)
}

spec fn is_found_unchanged(section: Section, accepted: Sheet) -> Bool {
  any Store.load_session(_, _, asked) returned sheet {
    asked.session == section.session and sheet == accepted
  }
}

// Returns the accepted sections whose sessions have moved on since. Sessions no longer count
// once the bid is sealed.
pub fn Store.revised_sections(self, job: Job) -> Set<Name> {
  // No accepted section is passed over unless its session was read, and found to be the same.
  claim if succeeds and job.sealed_bid is none {
    every name, section in job.sections {
      if section.accepted is some(accepted) and not result.has(name) {
        is_found_unchanged(section, accepted)
      }
    }
  }

  var revised = Set<Name>()
  if job.sealed_bid is not none { return revised }

  for name, section in job.sections {
    accepted = section.accepted else continue
    if @load_session(name, section) != accepted { revised.add(name) }
  }

  revised
}

// Edits a section's session against one snapshot of the prices. The job is read under the session's
// lock, so it can't be sealed between then and the save.
pub fn Store.change_session<T: Owned, E>(
  self,
  name: Name,
  change: fn(edit Sheet, Prices) -> T fails E,
) -> T {
  claim before Store.load(_) { Store.lock_session(name: name) returned _ } except [change]

  _session_lock = @lock_session(name)
  job = @load()
  job.check_unsealed()
  section = job.section(name)
  var sheet = @load_session(name, section)
  outcome = change(edit sheet, job.prices)
  @save_session(section, sheet)
  outcome
}

// This holds the folder's lock, so that a submission can't move the baseline meanwhile. It takes
// that one second, so that no buyer waits behind an estimator. It doesn't decode the session, so it
// also replaces one that's missing or damaged.
pub fn Store.discard_session(self, name: Name) {
  claim before Store.lock(_) { Store.lock_session(name: name) returned _ }
  claim before Store.load(_) { Store.lock returned _ }
  claim before Store.save_session(_, section, sheet) { identical(sheet, section.baseline()) }

  _session_lock = @lock_session(name)
  _lock = @lock()
  job = @load()
  job.check_unsealed()
  section = job.section(name)
  @save_session(section, section.baseline())
}

// Every session stays locked from before it's read until the seal is saved. One that's being edited
// at this moment counts as revised, so the seal never waits for an estimator. The locks are shared,
// so that another seal's don't look like edits.
pub fn Store.seal(self, stated: BigCents) {
  claim before Store.save_job(_, saved) {
    saved.sealed_bid?.cents == stated and saved.is_seal_intact()
  }

  // The bid leaves out no work that was in a session.
  claim before Store.save_job(_, saved) {
    every _, section in saved.sections {
      section.accepted is some(accepted) and is_found_unchanged(section, accepted)
    }
  }

  locks = @open_lock(session_locks_file)
  @change((edit job) => {
    in_use = job.sections.keys().filter(name => not try_lock_session(locks, name, :shared))
    var revised = @revised_sections(job)
    revised.extend(in_use)
    job.seal(stated, revised)
  })
}
