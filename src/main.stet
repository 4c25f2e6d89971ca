// bidday: reads the command line, runs the command, and turns its outcome into an exit code.
import cli
import file_changes { PendingFile }
import file_details
import file_watch
import io
import settings
import system { Disk }
import unix { FileControl }
import ./commands
import ./folder { NoDefaultAcl, Sticky }
import ./job { Refusal, Returned }
import ./markups { MarkupError }
import ./options { Options }
import ./price_file
import ./reports
import ./sheet { EditError }
import ./store { Store, Trouble }

// Which code may write or lock: only these functions of the store. Any code may read. This doesn't
// look inside them, as the next `never uses` does.
claim never uses files except [
  files.read,
  // These write. The first makes a new job's folder, and the last a missing lock file.
  Store.open,
  Store.create,
  Store.save_job,
  Store.save_session,
  Store.start_session,
  Store.open_lock,
  // These lock.
  Store.lock,
  store.try_lock_session,
]

// A command opens one folder at most.
claim before io.Folder.open_to_edit(_) { not io.Folder.open_to_edit called }

// How any code, the store included, may reach the job's files: only through the open folder, even
// to read. A path may lead to another job by the next time that it's used.
claim never uses files except [
  // These open the folder, and find a file in it.
  io.Folder.open_to_edit,
  io.Folder.exists,
  io.Folder.read,
  io.Folder.open_to_write,
  file_changes.with_uncommitted_file_in,
  // These work on what's already open.
  file_details.metadata_of,
  file_details.attributes,
  io.File.lock,
  Disk.lock,
  Disk.write_at,
  FileControl.chown_in,
  PendingFile.commit,
  // These take a path: to make a new job's folder, to read a CSV file, and to wake `watch`.
  io.make_folders,
  io.reader_or_stdin,
  io.Reader.read_all,
  file_watch.watch_tree_filtered,
  file_watch.TreeWatch.next_skipping,
]

// Once a command has read that the bid is sealed, it saves neither the job nor a session.
claim before Store.save_job(_, _) {
  Store.lock returned _ and last Store.load returned job and job.sealed_bid is none
}

claim before Store.start_session(_, _) {
  Store.lock returned _ and last Store.load returned job and job.sealed_bid is none
}

claim before Store.save_session(_, section, _) {
  any Store.lock_session(_, name) returned _ {
    last Store.load returned job
      and job.sealed_bid is none
      and identical(job.sections.get(name), some(section))
  }
}

const exit_refused: u8 = 1
const exit_bad_input: u8 = 2
const exit_trouble: u8 = 3

fn complain(exit_code: u8, message: Str) -> u8 {
  io.report(exit_code, "bidday: {system.unquoted_line(message)}")
}

fn finish(exit_code: u8, text: Str) -> u8 {
  io.with_stdout(print => print(text)) catch e {
    return complain(exit_trouble, "the command finished, but its output was lost: {e}")
  }

  exit_code
}

fn main() -> u8 {
  options = cli.read<Options>("bidday", reject_repeats: true) catch e { return cli.report(e) }
  folder = options.job?.path() else settings.path("BIDDAY_JOB") else "."
  text = commands.run(folder, options.wait, options.command) catch e {
    return match e {
      Returned(back) => finish(exit_refused, reports.returned(back.section, back.review))
      Refusal(refusal) => complain(exit_refused, "{refusal}")
      EditError(mistake) => complain(exit_refused, "{mistake}")
      MarkupError(mistake) => complain(exit_refused, "{mistake}")
      price_file.Unreadable(file) => complain(exit_bad_input, "nothing was imported: {file.reason}")
      Trouble(trouble) => complain(exit_trouble, "{trouble}")
      Sticky(sticky) => complain(exit_trouble, "{sticky}")
      NoDefaultAcl(acl) => complain(exit_trouble, "{acl}")
      io.Error(error) => complain(exit_trouble, "{error}")
    }
  }

  finish(0, text)
}
