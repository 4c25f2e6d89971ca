// Keeps the summary up to date on a screen, until the bid is sealed.
import file_watch
import io
import tasks
import unix { Terminal }
import ./reports
import ./store { Store, Trouble }

// inotify doesn't hear of changes that other machines make to a network folder.
const poll_interval = 5s

const clear_screen = "\u{1b}[H\u{1b}[2J"

fn is_subfolder(_name: [u8], is_folder: Bool) -> Bool { is_folder }

// Prints each new summary, and returns the last one for the caller to print. `path` serves only to
// hear of changes sooner than the next poll.
pub fn until_sealed(store: Store, path: Path) -> Text {
  // The watch starts before the first read, so no change can fall between them.
  var events = file_watch.watch_tree_filtered(path, [], is_subfolder)
  separator = if Terminal.is_terminal(:output) { clear_screen } else { "\n" }
  var shown = ""
  loop {
    job = store.load()
    summary = reports.summary(job, store.revised_sections(job))
    if job.sealed_bid is not none { return "{separator}{summary}" }

    if summary != shown { io.write_stdout("{separator}{summary}") }
    shown = summary
    _ = tasks.limit_waits(
      poll_interval,
      () => events.next_skipping(is_subfolder),
    ) catch io.Error { reason: :closed, .. } {
      fail Trouble.folder_moved
    }
  }
}
