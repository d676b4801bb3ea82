// The loop that keeps the trials up to date while a session goes on.
import file_watch
import tasks
import ./cutter { Cutter, SessionGone }
import ./output { OutputGone }
import ./session_memory { MarkersChanged }
import ./warnings { warn }

// Sensors write all the time, so changes are left to collect for this long between rounds.
const rest = 100ms

// A round comes this often without a change too. It retries what failed, and sees the writes that
// inotify doesn't, such as another machine's to a network disk.
const poll_interval = 2s

fn is_subfolder(_path: [u8], is_folder: Bool) -> Bool { is_folder }

// Runs until the task is canceled, the markers are refused, or either folder goes away.
pub fn run(session: Path, edit trials: Cutter) {
  // The watch begins before the first round, so that no change can fall between the two.
  var changes = file_watch.watch_tree_filtered(session, [], is_subfolder)
  var last_failure: Text? = none
  loop {
    var failure: Text? = none
    _ = trials.catch_up() catch e {
      if e is SessionGone(_) | OutputGone(_) | MarkersChanged(_) { fail e }
      failure = "{e}"
    }

    if tasks.is_canceled() { return }
    if failure is some(message) and failure != last_failure { warn("{message} (trying again)") }

    last_failure = failure
    _ = tasks.sleep(rest)

    // A round looks at every file, so it doesn't matter which ones changed, or if events were lost.
    seen = tasks.limit_waits(poll_interval, () => changes.next_skipping(is_subfolder)) else []
    if tasks.is_canceled() { return }
    if seen.any(change => change.kind is :watch_ended) { fail SessionGone {} }
  }
}
