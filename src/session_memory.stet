// What the output folder remembers of its session: its path, the markers that have been read, and
// where each sensor was last seen. In each function here, `folder` is the output folder.
import io
import json
import system
import ./markers
import ./places { Places }
import ./warnings { warn }

// It has the session's path, and then the whole lines of markers.txt that have been read.
const session_file = "session.txt"

// It has each sensor's place. That's in no trial's note, since it changes after the trial is cut.
const places_file = "last-seen.json"

pub type SessionMemory {
  session_line: List<u8>,
  pub readonly marker_lines: List<u8>,
  pub readonly saved_places: Places,
  // Why the last `update` may have left one of the two files out of date.
  save_failure: io.Error? = none,
}

// The folder has another session's trials, whose samples a rebuild would mix with this one's.
pub data OtherSession {}

// markers.txt has lost or changed a line, so this may be a new session at the old one's path.
pub data MarkersChanged { session_file: Text }

pub MarkersChanged is Shown {
  fn text(self) -> LogLine {
    system.unquoted_line(
      "{markers.file_name} is missing, or no longer begins with the lines that were read from it. "
        + "Use a new OUT or, if the edit was meant, remove {@session_file} and run again"
    )
  }
}

// `session` is the real path of the session's folder.
pub fn SessionMemory.read(folder: io.Folder, session: Str) -> SessionMemory {
  session_line = "{session}\n".into_bytes()
  saved = folder.read(session_file) catch io.Error { reason: :missing, .. } { session_line }
  marker_lines = saved.strip_prefix(session_line) else fail OtherSession {}
  saved_places = read_places(folder)
  SessionMemory { session_line, marker_lines, saved_places }
}

fn read_places(folder: io.Folder) -> Places {
  saved = folder.read(places_file) catch io.Error { reason: :missing, .. } { return Places {} }
  json.decode_saved<Places>(saved) catch _ {
    warn("{places_file} is damaged, so where the sensors were last seen is forgotten")
    Places {}
  }
}

// Fails unless the contents of markers.txt begin with the remembered lines.
pub fn SessionMemory.check_markers(self, folder: io.Folder, contents: [u8]) {
  if not contents.starts_with(@marker_lines) {
    fail MarkersChanged { session_file: folder.name_of(session_file) }
  }
}

// Saves what has changed, and tries again after a failure. That's put off until `check_saved`,
// since even on a full disk a trial that has to wait must be withdrawn.
pub fn SessionMemory.update(edit self, folder: io.Folder, marker_lines: [u8], places: Places) {
  var failure: io.Error? = none
  if marker_lines != @marker_lines or @save_failure is not none {
    @marker_lines = marker_lines
    @save_session(folder) catch e { failure = e }
  }

  @save_places(folder, places) catch e { failure = failure else e }
  @save_failure = failure
}

// Fails unless the last `update` saved everything.
pub fn SessionMemory.check_saved(self) {
  if @save_failure is some(e) { fail e }
}

// Makes session.txt if it's missing. `update` does that for last-seen.json.
pub fn SessionMemory.make_missing(self, folder: io.Folder) {
  if not folder.exists(session_file) { @save_session(folder) }
}

fn SessionMemory.save_session(self, folder: io.Folder) {
  folder.save(session_file, @session_line + @marker_lines)
}

fn SessionMemory.save_places(edit self, folder: io.Folder, places: Places) {
  if places.sensors.is_empty() or (places == @saved_places and folder.exists(places_file)) {
    return
  }

  folder.save(places_file, json.pretty(json.encode(places)) + "\n")
  @saved_places = places
}
