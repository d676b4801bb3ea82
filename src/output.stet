// The output folder, which one run has at a time. It holds the trials' folders and a memory of the
// session.
import io
import ./markers
import ./places { Places }
import ./session_memory { MarkersChanged, SessionMemory }
import ./shelves { Shelves }

pub type Output {
  folder: io.Folder,
  lock: io.Lock,
  pub readonly memory: SessionMemory,
  is_recovered: Bool = false,
}

// Another watcher has the folder.
pub data InUse {}

// The lock went with the folder, so another watcher may have its path by now.
pub data OutputGone {}

pub OutputGone is Shown {
  fn text(self) -> LogLine { "the output folder was removed" }
}

// `session` is the real path of the session's folder. Call `accept` before anything else.
pub fn Output.open(path: Path, session: Str) -> Output {
  folder = io.Folder.open_or_create(path)

  // The system releases the lock however this process ends, so it's never left stale.
  lock = folder.lock(0s) catch io.Error { reason: :busy, .. } { fail InUse {} }
  memory = SessionMemory.read(folder, session)
  var output = Output { folder, lock, memory }

  // No markers can be refused then, so a new folder that can't be written is reported at once.
  if output.memory.marker_lines.is_empty() { output.prepare() }
  output
}

pub fn Output.shelves(self) -> Shelves { Shelves.new(@folder, @memory) }

// Refuses the contents of markers.txt, or else gets the folder ready and remembers them, along with
// the sensors' places.
pub fn Output.accept(edit self, contents: [u8], places: Places) {
  claim (fails MarkersChanged) == not contents.starts_with(old @memory.marker_lines)
  claim if fails MarkersChanged {
    Output.prepare never called and SessionMemory.update never called
  }

  claim never uses files except [Output.prepare, SessionMemory.update]
  claim if succeeds { @memory.marker_lines == markers.whole_lines(contents) }

  @memory.check_markers(@folder, contents)
  @prepare()
  @memory.update(@folder, markers.whole_lines(contents), places)
}

// Makes what the folder lacks, since someone may tidy it at any time.
fn Output.prepare(edit self) {
  {
    @memory.make_missing(@folder)
    @shelves().make_missing()
  } catch io.Error { reason: :missing, .. } {
    fail OutputGone {}
  }

  if @is_recovered { return }
  @shelves().recover()
  @is_recovered = true
}
