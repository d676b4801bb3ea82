// The output folder. A trial's folder only ever appears, moves or is replaced in one step.
import crc
import file_trees
import io
import json
import system
import ./cuts { Cut, Note }
import ./joins
import ./lead_ins
import ./markers
import ./places { Places }
import ./samples { Sample }
import ./spares
import ./units { Name }
import ./warnings { warn }

// A trial is in outdated/ while the markers no longer describe it and it can't be cut again yet.
const current = "trials"
const outdated = "outdated"
const damaged = "damaged"

// It has the session's path, and then the whole lines of markers.txt that have been read.
const session_file = "session.txt"

// It has each sensor's place. That's in no trial's note, since it changes after the trial is cut.
const places_file = "last-seen.json"

pub type Output {
  folder: io.Folder,
  lock: io.Lock,
  session_line: List<u8>,
  marker_lines: List<u8>,
  pub readonly saved_places: Places,
  // Why session.txt or last-seen.json may not be up to date.
  save_failure: io.Error? = none,
  is_recovered: Bool = false,
}

// Another watcher has the folder.
pub data InUse {}

// The folder has another session's trials, whose samples a rebuild would mix with this one's.
pub data OtherSession {}

// markers.txt has lost or changed a line, so this may be a new session at the old one's path.
pub data MarkersChanged { session_file: Text }

pub MarkersChanged is Shown {
  fn text(self) -> LogLine {
    system.unquoted_line(
      "{markers.file_name} is missing, or no longer begins with the lines that were read from it. "
        + "Use a new OUT or, if the edit was meant, remove {@session_file} and run again"
    )
  }
}

// The lock went with the folder, so another watcher may have its path by now.
pub data OutputGone {}

pub OutputGone is Shown {
  fn text(self) -> LogLine { "the output folder was removed" }
}

// `session` is the real path of the session's folder. Call `accept` before anything else.
pub fn Output.open(path: Path, session: Str) -> Output {
  folder = io.Folder.open_or_create(path)

  // The system releases the lock however this process ends, so it's never left stale.
  lock = folder.lock(0s) catch io.Error { reason: :busy, .. } { fail InUse {} }
  session_line = "{session}\n".into_bytes()
  saved = folder.read(session_file) catch io.Error { reason: :missing, .. } { session_line }
  marker_lines = saved.strip_prefix(session_line) else fail OtherSession {}
  saved_places = read_places(folder)
  var output = Output { folder, lock, session_line, marker_lines, saved_places }

  // No markers can be refused then, so a new folder that can't be written is reported at once.
  if output.marker_lines.is_empty() { output.prepare() }
  output
}

fn read_places(folder: io.Folder) -> Places {
  saved = folder.read(places_file) catch io.Error { reason: :missing, .. } { return Places {} }
  json.decode_saved<Places>(saved) catch _ {
    warn("{places_file} is damaged, so where the sensors were last seen is forgotten")
    Places {}
  }
}

// Refuses the contents of markers.txt, or else remembers them and gets the folder ready.
pub fn Output.accept(edit self, contents: [u8]) {
  claim (fails MarkersChanged) == not contents.starts_with(old @marker_lines)
  claim if fails MarkersChanged {
    Output.prepare never called and Output.save_session never called
  }

  claim never uses files except [Output.prepare, Output.save_session]
  claim if succeeds { @marker_lines == markers.whole_lines(contents) }

  if not contents.starts_with(@marker_lines) {
    fail MarkersChanged { session_file: @folder.name_of(session_file) }
  }

  @prepare()
  lines = markers.whole_lines(contents)
  if lines == @marker_lines and @save_failure is none { return }
  @marker_lines = lines
  @save_failure = none

  // The failure is put off, since even on a full disk a trial that has to wait must be withdrawn.
  @save_session() catch e { @save_failure = e }
}

// Call it after `accept`. A failure is put off in the same way.
pub fn Output.remember(edit self, places: Places) {
  @save_places(places) catch e { @save_failure = @save_failure else e }
}

fn Output.save_places(edit self, places: Places) {
  if places.sensors.is_empty() or (places == @saved_places and @folder.exists(places_file)) {
    return
  }

  @folder.save(places_file, json.pretty(json.encode(places)) + "\n")
  @saved_places = places
}

// Fails unless the accepted lines and the sensors' places have been saved.
pub fn Output.check_remembered(self) {
  if @save_failure is some(e) { fail e }
}

fn Output.save_session(self) { @folder.save(session_file, @session_line + @marker_lines) }

// Makes what the folder lacks, since someone may tidy it at any time.
fn Output.prepare(edit self) {
  {
    if not @folder.exists(session_file) { @save_session() }
    for shelf in [current, outdated] {
      if not @folder.exists(shelf) { @folder.make_folders(shelf) }
    }
  } catch io.Error { reason: :missing, .. } {
    fail OutputGone {}
  }

  if @is_recovered { return }
  @folder.sync()  // A run may have been killed just after it saved session.txt or made the shelves.
  for shelf in [current, outdated] { recover(@folder.subfolder(shelf)) }
  @is_recovered = true
}

// A run that was killed may have left a draft, or a move that isn't on the disk yet.
fn recover(shelf: io.Folder) {
  // This puts back a trial that was being replaced, on a disk that can't swap two folders. It keeps
  // any draft that it isn't sure of, but we hold the lock, so that's no other run's.
  _ = file_trees.remove_stale_trees_in(shelf)
  for name in shelf.list_names() {
    if file_trees.is_unfinished(name) { shelf.remove_tree(name) }
  }

  shelf.sync()
}

pub fn Output.current_trials(self) -> Set<Text> { Set.of(@folder.list_names(current)) }

pub fn Output.outdated_trials(self) -> Set<Text> { Set.of(@folder.list_names(outdated)) }

// Returns false, and leaves the trial's folder alone, if it already has these contents.
pub fn Output.publish(self, cut: Cut) -> Bool {
  claim before Output.replace(_, _, _) {
    Output.has returned false or Output.has_table returned false
  }

  // A trial is only written as a whole tree, and never a file at a time.
  claim never uses files except [
    io.Folder.read,
    io.Folder.exists,
    io.Folder.stat,
    io.Folder.open,
    io.File.read_exact,
    io.Folder.subfolder,
    io.Folder.remove_tree,
    file_trees.save_tree_in_with,
    file_trees.TreeWriter.add_file,
  ]

  // The outdated version may have the only copy of its samples until the new one is in place.
  claim before io.Folder.remove_tree(_, path, _) {
    path == "{outdated}/{cut.note.trial}"
      and ((Output.has returned true and Output.has_table returned true)
        or Output.replace returned _)
  }

  has_files = @has(cut)
  is_new = not (has_files and @has_table(cut))

  // A change to the table alone mustn't drop a spare, even one that's in a log again.
  if is_new { @replace(cut, keeps_spares: has_files) }
  @folder.remove_tree("{outdated}/{cut.note.trial}")
  is_new
}

// Whether the trial's folder has the cut's samples and note.
fn Output.has(self, cut: Cut) -> Bool {
  for name, contents in cut.files {
    path = "{current}/{cut.note.trial}/{name}"
    saved = @folder.read(path) catch io.Error { reason: :missing, .. } { return false }
    if saved != contents { return false }
  }

  true
}

data Differs {}

// Whether the trial's folder has just the cut's table, or neither of them has one.
fn Output.has_table(self, cut: Cut) -> Bool {
  path = "{current}/{cut.note.trial}/{joins.file_name(cut.note.trial)}"
  stat = @folder.stat(path) else return cut.joined is none
  joined = cut.joined else return false
  if stat.kind != :file { return false }
  file = @folder.open(path)
  var at = 0
  joined.write(chunk => {
    if file.read_exact(at, chunk.size) != chunk { fail Differs {} }
    at += chunk.size
  }) catch Differs {} {
    return false
  }

  at == stat.size
}

fn Output.replace(self, cut: Cut, keeps_spares: Bool) {
  @check_remembered()
  options = system.TreeOptions {
    max_total_bytes: Size.largest(),
    mode: 0o666,
    replace_target: true,
  }

  file_trees.save_tree_in_with(@folder.subfolder(current), cut.note.trial, options, tree => {
    for name, contents in cut.files { tree.add_file(name, add => add(contents)) }
    if cut.joined is some(joined) {
      tree.add_file(joins.file_name(cut.note.trial), add => joined.write(add))
    }

    for sensor, kept in cut.spares {
      name = spares.file_name(sensor)
      old_path = "{current}/{cut.note.trial}/{name}"
      if keeps_spares and @folder.exists(old_path) {
        tree.add_file(name, add => add(@folder.read(old_path)))
      } else if not kept.is_empty() {
        tree.add_file(name, add => add(spares.to_file(kept)))
      }
    }
  })
}

// Moves a trial to outdated/. Returns false if it had no folder to move.
pub fn Output.withdraw(self, trial: Name) -> Bool {
  if not @folder.exists("{current}/{trial}") { return false }
  @folder.remove_tree("{outdated}/{trial}")
  @folder.rename("{current}/{trial}", "{outdated}/{trial}")
  true
}

// The version of a trial that was saved last. Once its logs are deleted, it has the only copy of
// its samples.
pub type LastCut { path: Text, pub readonly note: Note }

// A trial's folder isn't as it was saved.
pub data Damaged { path: Text }

pub fn Output.last_cut(self, trial: Name) -> LastCut? {
  for shelf in [current, outdated] {
    path = "{shelf}/{trial}"
    if not @folder.exists(path) { continue }
    saved = @read_saved(path, cuts.note_file)
    note = json.decode_saved<Note>(saved) catch _ { fail Damaged { path } }
    return LastCut { path, note }
  }

  none
}

// Returns the sensor's samples in the last cut, with its lead-in and its spares.
pub fn Output.saved_samples(self, last: LastCut, sensor: Name) -> List<Sample> {
  noted = last.note.sensors.first_where(each => each.sensor == sensor) else return []
  var saved = @read_samples(last.path, cuts.samples_file(sensor), noted.crc32)
  if last.note.lead_in_file(sensor) is some(lead_in) {
    saved.append(@read_samples(last.path, lead_ins.file_name(sensor), lead_in.crc32))
  }

  if @has_spares(last, sensor) {
    file = @read_saved(last.path, spares.file_name(sensor))
    saved.append(spares.from_file(file) else fail Damaged { path: last.path })
  }

  saved
}

fn Output.read_samples(self, path: Str, name: Str, crc32: u32) -> List<Sample> {
  csv = @read_saved(path, name)
  if crc.crc32(0, csv) != crc32 { fail Damaged { path } }
  samples.from_csv(csv) else fail Damaged { path }
}

pub fn Output.has_spares(self, last: LastCut, sensor: Name) -> Bool {
  @folder.exists("{last.path}/{spares.file_name(sensor)}")
}

fn Output.read_saved(self, path: Str, name: Str) -> List<u8> {
  @folder.read("{path}/{name}") catch io.Error { reason: :missing, .. } { fail Damaged { path } }
}

// Moves a damaged folder to where nothing replaces it, and returns its new path.
pub fn Output.set_aside(self, trial: Name, found: Damaged) -> Text {
  @folder.make_folders(damaged)
  var number = 1
  while @folder.exists("{damaged}/{trial}.{number}") { number += 1 }
  path = "{damaged}/{trial}.{number}"
  @folder.rename_new(found.path, path)
  path
}
