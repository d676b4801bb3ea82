// The trials' folders, on the shelves trials/, outdated/ and damaged/. A trial's folder only ever
// appears, moves or is replaced in one step.
import crc
import file_trees
import io
import json
import system
import ./cuts { Cut, Note }
import ./joins
import ./lead_ins
import ./samples { Sample }
import ./session_memory { SessionMemory }
import ./spares
import ./units { Name }

// A trial is in outdated/ while the markers no longer describe it and it can't be cut again yet.
const current = "trials"
const outdated = "outdated"
const damaged = "damaged"

// A view of the output folder.
pub type Shelves { folder: read io.Folder, memory: read SessionMemory }

pub fn Shelves.new(folder: io.Folder, memory: SessionMemory) -> Shelves {
  Shelves { folder, memory }
}

pub fn Shelves.make_missing(self) {
  for shelf in [current, outdated] {
    if not @folder.exists(shelf) { @folder.make_folders(shelf) }
  }
}

// A run that was killed may have left a draft, or a change that isn't on the disk yet.
pub fn Shelves.recover(self) {
  @folder.sync()  // That covers the names of the shelves, and of the files beside them.
  for shelf in [current, outdated] { recover_shelf(@folder.subfolder(shelf)) }
}

fn recover_shelf(shelf: io.Folder) {
  // This puts back a trial that was being replaced, on a disk that can't swap two folders. It keeps
  // any draft that it isn't sure of, but we hold the lock, so that's no other run's.
  _ = file_trees.remove_stale_trees_in(shelf)
  for name in shelf.list_names() {
    if file_trees.is_unfinished(name) { shelf.remove_tree(name) }
  }

  shelf.sync()
}

pub fn Shelves.current_trials(self) -> Set<Text> { Set.of(@folder.list_names(current)) }

pub fn Shelves.outdated_trials(self) -> Set<Text> { Set.of(@folder.list_names(outdated)) }

// Returns false, and leaves the trial's folder alone, if it already has these contents.
pub fn Shelves.publish(self, cut: Cut) -> Bool {
  claim before Shelves.replace(_, _, _) {
    Shelves.has returned false or Shelves.has_table returned false
  }

  // A trial is only written as a whole tree, and never a file at a time.
  claim never uses files except [
    io.Folder.read,
    io.Folder.exists,
    io.Folder.stat,
    io.Folder.open,
    io.File.read_exact,
    io.Folder.subfolder,
    io.Folder.remove_tree,
    file_trees.save_tree_in_with,
    file_trees.TreeWriter.add_file,
  ]

  // The outdated version may have the only copy of its samples until the new one is in place.
  claim before io.Folder.remove_tree(_, path, _) {
    path == "{outdated}/{cut.note.trial}"
      and ((Shelves.has returned true and Shelves.has_table returned true)
        or Shelves.replace returned _)
  }

  has_files = @has(cut)
  is_new = not (has_files and @has_table(cut))
  if is_new {
    @memory.check_saved()  // No trial may rest on markers or places that a restart would forget.

    // A change to the table alone mustn't drop a spare, even one that's in a log again.
    @replace(cut, keeps_spares: has_files)
  }

  @folder.remove_tree("{outdated}/{cut.note.trial}")
  is_new
}

// Whether the trial's folder has the cut's samples and note.
fn Shelves.has(self, cut: Cut) -> Bool {
  for name, contents in cut.files {
    path = "{current}/{cut.note.trial}/{name}"
    saved = @folder.read(path) catch io.Error { reason: :missing, .. } { return false }
    if saved != contents { return false }
  }

  true
}

data Differs {}

// Whether the trial's folder has just the cut's table, or neither of them has one.
fn Shelves.has_table(self, cut: Cut) -> Bool {
  path = "{current}/{cut.note.trial}/{joins.file_name(cut.note.trial)}"
  stat = @folder.stat(path) else return cut.joined is none
  joined = cut.joined else return false
  if stat.kind != :file { return false }
  file = @folder.open(path)
  var at = 0
  joined.write(chunk => {
    if file.read_exact(at, chunk.size) != chunk { fail Differs {} }
    at += chunk.size
  }) catch Differs {} {
    return false
  }

  at == stat.size
}

fn Shelves.replace(self, cut: Cut, keeps_spares: Bool) {
  options = system.TreeOptions {
    max_total_bytes: Size.largest(),
    mode: 0o666,
    replace_target: true,
  }

  file_trees.save_tree_in_with(@folder.subfolder(current), cut.note.trial, options, tree => {
    for name, contents in cut.files { tree.add_file(name, add => add(contents)) }
    if cut.joined is some(joined) {
      tree.add_file(joins.file_name(cut.note.trial), add => joined.write(add))
    }

    for sensor, kept in cut.spares {
      name = spares.file_name(sensor)
      old_path = "{current}/{cut.note.trial}/{name}"
      if keeps_spares and @folder.exists(old_path) {
        tree.add_file(name, add => add(@folder.read(old_path)))
      } else if not kept.is_empty() {
        tree.add_file(name, add => add(spares.to_file(kept)))
      }
    }
  })
}

// Moves a trial to outdated/. Returns false if it had no folder to move.
pub fn Shelves.withdraw(self, trial: Name) -> Bool {
  if not @folder.exists("{current}/{trial}") { return false }
  @folder.remove_tree("{outdated}/{trial}")
  @folder.rename("{current}/{trial}", "{outdated}/{trial}")
  true
}

// The version of a trial that was saved last. Once its logs are deleted, it has the only copy of
// its samples.
pub type LastCut { path: Text, pub readonly note: Note }

// A trial's folder isn't as it was saved.
pub data Damaged { path: Text }

pub fn Shelves.last_cut(self, trial: Name) -> LastCut? {
  for shelf in [current, outdated] {
    path = "{shelf}/{trial}"
    if not @folder.exists(path) { continue }
    saved = @read_saved(path, cuts.note_file)
    note = json.decode_saved<Note>(saved) catch _ { fail Damaged { path } }
    return LastCut { path, note }
  }

  none
}

// Returns the sensor's samples in the last cut, with its lead-in and its spares.
pub fn Shelves.saved_samples(self, last: LastCut, sensor: Name) -> List<Sample> {
  noted = last.note.sensors.first_where(each => each.sensor == sensor) else return []
  var saved = @read_samples(last.path, cuts.samples_file(sensor), noted.crc32)
  if last.note.lead_in_file(sensor) is some(lead_in) {
    saved.append(@read_samples(last.path, lead_ins.file_name(sensor), lead_in.crc32))
  }

  if @has_spares(last, sensor) {
    file = @read_saved(last.path, spares.file_name(sensor))
    saved.append(spares.from_file(file) else fail Damaged { path: last.path })
  }

  saved
}

fn Shelves.read_samples(self, path: Str, name: Str, crc32: u32) -> List<Sample> {
  csv = @read_saved(path, name)
  if crc.crc32(0, csv) != crc32 { fail Damaged { path } }
  samples.from_csv(csv) else fail Damaged { path }
}

pub fn Shelves.has_spares(self, last: LastCut, sensor: Name) -> Bool {
  @folder.exists("{last.path}/{spares.file_name(sensor)}")
}

fn Shelves.read_saved(self, path: Str, name: Str) -> List<u8> {
  @folder.read("{path}/{name}") catch io.Error { reason: :missing, .. } { fail Damaged { path } }
}

// Moves a damaged folder to where nothing replaces it, and returns its new path.
pub fn Shelves.set_aside(self, trial: Name, found: Damaged) -> Text {
  @folder.make_folders(damaged)
  var number = 1
  while @folder.exists("{damaged}/{trial}.{number}") { number += 1 }
  path = "{damaged}/{trial}.{number}"
  @folder.rename_new(found.path, path)
  path
}
