// The output folder. A trial's folder only ever appears, moves or is replaced in one step.
import file_trees
import io
import system
import ./cuts { Cut }
import ./units { Name }

// A trial is in outdated/ while the markers no longer describe it and it can't be cut again yet.
const current = "trials"
const outdated = "outdated"

pub type Output { folder: io.Folder, lock: io.Lock }

// Another watcher has the folder.
pub data InUse {}

pub fn Output.open(path: Path) -> Output {
  folder = io.Folder.open_or_create(path)

  // The system releases the lock however this process ends, so it's never left stale.
  lock = folder.lock(0s) catch io.Error { reason: :busy, .. } { fail InUse {} }
  for shelf in [current, outdated] {
    folder.make_folders(shelf)

    // A run that was killed may have left a draft, or a move that isn't on the disk yet.
    _ = file_trees.remove_stale_trees_in(folder.subfolder(shelf))
    folder.sync(shelf)
  }

  Output { folder, lock }
}

pub fn Output.current_trials(self) -> Set<Text> { Set.of(@folder.list_names(current)) }

// Returns false, and leaves the trial's folder alone, if it already has these contents.
pub fn Output.publish(self, cut: Cut) -> Bool {
  claim before Output.replace(_, _) { Output.has returned false }

  is_new = not @has(cut)
  if is_new { @replace(cut) }
  @folder.remove_tree("{outdated}/{cut.note.trial}")
  is_new
}

fn Output.has(self, cut: Cut) -> Bool {
  for name, contents in cut.files {
    path = "{current}/{cut.note.trial}/{name}"
    saved = @folder.read(path) catch io.Error { reason: :missing, .. } { return false }
    if saved != contents { return false }
  }

  true
}

fn Output.replace(self, cut: Cut) {
  options = system.TreeOptions {
    max_total_bytes: Size.largest(),
    mode: 0o666,
    replace_target: true,
  }

  file_trees.save_tree_in_with(@folder.subfolder(current), cut.note.trial, options, tree => {
    for name, contents in cut.files { tree.add_file(name, add => add(contents)) }
  })
}

// Moves a trial to outdated/. Returns false if it had no folder to move.
pub fn Output.withdraw(self, trial: Name) -> Bool {
  if not @folder.exists("{current}/{trial}") { return false }
  @folder.remove_tree("{outdated}/{trial}")
  @folder.rename("{current}/{trial}", "{outdated}/{trial}")
  true
}
