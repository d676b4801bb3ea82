import system { FakeDisk }
import unix { FakeProcess }
import ./clashes
import ./gaps { Limits }
import ./markers
import ./progress
import ./recipes
import ./samples { Sample }

with Fs, Disk, FileInfo, FileControl = FakeDisk.new(), Process = FakeProcess.new()

// Cuts the trial "walk", in which each of these sensors has one sample.
fn walk(sensors: [Name], values: Str) -> Cut {
  given = markers.parse("1 start walk 0\n2 stop walk 9\n3 clock a 0 0\n4 clock b 0 0\n")
  recipe = recipes.recipe(given, "walk", sensors)
  inputs = progress.having_reached([("a", 9), ("b", 9)]).judge(recipe)
  sample = Sample { time: 1, values: values.bytes }
  cuts.cut(
    "walk",
    inputs,
    Limits { plain: 9 },
    none,
    (_, _, _) => clashes.split([], [sample], _ => true),
  )
}

test "a trial is replaced whole, and only if it differs" {
  output = Output.open("out", "in")
  expect output.publish(walk(["a", "b"], "old"))
  before = io.stat("out/trials/walk/note.json")
  expect not output.publish(walk(["a", "b"], "old"))
  expect io.stat("out/trials/walk/note.json") == before

  expect output.publish(walk(["a"], "new"))
  expect io.list_names("out/trials") == ["walk"]
  expect io.list_names("out/trials/walk") == ["a.csv", "note.json"]
  expect io.read_text("out/trials/walk/a.csv") == "1,1,new\n"
}

test "a withdrawn trial is kept in outdated/ until it's cut again" {
  output = Output.open("out", "in")
  expect not output.withdraw("walk")
  _ = output.publish(walk(["a"], "old"))
  expect output.withdraw("walk") and output.current_trials().is_empty()
  expect io.read_text("out/outdated/walk/a.csv") == "1,1,old\n"
  expect output.publish(walk(["a"], "new")) and io.list_names("out/outdated").is_empty()
}

// A crash can come between saving a trial and removing its outdated version.
test "a trial's folder counts before an outdated one that was left behind" {
  output = Output.open("out", "in")
  made = walk(["a"], "new")
  _ = output.publish(made)
  io.make_folders("out/outdated/walk")
  for name, contents in walk(["a"], "old").files { io.save("out/outdated/walk/{name}", contents) }
  expect output.last_cut("walk")?.note == made.note
  expect output.withdraw("walk") and output.last_cut("walk")?.note == made.note
}

test "a folder that lacks a file is damaged" {
  output = Output.open("out", "in")
  _ = output.publish(walk(["a"], "old"))
  last = output.last_cut("walk") else panic("it was just saved")
  io.remove("out/trials/walk/a.csv")
  expect output.saved_samples(last, "a") fails Damaged { path: "trials/walk" }
  io.remove("out/trials/walk/note.json")
  expect output.last_cut("walk") fails Damaged { path: "trials/walk" }
}

test "a full disk leaves the old trial" {
  output = Output.open("out", "in")
  _ = output.publish(walk(["a"], "old"))
  Fs.free_bytes = 0
  expect output.publish(walk(["a"], "new")) fails _
  expect output.has(walk(["a"], "old"))
}

test "only one watcher can have the folder" {
  _first = Output.open("out", "in")
  expect Output.open("out", "in") fails InUse {}
}
