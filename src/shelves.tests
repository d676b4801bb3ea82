import system { FakeDisk }
import unix { FakeProcess }
import ./clashes
import ./gaps { Limits }
import ./markers
import ./output { Output }
import ./progress
import ./recipes
import ./samples { Sample }

with Fs, Disk, FileInfo, FileControl = FakeDisk.new(), Process = FakeProcess.new()

// Cuts the trial "walk", in which each of these sensors has one sample.
fn walk(sensors: [Name], values: Str) -> Cut {
  given = markers.parse("1 start walk 0\n2 stop walk 9\n3 clock a 0 0\n4 clock b 0 0\n")
  recipe = recipes.recipe(given, "walk", sensors)
  inputs = progress.having_reached([("a", 9), ("b", 9)]).judge(recipe)
  sample = Sample { time: 1, values: values.bytes }
  cuts.cut(
    "walk",
    inputs,
    Limits { plain: 9 },
    none,
    (_, _, _) => clashes.split([], [sample], _ => true),
  )
}

test "a trial is replaced whole, and only if it differs" {
  out = Output.open("out", "in")
  expect out.shelves().publish(walk(["a", "b"], "old"))
  before = io.stat("out/trials/walk/note.json")
  expect not out.shelves().publish(walk(["a", "b"], "old"))
  expect io.stat("out/trials/walk/note.json") == before

  expect out.shelves().publish(walk(["a"], "new"))
  expect io.list_names("out/trials") == ["walk"]
  expect io.list_names("out/trials/walk") == ["a.csv", "note.json"]
  expect io.read_text("out/trials/walk/a.csv") == "1,1,new\n"
}

test "a withdrawn trial is kept in outdated/ until it's cut again" {
  out = Output.open("out", "in")
  expect not out.shelves().withdraw("walk")
  _ = out.shelves().publish(walk(["a"], "old"))
  expect out.shelves().withdraw("walk") and out.shelves().current_trials().is_empty()
  expect io.read_text("out/outdated/walk/a.csv") == "1,1,old\n"
  expect out.shelves().publish(walk(["a"], "new")) and io.list_names("out/outdated").is_empty()
}

// A crash can come between saving a trial and removing its outdated version.
test "a trial's folder counts before an outdated one that was left behind" {
  out = Output.open("out", "in")
  made = walk(["a"], "new")
  _ = out.shelves().publish(made)
  io.make_folders("out/outdated/walk")
  for name, contents in walk(["a"], "old").files { io.save("out/outdated/walk/{name}", contents) }
  expect out.shelves().last_cut("walk")?.note == made.note
  expect out.shelves().withdraw("walk") and out.shelves().last_cut("walk")?.note == made.note
}

test "a folder that lacks a file is damaged" {
  out = Output.open("out", "in")
  _ = out.shelves().publish(walk(["a"], "old"))
  last = out.shelves().last_cut("walk") else panic("it was just saved")
  io.remove("out/trials/walk/a.csv")
  expect out.shelves().saved_samples(last, "a") fails Damaged { path: "trials/walk" }
  io.remove("out/trials/walk/note.json")
  expect out.shelves().last_cut("walk") fails Damaged { path: "trials/walk" }
}

test "a full disk leaves the old trial" {
  out = Output.open("out", "in")
  _ = out.shelves().publish(walk(["a"], "old"))
  Fs.free_bytes = 0
  expect out.shelves().publish(walk(["a"], "new")) fails _
  expect out.shelves().has(walk(["a"], "old"))
}
