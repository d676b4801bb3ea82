import system { FakeDisk }
import unix { FakeProcess }

with Fs, Disk, FileInfo, FileControl = FakeDisk.new(), Process = FakeProcess.new()

test "only one watcher can have the folder" {
  _first = Output.open("out", "in")
  expect Output.open("out", "in") fails InUse {}
}
