import system { FakeDisk }
import unix { FakeStderr }

with Fs, Disk, FileInfo, FileControl = FakeDisk.new(), Stderr = FakeStderr {}

fn wrist_logs() -> Logs {
  io.make_folders("in")
  Logs.new("in", ["wrist"])
}

fn append(name: Str, bytes: [u8]) { io.open_to_write("in/{name}").add(bytes) }

fn Logs.times(edit self) -> List<Int> {
  @find("wrist", 0, 100).map(sample => Int(sample.time)).sorted()
}

test "a sensor with no samples has reached nothing" {
  var logs = wrist_logs()
  expect logs.refresh().is_empty()
  append("wrist.log", "# time,x\n1,")
  expect logs.refresh().is_empty()
}

test "a renamed log isn't read again, and can still grow" {
  var logs = wrist_logs()
  append("wrist.log", "1,a\n")
  expect logs.refresh()["wrist"] == 1
  _ = logs.take_new_times()
  io.rename("in/wrist.log", "in/wrist.log.1")
  expect logs.times() == [1]
  append("wrist.log.1", "2,b\n")
  append("wrist.log", "3,c\n")
  expect logs.refresh()["wrist"] == 3 and logs.times() == [1, 2, 3]
  expect logs.take_new_times()["wrist"] == Extent { low: 2, high: 3 }
}

test "a log that's copied and emptied is indexed again" {
  var logs = wrist_logs()
  append("wrist.log", "1,a\n")
  _ = logs.refresh()
  io.copy_file("in/wrist.log", "in/wrist.log-20270107")
  io.open_to_write("in/wrist.log").resize(0)
  append("wrist.log", "2,b\n3,c\n")
  if each(false, true) { expect logs.times() fails Rotating {} }
  expect logs.refresh()["wrist"] == 3 and logs.times() == [1, 2, 3]
}

test "a deleted log is forgotten" {
  var logs = wrist_logs()
  append("wrist.1.log", "1,a\n")
  append("wrist.log", "2,b\n")
  _ = logs.refresh()
  expect logs.times() == [1, 2]
  io.remove("in/wrist.1.log")
  expect logs.times() fails Rotating {}
  expect logs.refresh()["wrist"] == 2 and logs.times() == [2]
}

test "other files are left alone, with one warning if they look like a sensor's" {
  var logs = wrist_logs()
  for name in ["wrist.log.1.gz", "wrist.txt", "wrist2.log", "ankle.log"] { append(name, "9,z\n") }
  append("wrist.log", "2,a\n?\n1,b\n?\n")
  _ = logs.refresh()
  expect logs.refresh() == Map.of_pairs([("wrist", 1)]) and logs.times() == [1, 2]
  expect Stderr.bytes.utf8_lossy().lines() == [
    "trialcut: wrist.log.1.gz isn't a plain log, so it's skipped",
    "trialcut: wrist.log, line 2: this isn't a sample, so it's skipped (2 in all)",
    "trialcut: wrist.log, line 3: the time goes back",
  ]
}
