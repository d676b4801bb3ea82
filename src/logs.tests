import system { FakeDisk }
import tasks
import unix { FakeStderr }

with Fs, Disk, FileInfo, FileControl = FakeDisk.new(), Stderr = FakeStderr {}

fn wrist_logs() -> Logs {
  io.make_folders("in")
  Logs.new("in", ["wrist"])
}

fn append(name: Str, bytes: [u8]) { io.open_to_write("in/{name}").add(bytes) }

fn Logs.times(edit self) -> List<Int> {
  @find("wrist", 0, 100).flatten().map(sample => Int(sample.time)).sorted()
}

test "a sensor with no samples has reached nothing" {
  var logs = wrist_logs()
  expect logs.refresh().is_empty()
  append("wrist.log", "# time,x\n1,")
  expect logs.refresh().is_empty()
}

test "a renamed log isn't read again, and can still grow" {
  var logs = wrist_logs()
  append("wrist.log", "1,a\n")
  expect logs.refresh()["wrist"] == 1
  _ = logs.take_changed_times()
  io.rename("in/wrist.log", "in/wrist.log.1")
  expect logs.times() == [1]
  append("wrist.log.1", "2,b\n")
  append("wrist.log", "3,c\n")
  expect logs.refresh()["wrist"] == 3 and logs.times() == [1, 2, 3]
  expect logs.take_changed_times()["wrist"].sorted_by(times => times.low)
    == [Extent { low: 2, high: 2 }, Extent { low: 3, high: 3 }]
}

test "a log's times count as changed when it's deleted or emptied" {
  var logs = wrist_logs()
  append("wrist.log", "1,a\n5,b\n")
  _ = logs.refresh()
  _ = logs.take_changed_times()
  if each(false, true) {
    io.remove("in/wrist.log")
  } else {
    io.open_to_write("in/wrist.log").resize(0)
  }

  if each(false, true) { expect logs.times() fails Rotating {} }
  _ = logs.refresh()
  expect logs.take_changed_times()["wrist"] == [Extent { low: 1, high: 5 }]
  expect logs.take_changed_times().is_empty()
}

test "a log that's copied and emptied is indexed again" {
  var logs = wrist_logs()
  append("wrist.log", "1,a\n")
  _ = logs.refresh()
  io.copy_file("in/wrist.log", "in/wrist.log-20270107")
  io.open_to_write("in/wrist.log").resize(0)
  append("wrist.log", "2,b\n3,c\n")
  if each(false, true) { expect logs.times() fails Rotating {} }
  expect logs.refresh()["wrist"] == 3 and logs.times() == [1, 2, 3]
}

test "a deleted log is forgotten" {
  var logs = wrist_logs()
  append("wrist.1.log", "1,a\n")
  append("wrist.log", "2,b\n")
  _ = logs.refresh()
  expect logs.times() == [1, 2]
  io.remove("in/wrist.1.log")
  expect logs.times() fails Rotating {}
  expect logs.refresh()["wrist"] == 2 and logs.times() == [2]
}

test "other files are left alone, with one warning if they look like a sensor's" {
  var logs = wrist_logs()
  for name in ["wrist.log.1.gz", "wrist.txt", "wrist2.log", "ankle.log"] { append(name, "9,z\n") }
  append("wrist.log", "2,a\n?\n1,b\n?\n")
  _ = logs.refresh()
  expect logs.refresh() == Map.of_pairs([("wrist", 1)]) and logs.times() == [1, 2]
  expect Stderr.bytes.utf8_lossy().lines() == [
    "trialcut: wrist.log.1.gz isn't a plain log, so it's skipped",
    "trialcut: wrist2.log is skipped. If it's wrist's, give it a name such as wrist.log.1",
    "trialcut: wrist.log, line 2: this isn't a sample, so it's skipped (2 in all)",
    "trialcut: wrist.log, line 3: the time goes back",
  ]
}

fn warnings() -> List<Text> { Stderr.bytes.utf8_lossy().lines().map(line => Text(line)) }

fn setback(name: Str, from: Int, to: Int) -> Text {
  "trialcut: {name}: the time goes back, from {from} in another log to {to}"
}

test "a new log that begins before the last one's end gets one warning" {
  var logs = wrist_logs()
  first = each(5, 10, 15, 39)
  append("wrist.log.1", "10,a\n40,a\n")
  if each(false, true) { _ = logs.refresh() }
  append("wrist.log", "{first},a\n")
  expect logs.refresh()["wrist"] == 40 and warnings() == [setback("wrist.log", 40, first)]
  append("wrist.log", "39,b\n")
  _ = logs.refresh()
  expect warnings().size == 1
}

test "logs that overlap get one warning, even once the sensor has caught up and rotated again" {
  var logs = wrist_logs()
  name = each("wrist.log", "wrist.log.1", "wrist.log.3")
  append("wrist.log.2", "10,a\n40,a\n")
  append(name, "15,a\n50,a\n")
  _ = logs.refresh()
  io.rename("in/{name}", "in/wrist.log.4")
  append("wrist.log", "60,a\n")
  _ = logs.refresh()
  expect warnings() == [setback(name, 40, 15)]
}

test "a log that starts over with no copy kept gets a warning each time" {
  var logs = wrist_logs()
  first = each(5, 10)
  append("wrist.log", "10,a\n")
  for count in 1..=2 {
    append("wrist.log", "40,a\n")
    _ = logs.refresh()
    io.open_to_write("in/wrist.log").resize(0)
    _ = logs.refresh()
    append("wrist.log", "{first},a\n")
    expect logs.refresh()["wrist"] == first
    expect warnings() == List.filled(count, setback("wrist.log", 40, first))
  }
}

test "a time that goes back in a log isn't also blamed on another log" {
  var logs = wrist_logs()
  for lines in ["10,a\n40,a\n", "20,a\n", "21,a\n"] {
    append("wrist.log", lines)
    _ = logs.refresh()
  }

  expect warnings() == ["trialcut: wrist.log, line 3: the time goes back"]
}

test "copies, and logs that meet at one time, get no warning" {
  var logs = wrist_logs()
  append("wrist.log.1", "10,b\n20,a\n")
  append("wrist.log.2", "10,a\n")
  append("wrist.log", "20,b\n30,a\n40,a\n")
  for copied in ["20,b\n", "30,a\n40,a\n"] {
    append("wrist.log.3", copied)
    expect logs.refresh()["wrist"] == 40
  }

  expect warnings().is_empty()
}

test "a rotated log can have a number or a date, before or after its ending" {
  var logs = wrist_logs()
  append(each("wrist.log.12", "wrist.2027_01_07.log", "wrist.log-2027-01-07T09:30:00Z"), "1,a\n")
  expect logs.refresh()["wrist"] == 1 and warnings().is_empty()
}

test "a log that's rotated to a name with a date before the dot gets a warning" {
  var logs = wrist_logs()
  append("wrist-20270107.log", "1,a\n")
  _ = logs.refresh()
  expect warnings().size == 1
}

test "wherever a log's name gets a number or a date, it's either read or warned of" {
  var logs = wrist_logs()
  stamp = each("", ".", "-", "_") + each("2", "2027-01-07T09:30:00Z") + each("", "-")
  name = each("{stamp}wrist.log", "wrist{stamp}.log", "wrist.log{stamp}", "wrist{stamp}")
  append(name, "1,a\n")
  _ = logs.refresh()
  is_read = logs.refresh().has("wrist")
  expect warnings().count(warning => warning.contains(name)) == if is_read { 0 } else { 1 }
}

fn any_stamp() -> Text {
  each("1", "20270107", "2027_01_07", "2027-01-07T10:00:00{each("", "Z", "+01:00", "-0500")}")
}

fn any_rotated_name() -> Text {
  stamp = any_stamp()
  each("wrist.{stamp}", "wrist.{stamp}.log", "wrist.log{each("", ".", "-", "_")}{stamp}")
}

test "a log is read with any number or date after its first dot" {
  var logs = wrist_logs()
  append(any_rotated_name(), "1,a\n")
  expect logs.refresh().has("wrist") and warnings().is_empty()
}

test "a compressed log is skipped with a warning, whatever it was called" {
  var logs = wrist_logs()
  name = if each(false, true) {
    "wrist.{any_stamp()}.Z"
  } else {
    "{any_rotated_name()}.{each("gz", "bz2", "xz", "zst", "lz4", "7z", "zip")}"
  }

  append(name, "1,a\n")
  expect logs.refresh().is_empty() and warnings().size == 1
}

const name_parts: List<Text> = ["", "log", "LOG", "txt", ".", "-", "+", "Z", " ", "é"]

test "a sensor's file with a digit after its dot is either read or warned of" {
  var logs = wrist_logs()
  name = "wrist.{each(name_parts)}{each("1", ".1", "1.")}{each(name_parts)}"
  append(name, "1,a\n")
  is_read = logs.refresh().has("wrist")
  expect warnings().count(warning => warning.contains(name)) == if is_read { 0 } else { 1 }
}

test "a name with \"log\" needs no digit, and may end with a Z" {
  var logs = wrist_logs()
  append("wrist.{each("log.", "log.log", "_log", "logT", "log.1.Z")}", "1,a\n")
  expect logs.refresh().has("wrist")
}

test "one sensor's log isn't taken for another's rotated one" {
  io.make_folders("in")
  var logs = Logs.new("in", ["wrist", "wrist-2"])
  append("wrist-2.log", "1,a\n")
  expect logs.refresh() == Map.of_pairs([("wrist-2", 1)]) and warnings().is_empty()
}

test "a folder with a log's name is skipped" {
  var logs = wrist_logs()
  io.make_folders("in/wrist.log.1")
  expect logs.refresh().is_empty()
  expect warnings() == ["trialcut: wrist.log.1 isn't a plain log, so it's skipped"]
}

test "a log that's emptied and filled to the same size is read again" {
  var logs = wrist_logs()
  append("wrist.log", "1,a\n")
  _ = logs.refresh()
  _ = tasks.sleep(1s)
  io.open_to_write("in/wrist.log").write_at(0, "2,b\n")
  expect logs.refresh()["wrist"] == 2
}

test "a listed log isn't mistaken for the new one that has taken its name" {
  var logs = wrist_logs()
  append("wrist.log", "1,a\n")
  listing = logs.list()
  io.rename("in/wrist.log", "in/wrist.log.1")
  append("wrist.log", "2,b\n")
  expect logs.read_all(listing) and logs.times() == [1]
}

test "a pass doesn't count if a log came, went or was renamed during it" {
  var logs = wrist_logs()
  append("wrist.log", "1,a\n")
  listing = logs.list()
  append("wrist.log.1", "")
  expect not have_same_names(listing, logs.list())
  io.rename("in/wrist.log", "in/wrist.log.1")
  expect not have_same_names(listing, logs.list())
  io.remove("in/wrist.log.1")
  expect not logs.read_all(listing)
}
