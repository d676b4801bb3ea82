// Follows the sensors' logs as they grow and rotate. A log is known by its inode, so a rename
// doesn't make it new.
import io
import ./log_index { Extent, LogIndex, News, Rewritten }
import ./log_names
import ./outlines { NamedLog, SensorLogs }
import ./samples { Sample }
import ./setbacks { Setbacks }
import ./units { Name, Time }
import ./warnings { warn }

// How many times to look again at logs that rotate while they're being read.
const max_attempts = 20

// The logs changed under a read. Refresh them, and try again.
pub data Rotating {}

data FileId { sensor: Name, device: Int, inode: Int }

fn FileId.is_file(self, stat: io.Stat) -> Bool { @device == stat.device and @inode == stat.inode }

type Listing = Map<FileId, io.Entry>

// `stat` is from before the index was last brought up to date.
type IndexedFile { name: Text, stat: io.Stat, index: LogIndex }

pub type Logs {
  folder: Path,
  sensors: List<Name>,
  files: Map<FileId, IndexedFile> = Map(),
  changed_times: Map<Name, Set<Extent>> = Map(),
  // The files that have been warned about, because they aren't read.
  skipped: Set<Text> = Set(),
  setbacks: Setbacks = Setbacks.new(),
}

pub fn Logs.new(folder: Path, sensors: [Name]) -> Logs { Logs { folder, sensors } }

// For each sensor that has a sample, the greatest of the times that its logs end with.
pub type FurthestEnds = Map<Name, Time>

// Indexes what's new. All of a sensor's samples before the time that's returned for it are in the
// index.
//
// One pass can't promise that. After it has read an old log, a sensor can finish that log and begin
// the next one, and a listing can miss a log that's being renamed. So a time only counts once
// another whole pass has been made since it was seen, with no rotation.
pub fn Logs.refresh(edit self) -> FurthestEnds {
  claim if succeeds {
    last Logs.furthest_ends returned seen and identical(seen, result)
  }

  claim if succeeds {
    after Logs.furthest_ends returned _ { Logs.read_all returned true }
  }

  claim if succeeds {
    last Logs.read_all returned true and last have_same_names returned true
  }

  var was_intact = @read_all(@list())
  var listing = @list()
  for _ in 0..max_attempts {
    ends = @furthest_ends()
    is_intact = @read_all(listing)
    next = @list()
    if was_intact and is_intact and have_same_names(listing, next) {
      @report_setbacks(ends)
      return ends
    }

    (was_intact, listing) = (is_intact, next)
  }

  fail Rotating {}
}

pub fn Logs.by_sensor(self) -> Map<Name, SensorLogs> {
  var by_sensor = Map<Name, SensorLogs>()
  for id, file in @files {
    (some(first_sample), some(outline)) =
      (file.index.first_sample, file.index.outline()) else continue
    log = NamedLog { name: file.name, first_sample, outline }
    edit logs = by_sensor.get_or_insert(id.sensor, SensorLogs {})
    if log_names.is_live(log.name, id.sensor) { logs.live = log } else { logs.rotated.push(log) }
  }

  by_sensor
}

// Returns the ranges of the times that each sensor's logs have gained or lost since the last call.
pub fn Logs.take_changed_times(edit self) -> Map<Name, List<Extent>> {
  var by_sensor = Map<Name, List<Extent>>()
  for sensor, times in @changed_times { by_sensor[sensor] = times.keys() }
  @changed_times = Map()
  by_sensor
}

fn Logs.note_change(edit self, id: FileId, times: [Extent]) {
  @changed_times.get_or_insert(id.sensor, Set()).extend(times)
}

fn Logs.forget(edit self, id: FileId) {
  if @files.swap_remove(id) is some(log) { @note_change(id, log.index.times()) }
}

// Returns a sensor's indexed samples from one of its times up to another. Each log has a list of
// its own, in the order of its lines.
pub fn Logs.find(edit self, sensor: Name, from: Int, to: Int) -> List<List<Sample>> {
  var by_log = List<List<Sample>>()
  for id in @files.keys() {
    if id.sensor != sensor or not @files[id].index.overlaps(from, to) { continue }
    file = @open(id, @files[id].name) else fail Rotating {}
    var found = List<Sample>()
    @files[id].index.find(file, from, to, edit found) catch Rewritten {} {
      @forget(id)
      fail Rotating {}
    }

    by_log.push(found)
  }

  by_log
}

fn Logs.furthest_ends(self) -> FurthestEnds {
  // Each time ends one of that sensor's own logs, and none of them ends later.
  claim every sensor, time in result {
    any id, log in @files {
      id.sensor == sensor and log.index.last_time is some(end) and end == time
    }
  }

  claim every id, log in @files {
    if log.index.last_time is some(end) { result.get(id.sensor) is some(time) and end <= time }
  }

  var ends: FurthestEnds = Map()
  for id, log in @files {
    time = log.index.last_time else continue
    ends[id.sensor] = max(ends.get(id.sensor) else time, time)
  }

  ends
}

fn Logs.report_setbacks(edit self, ends: FurthestEnds) {
  var by_sensor = @by_sensor()
  for sensor, end in ends {
    @setbacks.report(sensor, by_sensor.swap_remove(sensor) else SensorLogs {}, end)
  }
}

fn have_same_names(a: Listing, b: Listing) -> Bool {
  a.size == b.size and a.all((id, entry) => b.get(id) is some(other) and other.name == entry.name)
}

fn Logs.list(edit self) -> Listing {
  var listing: Listing = Map()
  for entry in io.list(@folder) {
    match log_names.role(entry.name, entry.stat.kind == :file, @sensors) {
      :log(sensor) => {
        listing[FileId { sensor, device: entry.stat.device, inode: entry.stat.inode }] = entry
      }
      :not_plain => if @skipped.add(entry.name) {
        warn("{entry.name} isn't a plain log, so it's skipped")
      }
      :unclear(sensor) => if @skipped.add(entry.name) {
        warn("{entry.name} is skipped. If it's {sensor}'s, give it a name such as {sensor}.log.1")
      }
      :unrelated => {}
    }
  }

  listing
}

// Returns false if a log has gone or been rewritten.
fn Logs.read_all(edit self, listing: Listing) -> Bool {
  for id in @files.keys() {
    if not listing.has(id) { @forget(id) }
  }

  var is_intact = true
  for id, entry in listing {
    if edit @files.get(id) is some(log) and log.stat == entry.stat {
      log.name = entry.name
    } else if not @read_on(id, entry) {
      is_intact = false
    }
  }

  is_intact
}

fn Logs.read_on(edit self, id: FileId, entry: io.Entry) -> Bool {
  file = @open(id, entry.name) else return false

  // It's out of the map while it's read, so that after a failure it's indexed from the start.
  var index = if @files.swap_remove(id) is some(log) { log.index } else { LogIndex.new() }
  news = index.read_on(file) catch e {
    @note_change(id, index.times())
    if e is Rewritten(_) { return false }
    fail e
  }

  if news.first_backward_line is not none and index.first_sample is some(first) {
    @setbacks.mark_reported(id.sensor, first)
  }

  @files[id] = IndexedFile { name: entry.name, stat: entry.stat, index }
  @note_change(id, news.times)
  report_damage(entry.name, news)
  true
}

// Opens a log, even if it has been renamed. Returns none if it can't be found.
fn Logs.open(edit self, id: FileId, last_name: Str) -> io.File? {
  if @open_as(id, last_name) is some(file) { return file }
  listing = @list()
  @open_as(id, (try listing.get(id)).name)
}

fn Logs.open_as(self, id: FileId, name: Str) -> io.File? {
  file = io.open("{@folder}/{name}") catch io.Error { reason: :missing, .. } { return none }
  if id.is_file(file.stat()) { file } else { none }
}

fn report_damage(name: Str, news: News) {
  if news.first_damaged_line is some(line) {
    count = news.damaged_count
    warn("{name}, line {line}: this isn't a sample, so it's skipped ({count} in all)")
  }

  if news.first_backward_line is some(line) { warn("{name}, line {line}: the time goes back") }
}
