// A slow, plain model of a session, written from SPEC.md, README.md and NOTES.md. It calls none of
// the program's code, and works out each trial one instant at a time.
import crc
import json { Json }

pub type Sensor = ankle | wrist
pub type Trial = walk | run | hop
pub type Kind = start | pause | resume | stop

// Tells apart the markers of one kind, for one trial or sensor.
pub type Slot = Int where 0 <= it <= 3

pub const max_gap = 2

pub data Sample is Ordered { time: Int, values: Text }

pub data Stream {
  now: Int = 0,  // on its own clock
  restarts: Int = 0,
  logs: List<List<Sample>> = [[]],  // each log that's left, with the live one last
  last_written: Int? = none,
  readings: Map<Slot, Reading> = Map(),
  absences: Map<Slot, Absence> = Map(),
  own_max_gap: Int? = none,
  columns: List<Text> = [],
}

pub data Reading { game: Int, sensor: Int }
pub data Absence { from: Int, through: Int? }

pub data Session {
  streams: Map<Sensor, Stream>,
  join: Int? = none,
  lead_in: Int? = none,
  marks: Map<(Trial, Kind, Slot), Int> = Map(),
  trials: Map<Trial, Folder> = Map(),
  outdated: Map<Trial, Folder> = Map(),
  // The samples that a trial had when it was last cut, and that were in no log by then.
  only_copies: Map<(Trial, Sensor), List<Sample>> = Map(),
}

pub data Folder { note: Note, files: Map<Sensor, Text>, lead_ins: Map<Sensor, Text>, joined: Text? }

pub data Note {
  trial: Trial,
  status: Text,
  start: Int,
  stop: Int,
  pauses: List<Span>,
  max_gap: Int,
  sensors: List<SensorNote>,
  lead_in: Int? = none,
  lead_in_files: List<LeadInNote> = [],
}

pub Note is Json

pub data SensorNote {
  sensor: Sensor,
  end: Ending,
  samples: Int,
  crc32: u32,
  max_gap: Int?,
  gaps: List<Span>,
}

pub data LeadInNote { sensor: Sensor, samples: Int, crc32: u32 }
pub type Ending = passed(Int) | absent
pub data Span { from: Int, to: Int }

// Cuts every trial afresh, or moves it to `outdated` if it has to wait.
pub fn Session.catch_up(edit self) {
  for trial in Trial.all {
    last = @trials.swap_remove(trial) else @outdated.swap_remove(trial)
    if @cut(trial, last) is some(folder) {
      @trials[trial] = folder
      for sensor in Sensor.all {
        logged = @streams[sensor].logs.flat_map(log => log)
        unlogged = @saved(trial, sensor, last).filter(sample => not logged.has(sample))
        @only_copies[(trial, sensor)] = Set.of(unlogged).keys()
      }
    } else if last is some(folder) {
      @outdated[trial] = folder
    }
  }
}

fn Session.saved(self, trial: Trial, sensor: Sensor, last: Folder?) -> List<Sample> {
  (last?.samples(sensor) else []) + (@only_copies.get((trial, sensor)) else [])
}

fn Session.cut(self, trial: Trial, last: Folder?) -> Folder? {
  [start] = @times(trial, :start) else return none
  [stop] = @times(trial, :stop) else return none
  if stop <= start { return none }
  pauses = try @pauses(trial, start, stop)
  var note = Note { trial, status: "complete", start, stop, pauses, max_gap, sensors: [] }
  note.lead_in = @lead_in
  var files = Map<Sensor, Text>(), lead_ins = Map<Sensor, Text>()
  for sensor, stream in @streams {
    readings = stream.readings_around(start, stop)
    if readings.any(a => readings.any(b => disagree(a, b))) { return none }
    logged = stream.logs.flat_map(log => log)
    saved = @saved(trial, sensor, last)
    if readings.is_empty() and not saved.is_empty() { return none }

    var rows = "", instants = List<Int>(), end = Ending.absent
    if not readings.is_empty() {
      counted = (logged + saved).filter(each => note.is_playing(game_time(readings, each.time)))
      if stream.has_clash(saved, counted) { return none }
      for Sample { time, values } in Set.of(logged + saved).keys().sorted() {
        now = game_time(readings, time)
        if not note.is_playing(now) { continue }
        rows.add("{now},{time},{values}\n")
        instants.push(now)
      }

      var own_stop = -100
      while game_time(readings, own_stop) < stop { own_stop += 1 }
      had_passed = last?.note.sensors[Int(sensor)].end is some(:passed(time)) and time >= own_stop
      has_passed = stream.logs.any(log => log.last() is some(sample) and sample.time >= own_stop)
        or (logged.is_empty() and stream.last_written is some(seen) and seen >= own_stop)
      is_still_writing =
        stream.last_written is some(latest) and start <= game_time(readings, latest) < stop
      if (had_passed or has_passed) and not is_still_writing { end = :passed(own_stop) }
    }

    if end is :absent and not stream.is_absent(stop) { return none }
    limit = stream.own_max_gap else max_gap
    gaps = note.gaps(instants, limit)
    missed_all = instants.is_empty() and pauses.sum(pause => pause.to - pause.from) < stop - start
    if end is :absent or not gaps.is_empty() or missed_all { note.status = "incomplete" }
    crc32 = crc.crc32(0, rows)
    own = if limit == max_gap { none } else { some(limit) }
    note.sensors.push(SensorNote { sensor, end, samples: instants.size, crc32, max_gap: own, gaps })
    files[sensor] = rows
    if @lead_in is some(length) {
      file = try stream.lead_in(saved, start - length, start)
      note.lead_in_files.push(LeadInNote {
        sensor,
        samples: file.lines().size,
        crc32: crc.crc32(0, file),
      })

      lead_ins[sensor] = file
    }
  }

  Folder { note, files, lead_ins, joined: @join.map(step => @joined(note, files, step)) }
}

// Returns none if the clock markers disagree, or the sources clash. Unlike the program, this aligns
// a lead-in by markers of its own, so the model's trial can't depend on it.
fn Stream.lead_in(self, saved: [Sample], from: Int, start: Int) -> Text? {
  readings = @readings_around(from, start)
  if readings.is_empty() { return "" }
  if readings.any(a => readings.any(b => disagree(a, b))) { return none }
  counted = (@logs.flat_map(log => log) + saved).filter(
    each => from <= game_time(readings, each.time) < start
  )
  if @has_clash(saved, counted) { return none }
  kept = Set.of(counted).keys().sorted()
  kept.map(each => "{game_time(readings, each.time)},{each.time},{each.values}\n").join("")
}

fn Session.joined(self, note: Note, files: Map<Sensor, Text>, step: Int) -> Text {
  instants = List
    .filled_by(note.stop - note.start, at => note.start + at)
    .filter(now => (now - note.start) % step == 0 and note.is_playing(now))
  var header = "time", lines = instants.map(now => "{now}")
  for noted in note.sensors {
    rows = read_rows(files[noted.sensor])
    names = @streams[noted.sensor].columns
    width = max(names.size, rows.map(row => row.values.size).max() else 0)
    header.add(",{noted.sensor.name}.time")
    for at in 0..width {
      header.add(",{noted.sensor.name}.{names.get(at) else "{at + 1}"}")
    }

    for line, now in instants {
      chosen = note.choose(rows, noted.gaps, now)
      lines[line].add(if chosen is some(row) { ",{row.game}" } else { "," })
      for at in 0..width { lines[line].add(",{quote(chosen?.values.get(at) else "")}") }
    }
  }

  ([header] + lines).map(line => "{line}\n").join("")
}

fn Note.choose(self, rows: [Row], gaps: [Span], now: Int) -> Row? {
  if gaps.any(gap => gap.from <= now <= gap.to) and rows.all(row => row.game != now) { return none }
  var best: Row? = none
  for row in rows {
    if @pauses.any(pause => (row.game < pause.from) != (now < pause.from)) { continue }
    if best is some(other) and (other.game - now).abs() <= (row.game - now).abs() { continue }
    best = row
  }

  best
}

fn quote(cell: Str) -> Text {
  if cell.has('"') or cell.has('\r') { "\"{cell.replace("\"", "\"\"")}\"" } else { cell }
}

// A line of a sensor's file.
data Row { game: Int, time: Int, values: List<Text> }

fn read_rows(file: Str) -> List<Row> {
  file.lines().map(line => {
    fields = line.split(',').map(field => Text(field))
    (some(game), some(time)) =
      (fields[0].to_int(), fields[1].to_int()) else panic("a row has two times")
    Row { game, time, values: fields[2..] }
  })
}

// Only the `counted` samples are in a source.
fn Stream.has_clash(self, saved: [Sample], counted: [Sample]) -> Bool {
  var sources = List<List<Sample>>()
  for log in @logs {
    var stretch = List<Sample>()
    for sample in log.filter(each => counted.has(each)) {
      if stretch.any(earlier => earlier.time > sample.time) {
        sources.push(replace(edit stretch, []))
      }

      stretch.push(sample)
    }

    sources.push(stretch)
  }

  unlogged = saved.filter(each => counted.has(each) and not @logs.any(log => log.has(each)))
  sources.any(a => sources.any(b => clash(a, b)))
    or sources.any(source => clash(source, unlogged) and not source.all(each => saved.has(each)))
}

pub fn clash(a: [Sample], b: [Sample]) -> Bool {
  inner = (a + b).filter(sample => surrounds(a, sample.time) and surrounds(b, sample.time))
  inner.any(sample => not a.has(sample)) and inner.any(sample => not b.has(sample))
}

fn surrounds(source: [Sample], time: Int) -> Bool {
  source.any(sample => sample.time < time) and source.any(sample => sample.time > time)
}

fn Session.times(self, trial: Trial, kind: Kind) -> List<Int> {
  @marks.filter_map((id, time) => if id.0 == trial and id.1 == kind { time } else { none }).sorted()
}

// Returns none unless the pauses and resumes alternate.
fn Session.pauses(self, trial: Trial, start: Int, stop: Int) -> List<Span>? {
  (pauses, resumes) = (@times(trial, :pause), @times(trial, :resume))
  for now in pauses + resumes {
    open = pauses.count(time => time <= now) - resumes.count(time => time <= now)
    if open is not 0 | 1 { return none }
  }

  List
    .filled_by(pauses.size, at => {
      Span { from: max(pauses[at], start), to: min(resumes.get(at) else stop, stop) }
    })
    .filter(pause => pause.from < pause.to)
}

fn Note.is_playing(self, now: Int) -> Bool {
  @start <= now < @stop and not @pauses.any(pause => pause.from <= now < pause.to)
}

// A silence begins at a sample or where play begins, and ends at the next sample or with the play.
fn Note.gaps(self, instants: [Int], limit: Int) -> List<Span> {
  var gaps = List<Span>()
  for from in @start..@stop {
    if not @is_playing(from) or (@is_playing(from - 1) and not instants.has(from)) { continue }
    var to = from + 1
    while @is_playing(to) and not instants.has(to) { to += 1 }
    if to - from > limit { gaps.push(Span { from, to }) }
  }

  gaps
}

fn Folder.samples(self, sensor: Sensor) -> List<Sample> {
  rows = read_rows(@files[sensor]) + read_rows(@lead_ins.get(sensor) else "")
  rows.map(row => Sample { time: row.time, values: row.values.join(",") })
}

fn Stream.is_absent(self, now: Int) -> Bool {
  @absences.any((_, absence) => absence.from <= now <= (absence.through else now))
}

// Leaves out each reading that has another between it and the trial.
fn Stream.readings_around(self, start: Int, stop: Int) -> List<Reading> {
  all = @readings.values()
  all.filter(far => {
    not all.any(near => far.game < near.game <= start or stop <= near.game < far.game)
  })
}

fn disagree(a: Reading, b: Reading) -> Bool { a != b and a.game <= b.game and a.sensor >= b.sensor }

fn game_time(readings: [Reading], time: Int) -> Int {
  earlier = readings.filter(reading => reading.sensor <= time)
  later = readings.filter(reading => reading.sensor > time)
  match (earlier.max_by(reading => reading.sensor), later.min_by(reading => reading.sensor)) {
    (some(a), some(b)) => a.game + (time - a.sensor) * (b.game - a.game) / (b.sensor - a.sensor)
    (some(only), none) | (none, some(only)) => time - only.sensor + only.game
    (none, none) => panic("there's a reading")
  }
}
