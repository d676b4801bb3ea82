// A slow, plain model of a session, written from SPEC.md and README.md. It calls none of the
// program's code, and works out each trial one instant at a time.

pub type Sensor = ankle | wrist
pub type Trial = walk | run
pub type Kind = start | pause | resume | stop

pub const max_gap = 2

pub data Stream {
  times: List<Int> = [],  // on its own clock
  offset: Int = 0,        // how far its clock is ahead of the game's
  absent_from: Int? = none,
}

// Each trial has at most one marker of each kind.
pub data Session { streams: Map<Sensor, Stream>, marks: Map<(Trial, Kind), Int> = Map() }

pub data Folder { is_complete: Bool, files: Map<Sensor, Text> }

// Returns what the trial's folder should have, or none if it shouldn't have one.
pub fn Session.folder(self, trial: Trial) -> Folder? {
  start = try @marks.get((trial, :start))
  stop = try @marks.get((trial, :stop))
  pause = @marks.get((trial, :pause)) else 1000
  resume = @marks.get((trial, :resume)) else 1000
  if stop <= start or resume < pause { return none }

  var folder = Folder { is_complete: true, files: Map() }
  for sensor, stream in @streams {
    if not stream.times.any(time => time - stream.offset >= stop) {
      if not (stream.absent_from is some(from) and from <= stop) { return none }
      folder.is_complete = false
    }

    var rows = "", silence = 0
    for now in start..stop {
      if pause <= now < resume {
        silence = 0
        continue
      }

      if stream.times.has(now + stream.offset) {
        rows.add("{now},{now + stream.offset},{sensor.name}\n")
        silence = 0
      }

      silence += 1
      if silence > max_gap { folder.is_complete = false }
    }

    folder.files[sensor] = rows
  }

  folder
}
