// A sensor's place is the last time that it was seen to write. It outlasts the log that had it, so
// rotating or deleting logs never moves a sensor.
import json { Json }
import ./units { Name, Time }

// What tells a log from the others, whatever it's called or copied to.
pub data Outline {
  first: Time,
  previous: Time?,  // the time that came before `last`
  last: Time,
  lines: Int,
  goes_back: Bool,
}

// One sensor's logs that have a sample. `live` is NAME.log.
pub data Outlines { live: Outline? = none, rotated: List<Outline> = [] }

pub data Place {
  // The sensor's newest log, which ends at its place.
  log: Outline,
  // The time that it wrote before that. If the last was garbled, good lines follow on from this.
  previous: Time?,
  // The older logs that would pass for newer, as one does that has only a garbled time.
  overtaken: Set<Outline>,
  // It's false while only rotated logs in time order have been seen. Those may be late samples,
  // added to an OUT that has trials and remembers no places.
  is_sure: Bool,
}

pub data Places { sensors: Map<Name, Place> = Map() }

pub Places is Json { is_saved = true }

pub fn Place.time(self) -> Time { @log.last }

// Whether the sensor wrote this rotated log's end after it was here. The log's last time isn't
// enough, since that may be garbled.
fn Place.is_followed_by(self, log: Outline) -> Bool {
  has_grown = log.first == @log.first and log.lines > @log.lines
  reached = min(max(log.first, log.previous else log.first), log.last)
  is_older = @previous is some(time) and reached <= time
  (has_grown or not is_older) and log != @log and not @overtaken.has(log)
}

// Returns where a sensor is, given where it was and the logs that it has now.
pub fn follow(earlier: Place?, logs: Outlines) -> Place? {
  claim if logs.live is some(log) { result is some(place) and place.log == log and place.is_sure }
  claim if earlier is not none or not logs.rotated.is_empty() { result is not none }
  claim if result is some(place) {
    identical(result, earlier) or logs.live == place.log or logs.rotated.has(place.log)
  }

  claim if result is some(place) {
    every log in logs.rotated { not place.is_followed_by(log) }
  }

  log = logs.live else newest(logs.rotated, earlier) else return earlier
  var others = logs.rotated.map(each => each.last)
  if earlier is some(place) {
    others.extend([place.time(), place.previous else place.time()])
  }

  previous = if log.previous is some(time) and time < log.last {
    log.previous
  } else {
    others.filter(time => time < log.last).max()
  }

  has_gone_back = others.any(time => time > log.last) or logs.rotated.any(each => each.goes_back)
  place = Place {
    log,
    previous,
    overtaken: Set(),
    is_sure: logs.live is not none or has_gone_back or earlier?.is_sure == true,
  }

  Place { ..place, overtaken: Set.of(logs.rotated.filter(each => place.is_followed_by(each))) }
}

// Names don't give the logs' order, so the newest is taken to be the one that begins latest. A log
// is newer than a shorter copy of it.
fn newest(rotated: [Outline], earlier: Place?) -> Outline? {
  rotated
    .filter(log => earlier?.is_followed_by(log) else true)
    .max_by(log => (min(log.first, log.last), log.lines, -log.last))
}

// Once a sensor's logs have been read, renaming, copying or deleting any of them leaves its place
// as it is, so long as NAME.log is left with no sample.
pub proof fn tidying_moves_nothing(earlier: Place?, read: Outlines, left: Outlines) {
  require left.live is none
  require every log in left.rotated { read.rotated.has(log) or read.live == log }

  claim identical(follow(follow(earlier, read), left), follow(earlier, read))
}

pub fn Places.update(edit self, outlines: Map<Name, Outlines>) {
  for sensor, logs in outlines {
    if follow(@sensors.get(sensor), logs) is some(place) { @sensors[sensor] = place }
  }
}
