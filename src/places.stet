// A sensor's place is the last time that it was seen to write. It outlasts the log that had it, so
// rotating or deleting logs never moves a sensor.
import json { Json }
import ./outlines { Outline, SensorLogs }
import ./units { Name, Time }

pub data Place {
  // The sensor's newest log, which ends at its place.
  log: Outline,
  // The time that it wrote before that, in any log. If the last was garbled, good lines follow on
  // from this.
  time_before: Time?,
  // The older logs that would pass for newer, as one does that has only a garbled time.
  overtaken: Set<Outline>,
  // It's false while only rotated logs in time order have been seen. Those may be late samples,
  // added to an OUT that has trials and remembers no places.
  is_sure: Bool,
}

pub Place is Json { time_before as "previous" }

pub data Places { sensors: Map<Name, Place> = Map() }

pub Places is Json { is_saved = true }

pub fn Place.time(self) -> Time { @log.last }

// Whether the sensor wrote this rotated log's end after it was here.
fn Place.is_followed_by(self, log: Outline) -> Bool {
  if log == @log or @overtaken.has(log) { return false }
  has_grown = log.first == @log.first and log.lines > @log.lines
  is_older = @time_before is some(time) and log.may_end_by(time)
  has_grown or not is_older
}

// Returns where a sensor is, given where it was and the logs that it has now.
pub fn follow(earlier: Place?, live: Outline?, rotated: [Outline]) -> Place? {
  claim if live is some(log) { result is some(place) and place.log == log and place.is_sure }
  claim if earlier is not none or not rotated.is_empty() { result is not none }
  claim if result is some(place) {
    identical(result, earlier) or live == place.log or rotated.has(place.log)
  }

  claim if result is some(place) {
    every log in rotated { not place.is_followed_by(log) }
  }

  log = live else newest(rotated, earlier) else return earlier
  others = other_times(rotated, earlier)
  place = Place {
    log,
    time_before: time_before_end(log, others),
    overtaken: Set(),
    is_sure: live is not none or earlier?.is_sure == true or has_gone_back(log, others, rotated),
  }

  place.overtaking(rotated)
}

// Returns this place, which none of these logs can then be taken to follow.
fn Place.overtaking(self, rotated: [Outline]) -> Place {
  Place { ..self, overtaken: Set.of(rotated.filter(log => @is_followed_by(log))) }
}

// Names don't give the logs' order, so the newest is taken to be the one that begins latest. A log
// is newer than a shorter copy of it.
fn newest(rotated: [Outline], earlier: Place?) -> Outline? {
  rotated
    .filter(log => earlier?.is_followed_by(log) else true)
    .max_by(log => (min(log.first, log.last), log.lines, -log.last))
}

// The times that end the rotated logs, and the last two that the sensor was seen to write.
fn other_times(rotated: [Outline], earlier: Place?) -> List<Time> {
  var times = rotated.map(log => log.last)
  if earlier is some(place) {
    times.extend([place.time(), place.time_before else place.time()])
  }

  times
}

// The newest log's own time counts, unless it has just one, or ends by going back.
fn time_before_end(log: Outline, others: [Time]) -> Time? {
  if log.next_to_last is some(time) and time < log.last { return time }
  others.filter(time => time < log.last).max()
}

fn has_gone_back(log: Outline, others: [Time], rotated: [Outline]) -> Bool {
  others.any(time => time > log.last) or rotated.any(each => each.goes_back)
}

// Once a sensor's logs have been read, renaming, copying or deleting any of them leaves its place
// as it is, so long as NAME.log is left with no sample.
pub proof fn tidying_moves_nothing(
  earlier: Place?,
  live: Outline?,
  rotated: [Outline],
  left: [Outline],
) {
  require every log in left { rotated.has(log) or live == log }

  claim identical(
    follow(follow(earlier, live, rotated), none, left),
    follow(earlier, live, rotated),
  )
}

pub fn Places.update(edit self, by_sensor: Map<Name, SensorLogs>) {
  for sensor, logs in by_sensor {
    rotated = logs.rotated.map(log => log.outline)
    @sensors[sensor] = follow(@sensors.get(sensor), logs.live?.outline, rotated) else continue
  }
}
