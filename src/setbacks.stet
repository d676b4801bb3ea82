// Warns when a sensor's time goes back from one of its logs to another.
import ./outlines { NamedLog, SensorLogs }
import ./samples { Sample }
import ./units { Name, Time }
import ./warnings { warn }

pub type Setbacks {
  // Each sensor's live log as it was last seen, since it may be emptied with no copy kept.
  last_live: Map<Name, NamedLog>,
  // The logs whose time has been reported to go back, each by its first sample.
  reported: Map<Name, Set<Sample>>,
}

pub fn Setbacks.new() -> Setbacks { Setbacks { last_live: Map(), reported: Map() } }

// For a log whose time goes back within itself, which mustn't be blamed on another log too.
pub fn Setbacks.mark_reported(edit self, sensor: Name, first_sample: Sample) {
  @reported.get_or_insert(sensor, Set()).add(first_sample)
}

// Warns once of each log. The sensor had reached `furthest_end` before its logs were last read.
pub fn Setbacks.report(edit self, sensor: Name, take logs: SensorLogs, furthest_end: Time) {
  var reached = furthest_end
  if @last_live.get(sensor) is some(earlier) {
    logs.rotated.push(earlier)
    reached = max(reached, earlier.outline.last)
  }

  if logs.live is some(log) { @last_live[sensor] = log }
  found = find(logs, reached)
  edit reported = @reported.get_or_insert(sensor, Set())
  for Setback { log, from } in found {
    if reported.add(log.first_sample) {
      warn("{log.name}: the time goes back, from {from} in another log to {log.outline.first}")
    }
  }

  reported = Set.of(found.map(setback => setback.log.first_sample))
}

// The log begins before `from`, a time that another log had got to.
data Setback { log: NamedLog, from: Time }

// Names don't say which rotated log is older, so two of them are out of order only if they overlap.
// The live log comes after them all.
fn find(take logs: SensorLogs, reached: Time) -> List<Setback> {
  var in_order = take logs.rotated
  in_order.sort_by(log => (log.outline.first, log.outline.last))
  if logs.live is some(log) { in_order.push(log) }
  var found = List<Setback>(), furthest: NamedLog? = none
  for log in take in_order {
    if furthest is some(other) and goes_back_from(log, other) {
      found.push(Setback { log, from: other.outline.last })
    } else if logs.live is some(live) and is_same_log(log, live) and log.outline.last < reached {
      // It may begin just as the last run did, but a log is never behind its own copy.
      found.push(Setback { log, from: reached })
    }

    if log.outline.last >= (furthest?.outline.last else log.outline.last) { furthest = log }
  }

  found
}

fn goes_back_from(log: NamedLog, other: NamedLog) -> Bool {
  log.outline.first < other.outline.last and log.first_sample != other.first_sample
}

// It may have gained lines, so long as its time hasn't moved.
fn is_same_log(a: NamedLog, b: NamedLog) -> Bool {
  a.name == b.name and a.first_sample == b.first_sample and a.outline.last == b.outline.last
}
