// Notices a sensor's time going back from one of its logs to another.
import ./samples { Sample }
import ./units { Time }

// A log and its copy have the same first sample, whatever they're called.
pub data LogEnds { name: Text, first: Sample, last: Time }

// The log begins before `from`, a time that another log had got to.
pub data Setback { log: LogEnds, from: Int }

// Names don't say which rotated log is older, so two of them are out of order only if they overlap.
// The `live` log comes after them all. `reached` is a time that the sensor had written before the
// live log was last read.
pub fn find_setbacks(rotated: [LogEnds], live: LogEnds?, reached: Int) -> List<Setback> {
  var in_order = rotated.sorted_by(log => (log.first.time, log.last))
  if live is some(log) { in_order.push(log) }
  var setbacks = List<Setback>(), furthest: LogEnds? = none
  for log in in_order {
    if furthest is some(other) and log.first.time < other.last and log.first != other.first {
      setbacks.push(Setback { log, from: other.last })
    } else if log == live and log.last < reached {
      // It may begin just as the last run did, but a log is never behind its own copy.
      setbacks.push(Setback { log, from: reached })
    }

    if log.last >= (furthest?.last else log.last) { furthest = log }
  }

  setbacks
}
