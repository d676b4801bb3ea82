// Sums up a sensor's logs, for the rules that put them in order.
import json { Json }
import ./samples { Sample }
import ./units { Time }

// What tells a log from the others, whatever it's called or copied to.
pub data Outline {
  first: Time,
  next_to_last: Time?,  // the last time in the log that differs from `last`
  last: Time,
  lines: Int,
  goes_back: Bool,
}

pub Outline is Json { next_to_last as "previous" }

// Whether the log could have been finished by this time. A last time that's later doesn't rule that
// out by itself, since it may be garbled.
pub fn Outline.may_end_by(self, time: Time) -> Bool {
  if @last <= time { return true }
  @first <= time and (@next_to_last else @first) <= time
}

// A log and its copy have the same first sample, even once one of them has grown.
pub data NamedLog { name: Text, first_sample: Sample, outline: Outline }

// One sensor's logs that have a sample. `live` is NAME.log.
pub data SensorLogs { live: NamedLog? = none, rotated: List<NamedLog> = [] }
