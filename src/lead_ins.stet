// A lead-in is the time just before a trial starts, on which the lab zeroes its sensors.
import crc
import ./clashes { Source }
import ./clocks { Edge, SensorClock }
import ./excerpts
import ./recipes { Sensor, Wait }
import ./samples { Sample }
import ./units { Name, Time }

pub fn file_name(sensor: Name) -> Text { "{sensor}.lead-in.csv" }

pub type LeadInLength = Duration where it > 0s, "must be more than 0"

// The game times from `from` up to the trial's start, but not the start itself.
pub data LeadIn { from: Edge, start: Time }

pub fn LeadIn.new(start: Time, length: LeadInLength) -> LeadIn {
  LeadIn { from: start - length.micros(), start }
}

pub fn LeadIn.includes(self, time: Int) -> Bool { @from <= time < @start }

pub fn LeadIn.length(self) -> Int { @start - @from }

// What the note says of one sensor's lead-in file.
pub data LeadInNote { sensor: Name, samples: Size, crc32: u32 }

// Returns the sensor's part of the note, and its file.
pub fn LeadIn.cut<E>(
  self,
  sensor: Sensor,
  find: fn(Name, Int, Int) -> List<Source> fails E | Wait,
) -> (LeadInNote, List<u8>) fails E | Wait {
  claim if succeeds { @is_file(result.0, result.1, sensor) }

  excerpt = excerpts.cut(sensor, :lead_in(self), find)
  crc32 = crc.crc32(0, excerpt.csv)
  (LeadInNote { sensor: sensor.name, samples: excerpt.samples.size, crc32 }, take excerpt.csv)
}

// The note and the file are made from a search for this sensor's samples over the whole lead-in.
pub spec fn LeadIn.is_file(self, noted: LeadInNote, csv: [u8], sensor: Sensor) -> Bool {
  noted.sensor == sensor.name
    and if sensor.clock is some(clock) {
      any excerpts.search(name, from, to, _) returned found {
        name == sensor.name
          and excerpts.spans_window(from, to, clock, :lead_in(self))
          and @is_made_from(noted, csv, found, clock)
      }
    } else {
      csv.is_empty() and noted.samples == 0
    }
}

spec fn LeadIn.is_made_from(
  self,
  noted: LeadInNote,
  csv: [u8],
  found: [Source],
  clock: SensorClock,
) -> Bool {
  opaque
  any kept: List<Sample> {
    excerpts.is_excerpt(kept, csv, found, clock, :lead_in(self)) and noted.samples == kept.size
  }
}
