// A lead-in is the time just before a trial starts, on which the lab zeroes its sensors.
import crc
import ./clashes { Series }
import ./clocks { Edge, SensorClock }
import ./recipes { Source, Wait }
import ./samples { Sample }
import ./units { Name, Time }

pub fn file_name(sensor: Name) -> Text { "{sensor}.lead-in.csv" }

pub type LeadInLength = Duration where it > 0s, "must be more than 0"

// The game times from `from` up to the trial's start, but not the start itself.
pub data LeadIn { from: Edge, start: Time }

pub fn LeadIn.new(start: Time, length: LeadInLength) -> LeadIn {
  LeadIn { from: start - length.micros(), start }
}

pub fn LeadIn.includes(self, time: Int) -> Bool { @from <= time < @start }

pub fn LeadIn.length(self) -> Int { @start - @from }

// What the note says of one sensor's lead-in file.
pub data LeadInNote { sensor: Name, samples: Size, crc32: u32 }

// Returns the sensor's part of the note, and its file.
pub fn LeadIn.cut<E>(
  self,
  source: Source,
  find: fn(Name, Int, Int) -> List<Series> fails E | Wait,
) -> (LeadInNote, List<u8>) fails E | Wait {
  var csv = List<u8>(), selected = List<Sample>()
  if source.clock is some(clock) {
    found = find(source.sensor, clock.sensor_time(@from), clock.sensor_time(@start))
    merged = clashes.merge(found) else fail Wait.agreeing_samples(source.sensor)
    selected = @select(merged, clock)
    csv = samples.to_csv(selected, clock)
  }

  (LeadInNote { sensor: source.sensor, samples: selected.size, crc32: crc.crc32(0, csv) }, csv)
}

fn LeadIn.select(self, take found: List<Sample>, clock: SensorClock) -> List<Sample> {
  found.retain(sample => @includes(clock.game_time(sample.time)))
  found.sort()
  found.dedup()
  found
}
