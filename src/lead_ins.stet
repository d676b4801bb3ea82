// A lead-in is the time just before a trial starts, on which the lab zeroes its sensors.
import crc
import ./clashes { Series }
import ./clocks { Edge, SensorClock }
import ./recipes { Source, Wait }
import ./samples { Sample }
import ./tracks
import ./units { Name, Time }

pub fn file_name(sensor: Name) -> Text { "{sensor}.lead-in.csv" }

pub type LeadInLength = Duration where it > 0s, "must be more than 0"

// The game times from `from` up to the trial's start, but not the start itself.
pub data LeadIn { from: Edge, start: Time }

pub fn LeadIn.new(start: Time, length: LeadInLength) -> LeadIn {
  LeadIn { from: start - length.micros(), start }
}

pub fn LeadIn.includes(self, time: Int) -> Bool { @from <= time < @start }

pub fn LeadIn.length(self) -> Int { @start - @from }

// What the note says of one sensor's lead-in file.
pub data LeadInNote { sensor: Name, samples: Size, crc32: u32 }

// Returns the sensor's part of the note, and its file.
pub fn LeadIn.cut<E>(
  self,
  source: Source,
  find: fn(Name, Int, Int) -> List<Series> fails E | Wait,
) -> (LeadInNote, List<u8>) fails E | Wait {
  claim if succeeds { @is_file(result.0, result.1, source) }

  var csv = List<u8>(), selected = List<Sample>()
  if source.clock is some(clock) {
    (from, to) = (clock.sensor_time(@from), clock.sensor_time(@start))
    prove every time: Time {
      (from <= time < to) == (@from <= clock.game_time(time) < @start)
    } by {
      clocks.edges_agree(clock, time, @from)
      clocks.edges_agree(clock, time, @start)
    }

    found = tracks.search(source.sensor, from, to, find)
    spec all_found = clashes.samples_in(found)
    merged = clashes.merge(found) else fail Wait.agreeing_samples(source.sensor)
    selected = @select(merged, clock)
    prove @is_selection(selected, all_found, clock)
    csv = samples.to_csv(selected, clock)
  }

  (LeadInNote { sensor: source.sensor, samples: selected.size, crc32: crc.crc32(0, csv) }, csv)
}

fn LeadIn.select(self, take found: List<Sample>, clock: SensorClock) -> List<Sample> {
  claim @is_selection(result, old found, clock)

  found.retain(sample => @includes(clock.game_time(sample.time)))
  found.sort()
  found.dedup()
  found
}

// The note and the file are made from a search for this sensor's samples over the whole lead-in,
// which found no clash.
pub spec fn LeadIn.is_file(self, noted: LeadInNote, csv: [u8], source: Source) -> Bool {
  noted.sensor == source.sensor
    and if source.clock is some(clock) {
      any tracks.search(sensor, from, to, _) returned found {
        sensor == source.sensor
          and @is_spanned(from, to, clock)
          and clashes.all_agree(found)
          and @is_made_from(noted, csv, clashes.samples_in(found), clock)
      }
    } else {
      csv.is_empty() and noted.samples == 0
    }
}

spec fn LeadIn.is_spanned(self, from: Int, to: Int, clock: SensorClock) -> Bool {
  opaque
  every time: Time {
    (from <= time < to) == (@from <= clock.game_time(time) < @start)
  }
}

spec fn LeadIn.is_made_from(
  self,
  noted: LeadInNote,
  csv: [u8],
  found: [Sample],
  clock: SensorClock,
) -> Bool {
  opaque
  any kept: List<Sample> {
    @is_selection(kept, found, clock)
      and csv == samples.rows(kept, clock)
      and noted.samples == kept.size
  }
}

spec fn LeadIn.is_selection(self, kept: [Sample], found: [Sample], clock: SensorClock) -> Bool {
  (every each in found {
    if @from <= clock.game_time(each.time) < @start { kept.has(each) }
  })
    and (every each in kept {
      found.has(each) and @from <= clock.game_time(each.time) < @start
    })
    and every i in 1..kept.size { kept[i - 1] < kept[i] }
}
