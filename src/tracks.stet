// A track is one sensor's part of a trial: its file of samples, and what the note says of it.
import crc
import ./clashes { Source }
import ./clocks { SensorClock }
import ./excerpts
import ./gaps { Limits }
import ./plans { Plan }
import ./progress { Standing }
import ./recipes { Sensor, Wait }
import ./samples { Sample }
import ./units { Name, Span }

// `passed` has the trial's stop, on the sensor's own clock.
pub type Ending = passed(Int) | absent

pub data SensorNote {
  sensor: Name,
  end: Ending,
  samples: Size,
  crc32: u32,             // of the sensor's file
  max_gap: Size? = none,  // only if it differs from the trial's
  gaps: List<Span>,
}

// `times` are the samples' game times.
pub type Track {
  pub readonly note: SensorNote,
  pub readonly samples: List<Sample>,
  pub readonly times: List<Int>,
}
  claim @times.size == @samples.size and @times.is_sorted()
  claim gaps.are_sorted(@note.gaps)

// Returns the sensor's track and its file.
pub fn cut<E>(
  sensor: Sensor,
  plan: Plan,
  standing: Standing,
  limits: Limits,
  find: fn(Name, Int, Int) -> List<Source> fails E | Wait,
) -> (Track, List<u8>) fails E | Wait {
  claim if succeeds { is_track(result.0.note, result.1, sensor, plan, limits) }
  claim if succeeds { result.0.has_rows_of(result.1, sensor) }
  claim if succeeds { is_ending(result.0.note.end, standing) }

  excerpt = excerpts.cut(sensor, :play(plan), find)
  times: List<Int> = if sensor.clock is some(clock) {
    samples.game_times(excerpt.samples, clock)
  } else {
    []
  }

  max_gap = limits.for_sensor(sensor.name)
  note = SensorNote {
    sensor: sensor.name,
    end: if standing is :passed(stop) { :passed(stop) } else { :absent },
    samples: times.size,
    crc32: crc.crc32(0, excerpt.csv),
    max_gap: if max_gap == limits.plain { none } else { max_gap },
    gaps: gaps.in_trial(times, plan, max_gap),
  }

  (Track { note, samples: take excerpt.samples, times }, take excerpt.csv)
}

// The note says that the sensor passed just if it did, and gives the same time.
pub spec fn is_ending(end: Ending, standing: Standing) -> Bool {
  if standing is :passed(stop) { end is :passed(noted) and noted == stop } else { end == :absent }
}

// The track has just the samples and the game times that are in the sensor's file.
pub spec fn Track.has_rows_of(self, csv: [u8], sensor: Sensor) -> Bool {
  clock = sensor.clock else return @samples.is_empty()
  csv == samples.rows(@samples, clock)
    and @times == @samples.map(each => clock.game_time(each.time))
}

// The note and the file are made from a search for this sensor's samples over the whole trial.
pub spec fn is_track(
  noted: SensorNote,
  csv: [u8],
  sensor: Sensor,
  plan: Plan,
  limits: Limits,
) -> Bool {
  max_gap = limits.own.get(sensor.name) else limits.plain
  noted.sensor == sensor.name
    and (noted.max_gap else limits.plain) == max_gap
    and noted.max_gap != limits.plain
    and if sensor.clock is some(clock) {
      any excerpts.search(name, from, to, _) returned found {
        name == sensor.name
          and excerpts.spans_window(from, to, clock, :play(plan))
          and is_made_from(noted, csv, found, clock, plan, max_gap)
      }
    } else {
      csv.is_empty() and noted.samples == 0 and gaps.are_the_gaps(noted.gaps, [], plan, max_gap)
    }
}

spec fn is_made_from(
  noted: SensorNote,
  csv: [u8],
  found: [Source],
  clock: SensorClock,
  plan: Plan,
  max_gap: Int,
) -> Bool {
  opaque
  any kept: List<Sample> {
    excerpts.is_excerpt(kept, csv, found, clock, :play(plan))
      and noted.samples == kept.size
      and gaps.are_the_gaps(noted.gaps, kept.map(each => clock.game_time(each.time)), plan, max_gap)
  }
}
