// A track is one sensor's part of a trial: its file of samples, and what the note says of it.
import crc
import ./clashes { Series }
import ./clocks { SensorClock }
import ./gaps { Limits }
import ./plans { Plan }
import ./progress { Standing }
import ./recipes { Source, Wait }
import ./samples { Sample }
import ./units { Name, Span, Time }

// `passed` has the trial's stop, on the sensor's own clock.
pub type Ending = passed(Int) | absent

pub data SensorNote {
  sensor: Name,
  end: Ending,
  samples: Size,
  crc32: u32,             // of the sensor's file
  max_gap: Size? = none,  // only if it differs from the trial's
  gaps: List<Span>,
}

// `times` are the samples' game times.
pub type Track {
  pub readonly note: SensorNote,
  pub readonly samples: List<Sample>,
  pub readonly times: List<Int>,
}
  claim @times.size == @samples.size and @times.is_sorted()
  claim gaps.are_sorted(@note.gaps)

// Returns the sensor's track and its file.
pub fn cut<E>(
  source: Source,
  plan: Plan,
  standing: Standing,
  limits: Limits,
  find: fn(Name, Int, Int) -> List<Series> fails E | Wait,
) -> (Track, List<u8>) fails E | Wait {
  claim if succeeds { is_track(result.0.note, result.1, source, plan, limits) }
  claim if succeeds { result.0.has_rows_of(result.1, source) }
  claim if succeeds { is_ending(result.0.note.end, standing) }

  var csv = List<u8>(), selected = List<Sample>(), times = List<Int>()
  if source.clock is some(clock) {
    (start, stop) = (clock.sensor_time(plan.start), clock.sensor_time(plan.stop))
    prove every time: Time {
      (start <= time < stop) == (plan.start <= clock.game_time(time) < plan.stop)
    } by {
      clocks.edges_agree(clock, time, plan.start)
      clocks.edges_agree(clock, time, plan.stop)
    }

    found = search(source.sensor, start, stop, find)
    spec all_found = clashes.samples_in(found)
    merged = clashes.merge(found) else fail Wait.agreeing_samples(source.sensor)
    selected = samples.select(merged, clock, plan)
    prove samples.is_selection(selected, all_found, clock, plan)
    csv = samples.to_csv(selected, clock)
    times = samples.game_times(selected, clock)
  }

  max_gap = limits.for_sensor(source.sensor)
  note = SensorNote {
    sensor: source.sensor,
    end: if standing is :passed(stop) { :passed(stop) } else { :absent },
    samples: times.size,
    crc32: crc.crc32(0, csv),
    max_gap: if max_gap == limits.plain { none } else { max_gap },
    gaps: gaps.in_trial(times, plan, max_gap),
  }

  (Track { note, samples: selected, times }, csv)
}

// The note says that the sensor passed just if it did, and gives the same time.
pub spec fn is_ending(end: Ending, standing: Standing) -> Bool {
  if standing is :passed(stop) { end is :passed(noted) and noted == stop } else { end == :absent }
}

// The track has just the samples and the game times that are in the sensor's file.
pub spec fn Track.has_rows_of(self, csv: [u8], source: Source) -> Bool {
  clock = source.clock else return @samples.is_empty()
  csv == samples.rows(@samples, clock)
    and @times == @samples.map(each => clock.game_time(each.time))
}

// A claim can't name the calls of `find` itself.
pub fn search<E>(
  sensor: Name,
  from: Int,
  to: Int,
  find: fn(Name, Int, Int) -> List<Series> fails E,
) -> List<Series> {
  find(sensor, from, to)
}

// The note and the file are made from a search for this sensor's samples over the whole trial,
// which found no clash.
pub spec fn is_track(
  noted: SensorNote,
  csv: [u8],
  source: Source,
  plan: Plan,
  limits: Limits,
) -> Bool {
  max_gap = limits.own.get(source.sensor) else limits.plain
  noted.sensor == source.sensor
    and (noted.max_gap else limits.plain) == max_gap
    and noted.max_gap != limits.plain
    and if source.clock is some(clock) {
      any search(sensor, from, to, _) returned found {
        sensor == source.sensor
          and spans_trial(from, to, clock, plan)
          and clashes.all_agree(found)
          and is_made_from(noted, csv, clashes.samples_in(found), clock, plan, max_gap)
      }
    } else {
      csv.is_empty() and noted.samples == 0 and gaps.are_the_gaps(noted.gaps, [], plan, max_gap)
    }
}

spec fn spans_trial(from: Int, to: Int, clock: SensorClock, plan: Plan) -> Bool {
  opaque
  every time: Time {
    (from <= time < to) == (plan.start <= clock.game_time(time) < plan.stop)
  }
}

spec fn is_made_from(
  noted: SensorNote,
  csv: [u8],
  found: [Sample],
  clock: SensorClock,
  plan: Plan,
  max_gap: Int,
) -> Bool {
  opaque
  any kept: List<Sample> {
    samples.is_selection(kept, found, clock, plan)
      and csv == samples.rows(kept, clock)
      and noted.samples == kept.size
      and gaps.are_the_gaps(noted.gaps, kept.map(each => clock.game_time(each.time)), plan, max_gap)
  }
}
