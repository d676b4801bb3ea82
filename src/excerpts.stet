// An excerpt is one sensor's samples in a window of game time. A trial's file and its lead-in's are
// both cut as one.
import ./clashes { Source }
import ./clocks { Edge, SensorClock }
import ./lead_ins { LeadIn }
import ./plans { Plan }
import ./recipes { Sensor, Wait }
import ./samples { Sample }
import ./units { Name, Time }

pub type Window = play(Plan) | lead_in(LeadIn)

// The window runs from the first of these up to the second, apart from any pauses.
fn Window.edges(self) -> (Edge, Edge) {
  match self {
    :play(plan) => (plan.start, plan.stop)
    :lead_in(lead_in) => (lead_in.from, lead_in.start)
  }
}

fn Window.includes(self, time: Int) -> Bool {
  claim result == @covers(time)

  match self {
    :play(plan) => plan.includes(time)
    :lead_in(lead_in) => lead_in.includes(time)
  }
}

pub data Excerpt { samples: List<Sample>, csv: List<u8> }

// `find` returns a sensor's samples from one of its own times up to another.
pub fn cut<E>(
  sensor: Sensor,
  window: Window,
  find: fn(Name, Int, Int) -> List<Source> fails E | Wait,
) -> Excerpt fails E | Wait {
  claim if succeeds and sensor.clock is none { result.samples.is_empty() and result.csv.is_empty() }
  claim if succeeds and sensor.clock is some(clock) {
    any search(name, from, to, _) returned found {
      name == sensor.name
        and spans_window(from, to, clock, window)
        and is_excerpt(result.samples, result.csv, found, clock, window)
    }
  }

  clock = sensor.clock else return Excerpt { samples: [], csv: [] }
  (first, end) = window.edges()
  (from, to) = (clock.sensor_time(first), clock.sensor_time(end))
  prove every time: Time {
    (from <= time < to) == window.surrounds(clock.game_time(time))
  } by {
    clocks.edges_agree(clock, time, first)
    clocks.edges_agree(clock, time, end)
  }

  found = search(sensor.name, from, to, find)
  merged = clashes.merge(found) else fail Wait.agreeing_samples(sensor.name)
  selected = select(merged, clock, window)
  csv = samples.to_csv(selected, clock)
  Excerpt { samples: selected, csv }
}

// A claim can't name the calls of `find` itself.
pub fn search<E>(
  sensor: Name,
  from: Int,
  to: Int,
  find: fn(Name, Int, Int) -> List<Source> fails E,
) -> List<Source> {
  find(sensor, from, to)
}

// Returns the window's samples in order. One that was found twice, as in a log and its copy, is
// kept once.
fn select(take found: List<Sample>, clock: SensorClock, window: Window) -> List<Sample> {
  claim is_selection(result, old found, clock, window)

  found.retain(sample => window.includes(clock.game_time(sample.time)))
  found.sort()
  found.dedup()
  found
}

// None of what was found clashes, and the file has a row for each of its samples in the window.
pub spec fn is_excerpt(
  kept: [Sample],
  csv: [u8],
  found: [Source],
  clock: SensorClock,
  window: Window,
) -> Bool {
  clashes.all_agree(found)
    and is_selection(kept, clashes.samples_in(found), clock, window)
    and csv == samples.rows(kept, clock)
}

// These are the window's edges on the sensor's own clock.
pub spec fn spans_window(from: Int, to: Int, clock: SensorClock, window: Window) -> Bool {
  opaque
  every time: Time {
    (from <= time < to) == window.surrounds(clock.game_time(time))
  }
}

spec fn is_selection(kept: [Sample], found: [Sample], clock: SensorClock, window: Window) -> Bool {
  (every each in found {
    if window.covers(clock.game_time(each.time)) { kept.has(each) }
  })
    and (every each in kept {
      found.has(each) and window.covers(clock.game_time(each.time))
    })
    and every i in 1..kept.size { kept[i - 1] < kept[i] }
}

// The game time is between the window's edges, even if it's paused.
spec fn Window.surrounds(self, time: Int) -> Bool {
  match self {
    :play(plan) => plan.start <= time < plan.stop
    :lead_in(lead_in) => lead_in.from <= time < lead_in.start
  }
}

spec fn Window.covers(self, time: Int) -> Bool {
  if self is :play(plan) { plan.is_playing(time) } else { @surrounds(time) }
}
