// Works out from a trial's markers which game times belong to it.
import ./markers { Event, TrialMarker }
import ./units { Span, Time }

pub type Plan { pub readonly start: Time, pub readonly stop: Time, pub readonly pauses: List<Span> }
  claim @start < @stop
  // The pauses are clipped to the trial. So a correction that moves a marker around outside the
  // trial leaves its plan the same.
  claim every pause in @pauses { @start <= pause.from < pause.to <= @stop }
  claim are_in_order(@pauses)

pub spec fn are_in_order(spans: [Span]) -> Bool {
  every i in 0..spans.size {
    every j in i + 1..spans.size { spans[i].to <= spans[j].from }
  }
}

// Why markers don't make a plan. A late marker or a correction can mend any of these.
pub table Unplanned | reason: Str {
  no_start          | "a start marker"
  no_stop           | "a stop marker"
  two_starts        | "all but one of its starts to be retracted"
  two_stops         | "all but one of its stops to be retracted"
  backward          | "a stop that comes after its start"
  no_pause          | "a pause before each resume"
  no_resume         | "a resume between two pauses"
}

pub fn Plan.includes(self, time: Int) -> Bool {
  claim result == @is_playing(time)

  next = @pauses.partition_point(pause => pause.to <= time)
  @start <= time < @stop and not (@pauses.get(next) is some(pause) and pause.has(time))
}

pub spec fn Plan.is_playing(self, time: Int) -> Bool {
  @start <= time < @stop and every pause in @pauses { time < pause.from or time >= pause.to }
}

// Whether play goes on from one time up to a later one, with no pause.
pub spec fn Plan.plays_through(self, from: Int, to: Int) -> Bool {
  @start <= from < to <= @stop and every pause in @pauses { to <= pause.from or pause.to <= from }
}

// Whether this is a whole stretch of play, from the start or a resume to a pause or the stop.
pub spec fn Plan.is_stretch(self, span: Span) -> Bool {
  @plays_through(span.from, span.to) and not @is_playing(span.from - 1) and not @is_playing(span.to)
}

// Returns the stretches of play around the pauses, some of which may be empty.
pub fn Plan.play(self) -> List<Span> {
  claim every time: Int {
    @is_playing(time) == any span in result { span.has(time) }
  }

  claim every span in result { span.from == span.to or @is_stretch(span) }
  claim are_in_order(result)

  // Only a pause ends a stretch, so no silence is split between two.
  claim every first: Int, last: Int {
    if @plays_through(first, last) {
      any span in result { span.from <= first and last <= span.to }
    }
  }

  var spans = List<Span>(), from = @start
  for at, pause in @pauses {
    invariant from == if at == 0 { @start } else { @pauses[at - 1].to }
    invariant every span in spans { span.from == span.to or @is_stretch(span) }

    spans.push(Span { from, to: pause.from })
    from = pause.to
  }

  spans.push(Span { from, to: @stop })
  spans
}

pub fn Plan.has_play(self) -> Bool {
  claim result == any time: Int { @is_playing(time) }

  stretches = @play()
  prove every span in stretches { span.from == span.to or @is_playing(span.from) }
  stretches.any(span => span.from < span.to)
}

// The markers may be in any order.
pub fn plan(trial: [TrialMarker]) -> Plan {
  claim if succeeds {
    is_only_time(trial, :start, result.start) and is_only_time(trial, :stop, result.stop)
  }

  // A time is left out just when more pauses than resumes have come by then.
  claim if succeeds {
    every time in result.start..result.stop {
      result.is_playing(time) == (count_by(trial, :pause, time) <= count_by(trial, :resume, time))
    }
  }

  start = match times_of(trial, :start) {
    [] => fail Unplanned.no_start
    [only] => only
    else => fail Unplanned.two_starts
  }

  stop = match times_of(trial, :stop) {
    [] => fail Unplanned.no_stop
    [only] => only
    else => fail Unplanned.two_stops
  }

  if stop <= start { fail Unplanned.backward }
  pauses = pair_up(times_of(trial, :pause), times_of(trial, :resume))
    .map(pause => Span { from: max(pause.from, start), to: min(pause.to, stop) })
    .filter(pause => pause.from < pause.to)
  Plan { start, stop, pauses }
}

spec fn is_only_time(trial: [TrialMarker], event: Event, time: Int) -> Bool {
  trial.filter(marker => marker.event == event) is [only] and only.time == time
}

spec fn count_by(trial: [TrialMarker], event: Event, time: Int) -> Int {
  trial.count(marker => marker.event == event and marker.time <= time)
}

fn times_of(trial: [TrialMarker], event: Event) -> List<Time> {
  claim result.is_sorted()
  claim every time: Int {
    result.count(each => each <= time) == count_by(trial, event, time)
  }

  trial.filter(marker => marker.event == event).map(marker => marker.time).sorted()
}

// Both lists are sorted, and their times have to alternate. The last pause may never end.
fn pair_up(pauses: [Time], resumes: [Time]) -> List<Span> {
  proved require pauses.is_sorted() and resumes.is_sorted()
  claim if succeeds { are_in_order(result) }
  claim if succeeds {
    every time in -units.max_time..units.max_time {
      result.any(span => span.has(time))
        == (pauses.count(each => each <= time) > resumes.count(each => each <= time))
    }
  }

  if resumes.size > pauses.size { fail Unplanned.no_pause }
  var spans = List<Span>()
  for index, from in pauses {
    resume = resumes.get(index)
    if resume is some(to) and to < from { fail Unplanned.no_pause }
    if pauses.get(index + 1) is some(next) and not (resume is some(end) and end <= next) {
      fail Unplanned.no_resume
    }

    spans.push(Span { from, to: resume else units.max_time })
  }

  spans
}
