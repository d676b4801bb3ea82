// Works out from a trial's markers which game times belong to it.
import ./markers { Event, TrialMarker }
import ./units { Span, Time }

// The pauses are in order, and are clipped to the trial. So a correction that moves a marker around
// outside the trial leaves its plan the same.
pub data Plan { start: Time, stop: Time, pauses: List<Span> }

// Why markers don't make a plan. A late marker or a correction can mend any of these.
pub table Unplanned | reason: Str {
  no_start          | "a start marker"
  no_stop           | "a stop marker"
  two_starts        | "all but one of its starts to be retracted"
  two_stops         | "all but one of its stops to be retracted"
  backward          | "a stop that comes after its start"
  no_pause          | "a pause before each resume"
  no_resume         | "a resume between two pauses"
}

pub fn Plan.includes(self, time: Int) -> Bool {
  @start <= time < @stop and not @pauses.any(pause => pause.has(time))
}

// Returns the stretches of play around the pauses, some of which may be empty.
pub fn Plan.play(self) -> List<Span> {
  var spans = List<Span>(), from = @start
  for pause in @pauses {
    spans.push(Span { from, to: pause.from })
    from = pause.to
  }

  spans.push(Span { from, to: @stop })
  spans
}

// The markers may be in any order.
pub fn plan(trial: [TrialMarker]) -> Plan {
  start = match times_of(trial, :start) {
    [] => fail Unplanned.no_start
    [only] => only
    else => fail Unplanned.two_starts
  }

  stop = match times_of(trial, :stop) {
    [] => fail Unplanned.no_stop
    [only] => only
    else => fail Unplanned.two_stops
  }

  if stop <= start { fail Unplanned.backward }
  pauses = pair_up(times_of(trial, :pause), times_of(trial, :resume))
    .map(pause => Span { from: max(pause.from, start), to: min(pause.to, stop) })
    .filter(pause => pause.from < pause.to)
  Plan { start, stop, pauses }
}

fn times_of(trial: [TrialMarker], event: Event) -> List<Time> {
  trial.filter(marker => marker.event == event).map(marker => marker.time).sorted()
}

// Both lists are sorted, and their times have to alternate. The last pause may never end.
fn pair_up(pauses: [Time], resumes: [Time]) -> List<Span> {
  if resumes.size > pauses.size { fail Unplanned.no_pause }
  var spans = List<Span>()
  for index, from in pauses {
    resume = resumes.get(index)
    if resume is some(to) and to < from { fail Unplanned.no_pause }
    if pauses.get(index + 1) is some(next) and not (resume is some(end) and end <= next) {
      fail Unplanned.no_resume
    }

    spans.push(Span { from, to: resume else units.max_time })
  }

  spans
}
