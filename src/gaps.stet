// Finds where a sensor was silent during play.
import ./plans { Plan }
import ./units { Name, Span, Time }

// The longest silence that isn't a gap. `plain` covers the sensors that don't have their own.
pub data Limits { plain: Size, own: Map<Name, Size> = Map() }

pub fn Limits.for_sensor(self, sensor: Name) -> Size { @own.get(sensor) else @plain }

// `times` are the game times of a sensor's samples.
pub fn in_trial(times: [Int], plan: Plan, max_gap: Size) -> List<Span> {
  proved require times.is_sorted()
  claim are_the_gaps(result, times, plan, max_gap)
  claim are_sorted(result)

  stretches = plan.play()
  var found = List<Span>()
  for at, play in stretches {
    invariant every i in 0..at { has_every_silence(found, times, stretches[i], max_gap) }

    found.append(find(times, play, max_gap))
  }

  found
}

pub spec fn are_sorted(gaps: [Span]) -> Bool {
  plans.are_in_order(gaps) and every gap in gaps { gap.from < gap.to }
}

// Every long silence during play is inside one of the gaps, and each of them is such a silence.
pub spec fn are_the_gaps(gaps: [Span], times: [Int], plan: Plan, max_gap: Int) -> Bool {
  (every gap in gaps { is_gap(gap.from, gap.to, times, plan, max_gap) })
    and every from: Time, to: Time {
      if is_gap(from, to, times, plan, max_gap) { is_covered(from, to, gaps) }
    }
}

spec fn is_gap(from: Int, to: Int, times: [Int], plan: Plan, max_gap: Int) -> Bool {
  plan.plays_through(from, to) and is_silence(times, from, to, max_gap)
}

spec fn is_covered(from: Int, to: Int, gaps: [Span]) -> Bool {
  any gap in gaps { gap.from <= from and to <= gap.to }
}

// Returns each stretch of `play` that's longer than `max_gap` and has no sample. A gap runs from
// the sample before it to the sample after it, or from or to the edge of `play`.
fn find(times: [Int], play: Span, max_gap: Size) -> List<Span> {
  proved require times.is_sorted()
  claim every gap in result {
    play.from <= gap.from and gap.to <= play.to and is_silence(times, gap.from, gap.to, max_gap)
  }

  claim has_every_silence(result, times, play, max_gap)
  claim are_sorted(result)

  var found = List<Span>(), last = play.from
  for time in times {
    if time <= last or time >= play.to { continue }
    if time - last > max_gap { found.push(Span { from: last, to: time }) }
    last = time
  }

  if play.to - last > max_gap { found.push(Span { from: last, to: play.to }) }
  found
}

spec fn has_every_silence(gaps: [Span], times: [Int], play: Span, max_gap: Int) -> Bool {
  every from: Time, to: Time {
    if play.from <= from and to <= play.to and is_silence(times, from, to, max_gap) {
      is_covered(from, to, gaps)
    }
  }
}

spec fn is_silence(times: [Int], from: Int, to: Int, max_gap: Int) -> Bool {
  to - from > max_gap and every time in times { time <= from or time >= to }
}
