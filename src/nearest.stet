// Chooses which of a sensor's samples stands for an instant of play.
import ./gaps { are_sorted, are_the_gaps }
import ./plans { Plan }
import ./units { Span, Time }

// Returns a position in `times`, which are the samples' game times. `play` is the stretch of play
// that `time` is in.
pub fn choose(times: [Int], gaps: [Span], play: Span, time: Time) -> Int? {
  proved require times.is_sorted() and are_sorted(gaps) and play.has(time)
  claim (result is none) == is_uncovered(times, gaps, play, time)
  claim if result is some(chosen) { is_nearest(chosen, times, play, time) }

  next = times.partition_point(each => each < time)
  if times.get(next) == time { return next }
  if is_in_gap(gaps, time) { return none }

  has_earlier = next > 0 and play.has(times[next - 1])
  has_later = next < times.size and play.has(times[next])
  if has_earlier and (not has_later or time - times[next - 1] <= times[next] - time) {
    // Several samples can have that time.
    return times.partition_point(each => each < times[next - 1])
  }

  if has_later { next } else { none }
}

// The stretch has no sample, or the time is in a gap and no sample has exactly that time.
pub spec fn is_uncovered(times: [Int], gaps: [Span], play: Span, time: Int) -> Bool {
  (every each in times { each < play.from or each >= play.to })
    or (not times.has(time) and any gap in gaps { gap.from <= time <= gap.to })
}

// Each other sample in the stretch is further away, or is as near and comes later.
pub spec fn is_nearest(chosen: Int, times: [Int], play: Span, time: Int) -> Bool {
  0 <= chosen < times.size and play.from <= times[chosen] < play.to and every i, other in times {
    if play.from <= other < play.to {
      (times[chosen] - time).abs() < (other - time).abs()
        or ((times[chosen] - time).abs() == (other - time).abs() and chosen <= i)
    }
  }
}

// No value is carried across a pause, or further than the sensor's gap limit.
pub proof fn never_fills_a_dropout(
  times: [Int],
  gaps: [Span],
  plan: Plan,
  max_gap: Size,
  play: Span,
  time: Time,
) {
  require times.is_sorted() and are_sorted(gaps) and are_the_gaps(gaps, times, plan, max_gap)
  require plan.is_stretch(play) and play.has(time)

  claim if choose(times, gaps, play, time) is some(chosen) {
    (first, last) = (min(time, times[chosen]), max(time, times[chosen]))
    last - first <= max_gap and every instant in first..=last { plan.is_playing(instant) }
  }
}

// Both ends count, unlike in `Span.has`.
fn is_in_gap(gaps: [Span], time: Time) -> Bool {
  proved require are_sorted(gaps)
  claim result == any gap in gaps { gap.from <= time <= gap.to }

  gaps.get(gaps.partition_point(gap => gap.to < time)) is some(gap) and gap.from <= time
}
