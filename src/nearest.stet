// Chooses which of a sensor's samples stands for an instant of play.
import ./units { Span, Time }

// Returns a position in `times`, which are the samples' game times. `play` is the stretch of play
// that `time` is in.
pub fn choose(times: [Int], gaps: [Span], play: Span, time: Time) -> Int? {
  next = times.partition_point(each => each < time)
  if times.get(next) == time { return next }
  if is_in_gap(gaps, time) { return none }

  has_earlier = next > 0 and play.has(times[next - 1])
  has_later = next < times.size and play.has(times[next])
  if has_earlier and (not has_later or time - times[next - 1] <= times[next] - time) {
    // Several samples can have that time.
    return times.partition_point(each => each < times[next - 1])
  }

  if has_later { next } else { none }
}

// Both ends count, unlike in `Span.has`.
fn is_in_gap(gaps: [Span], time: Time) -> Bool {
  gaps.get(gaps.partition_point(gap => gap.to < time)) is some(gap) and gap.from <= time
}
