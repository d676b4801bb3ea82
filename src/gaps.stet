// Finds where a sensor was silent during play.
import ./units { Span, Time }

// Returns each stretch of `play` that's longer than `max_gap` and has no sample. A gap runs from
// the sample before it to the sample after it, or from or to the edge of `play`. `times` is sorted.
pub fn find(times: [Int], play: Span, max_gap: Size) -> List<Span> {
  // No long silence is left out.
  claim every from: Time, to: Time {
    if play.from <= from and to <= play.to and is_silence(times, from, to, max_gap) {
      any gap in result { gap.from <= from and to <= gap.to }
    }
  }

  var found = List<Span>(), last = play.from
  for time in times {
    if time <= last or time >= play.to { continue }
    if time - last > max_gap { found.push(Span { from: last, to: time }) }
    last = time
  }

  if play.to - last > max_gap { found.push(Span { from: last, to: play.to }) }
  found
}

spec fn is_silence(times: [Int], from: Int, to: Int, max_gap: Int) -> Bool {
  to - from > max_gap and every time in times { time <= from or time >= to }
}
