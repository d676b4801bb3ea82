const play = Span { from: 10, to: 30 }

test "steady samples leave no gap, even at the limit" {
  expect find([15, 20, 25], play, 5).is_empty()
}

test "a gap can be at the start, in the middle or at the end" {
  expect find([9, 16, 17, 23, 24, 31], play, 5)
    == [Span { from: 10, to: 16 }, Span { from: 17, to: 23 }, Span { from: 24, to: 30 }]
}

test "with no samples, all of the play is a gap" { expect find([], play, 5) == [play] }

type SmallTime = Int where 0 <= it <= 40

test "each gap is long, silent and inside the play" (times: List<SmallTime>, max_gap: SmallTime) {
  for gap in find(times.map(time => Int(time)).sorted(), play, max_gap) {
    expect play.from <= gap.from and gap.to <= play.to and gap.to - gap.from > max_gap
    expect not times.any(time => gap.from < time < gap.to)
  }
}
