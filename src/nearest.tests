const play = Span { from: 10, to: 30 }

test "the nearest sample is chosen, and a tie goes to the first" {
  times = [12, 12, 16, 16]
  expect choose(times, [], play, each(10..=14)) == 0
  expect choose(times, [], play, each(15, 16, 29)) == 2
}

test "a sample in another stretch isn't chosen, however near it is" {
  expect choose([9, 20, 30], [], play, each(10, 29)) == 1
  expect choose([9, 30], [], play, each(10, 29)) is none
  expect choose([], [], play, 10) is none
}

test "in a gap or at its ends, only a sample at exactly that time is chosen" {
  gaps = [Span { from: 10, to: 16 }, Span { from: 18, to: 24 }, Span { from: 24, to: 30 }]
  chosen = [10, 15, 16, 17, 18, 19, 23, 24, 25].map(time => choose([16, 18, 24], gaps, play, time))
  expect chosen == [none, none, 0, 0, 1, none, none, 2, none]
}
