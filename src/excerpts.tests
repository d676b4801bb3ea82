import ./markers { ClockPoint }

test "a trial's samples are aligned, sorted and kept once" {
  :aligned(clock) = clocks.align([ClockPoint { game: 0, sensor: 100 }], 2, 9) else panic("aligned")
  given = markers.parse("a start t 2\nb pause t 4\nc resume t 6\nd stop t 9\n")
  plan = plans.plan(given.trials["t"])
  found: List<(Time, Str)> = [
    (108, "last"),
    (101, "early"),
    (102, "first"),
    (104, "paused"),
    (106, "b"),
    (106, "a"),
    (106, "b"),
    (109, "late"),
  ]
  selected =
    select(found.map(((time, text)) => Sample { time, values: text.bytes }), clock, :play(plan))
  expect samples.to_csv(selected, clock) == "2,102,first\n6,106,a\n6,106,b\n8,108,last\n".bytes
}
