fn alignment(pairs: [(Time, Time)], start: Time, stop: Time) -> Alignment {
  align(pairs.map(((game, sensor)) => ClockPoint { game, sensor }), start, stop)
}

fn clock_of(pairs: [(Time, Time)], start: Time, stop: Time) -> SensorClock {
  :aligned(clock) = alignment(pairs, start, stop) else panic("these markers agree")
  clock
}

test "one marker gives an offset" {
  clock = clock_of([(100, 5100)], 0, 10)
  expect clock.game_time(5000) == 0 and clock.game_time(9000) == 4000
  expect clock.sensor_time(0) == 5000 and clock.sensor_time(4000) == 9000
}

test "drift is spread between markers, and rounded down" {
  clock = clock_of([(0, 1000), (100, 1300), (200, 1350)], -50, 250)
  times: List<Time> = [990, 1000, 1002, 1003, 1150, 1300, 1325, 1350, 1360]
  expect times.map(time => clock.game_time(time)) == [-10, 0, 0, 1, 50, 100, 150, 200, 210]
  expect clock.sensor_time(1) == 1003 and clock.sensor_time(101) == 1301
}

test "the largest times don't overflow" {
  most = units.max_time
  clock = clock_of([(-most, -most), (most, most - 1)], -most, most)
  expect clock.game_time(most - 1) == most and clock.sensor_time(most) == most - 1
  expect clock_of([(most, -most)], 0, 1).game_time(most) == 3 * most
}

test "a sensor with no marker can't be aligned" { expect alignment([], 0, 10) is :unknown }

test "markers that disagree hold up only the trials next to them" {
  pairs: List<(Time, Time)> = [(0, 0), (100, 100), (200, 50), (300, 300), (400, 400), (400, 401)]
  expect alignment(pairs, 10, 100) is :aligned(_) and alignment(pairs, 200, 300) is :aligned(_)
  expect alignment(pairs, 10, 101) is :conflicting and alignment(pairs, 199, 300) is :conflicting
  expect alignment(pairs, 310, 320) is :conflicting and alignment(pairs, 500, 600) is :conflicting
}

type Step = Int where 1 <= it <= 9

test "the nearby markers give a trial the same times as all of them would" (
  steps: List<(Step, Step)>,
  start: Step,
  length: Step,
) {
  var pairs: List<(Time, Time)> = [(0, 20)]
  for (game, sensor) in steps.first_items(8) {
    last = pairs[pairs.size - 1]
    pairs.push((last.0 + game, last.1 + sensor))
  }

  (from, to) = (start * 3 - 6, start * 3 - 6 + length)
  (nearby, whole) = (clock_of(pairs, from, to), clock_of(pairs, -100, 200))
  for time in 0..120 {
    expect nearby.game_time(time).clamp(from - 1, to) == whole.game_time(time).clamp(from - 1, to)
  }
}
