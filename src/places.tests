fn outline(times: [Time]) -> Outline? {
  last = try times.last()
  next_to_last = times.last_where(time => time != last)
  Outline {
    first: times[0],
    next_to_last,
    last,
    lines: times.size,
    goes_back: not times.is_sorted(),
  }
}

fn look(earlier: Place?, rotated: [List<Time>], live: [Time] = []) -> Place? {
  follow(earlier, outline(live), rotated.filter_map(log => outline(log)))
}

test "a sensor is at the end of its live log, whatever the others have" {
  expect look(none, []) is none
  expect look(look(none, [], [900]), [[500, 600]], [10, 20])?.time() == 20
}

test "with no live log, it's at the end of the log that begins latest" {
  older: List<Time> =
    each([20, 40], [20, 40, 5060], [20, 4000, 5060], [2000, 40], [2, 40], [80], [80, 9999])
  newer: List<Time> = [80, 9999, 170]
  expect look(none, each([older, newer], [newer, older]))?.time() == 170
}

test "a log that the sensor was seen to leave behind never counts as its newest" {
  garbled: List<Time> = each([5060], [5060, 6070], [80, 90, 5060, 6070])
  seen = look(none, [garbled], [80, 170])
  expect look(seen, each([], [garbled], [garbled, [80, 170]])) == seen
}

test "lines that were rotated before they were read move the sensor" {
  seen = look(none, each([], [[20, 5060]]), [100, 120, 130140])
  log: List<Time> = each([100, 120, 130140, 170], [170], [20, 150, 170], [150, 60, 170])
  expect look(seen, [log])?.time() == 170
  expect look(look(none, [], [100, 1209, 1309]), [[100, 1209, 1309, 170]])?.time() == 170
}

test "late samples and restored logs don't" {
  var seen = look(none, [], [100, 280, 290])
  seen = look(seen, [], each([100, 280, 290, 300], [300], [300, 300]))
  log: List<Time> = each([155], [100, 290], [20, 40, 5060])
  expect look(seen, [log]) == seen
}

test "rotated logs alone give a sure place only if a time goes back" {
  unsure = look(none, [[100, 120], [155]])
  expect unsure?.is_sure == false and look(unsure, [[160]])?.is_sure == false
  expect look(none, each([[100, 9999], [155]], [[100, 9999, 120, 155]]))?.is_sure == true
  expect look(look(unsure, [], [160]), [[160, 170]])?.is_sure == true
}
