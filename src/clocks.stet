// Turns a sensor's times into the game's. Between two clock markers it interpolates, which takes
// out drift. Before the first and after the last, it keeps that marker's offset.
import ./markers { ClockPoint }
import ./units { Time }

// Where a trial or a lead-in begins or ends. A lead-in can begin before any marker's game time.
pub type Edge = Int where -3 * units.max_time <= it <= units.max_time

// Part of a sensor's clock, for one trial and its lead-in. Both of the points' times rise.
pub type SensorClock { points: List<ClockPoint> }
  claim @points.size > 0
  claim every i in 0..@points.size {
    every j in i + 1..@points.size { is_before(@points[i], @points[j]) }
  }

fn is_before(a: ClockPoint, b: ClockPoint) -> Bool { a.game < b.game and a.sensor < b.sensor }

pub type Alignment = aligned(SensorClock) | unknown | conflicting

// Only the points in a trial and the nearest on each side count, so that a wrong marker holds up
// just the trials next to it. `points` is sorted, and has no repeats.
pub fn align(points: [ClockPoint], start: Edge, stop: Time) -> Alignment {
  claim if points.is_sorted() and result is :aligned(clock) { clock.surrounds(points, start, stop) }

  if points.is_empty() { return :unknown }
  low = points[max(points.partition_point(point => point.game <= start) - 1, 0)].game
  high = points[min(points.partition_point(point => point.game < stop), points.size - 1)].game
  first = points.partition_point(point => point.game < low)
  nearby = points[first..points.partition_point(point => point.game <= high)]
  if nearby.is_empty() { panic("the points are sorted") }
  for i in 1..nearby.size {
    if not is_before(nearby[i - 1], nearby[i]) { return :conflicting }
  }

  :aligned(SensorClock { points: nearby })
}

// The clock has an unbroken run of the points, which reaches both of these times if any point does.
spec fn SensorClock.surrounds(self, points: [ClockPoint], start: Int, stop: Int) -> Bool {
  (low, high) = (@points[0].game, @points[@points.size - 1].game)
  (every point in @points { points.has(point) }) and every point in points {
    @points.has(point) or point.game < low <= start or stop <= high < point.game
  }
}

pub fn SensorClock.game_time(self, time: Time) -> Int {
  next = @points.partition_point(point => point.sensor <= time)
  if next == 0 { return @points[0].game + (time - @points[0].sensor) }
  a = @points[next - 1]
  b = @points.get(next) else return a.game + (time - a.sensor)
  a.game + Int(i128(time - a.sensor) * (b.game - a.game) / (b.sensor - a.sensor))
}

// Returns the earliest sensor time that's at or after this game time.
pub fn SensorClock.sensor_time(self, time: Edge) -> Int {
  next = @points.partition_point(point => point.game <= time)
  if next == 0 { return @points[0].sensor + (time - @points[0].game) }
  a = @points[next - 1]
  b = @points.get(next) else return a.sensor + (time - a.game)
  length = b.game - a.game
  a.sensor + Int((i128(time - a.game) * (b.sensor - a.sensor) + length - 1) / length)
}

// Whatever a sensor writes after it has passed a game time is no earlier than that time, and all
// that it wrote before is earlier. So rounding never moves a sample across a trial's edge.
pub proof fn edges_agree(clock: SensorClock, sample: Time, edge: Edge) {
  claim (clock.game_time(sample) >= edge) == (sample >= clock.sensor_time(edge))
}

// However a clock drifts, aligning never puts a later sample before an earlier one.
pub proof fn keeps_order(clock: SensorClock, earlier: Time, later: Time) {
  require earlier <= later

  claim clock.game_time(earlier) <= clock.game_time(later)
}

// The markers that a lead-in adds to a clock move neither the trial's edges nor its samples.
pub proof fn lead_in_moves_nothing(
  points: [ClockPoint],
  from: Edge,
  start: Time,
  stop: Time,
  wide: SensorClock,
  own: SensorClock,
  sample: Time,
) {
  require points.is_sorted() and from <= start < stop
  require align(points, from, stop) == :aligned(wide)
    and align(points, start, stop) == :aligned(own)

  claim wide.sensor_time(start) == own.sensor_time(start)
  claim wide.sensor_time(stop) == own.sensor_time(stop)
  claim if start <= own.game_time(sample) < stop { wide.game_time(sample) == own.game_time(sample) }

  same_sensor_time(points, start, own, wide)
  same_sensor_time(points, stop, own, wide)
  if start <= own.game_time(sample) < stop { same_game_time(points, sample, own, wide) }
}

proof fn same_sensor_time(points: [ClockPoint], edge: Time, a: SensorClock, b: SensorClock) {
  require a.surrounds(points, edge, edge) and b.surrounds(points, edge, edge)

  claim a.sensor_time(edge) == b.sensor_time(edge)

  i = a.points.partition_point(point => point.game <= edge)
  j = b.points.partition_point(point => point.game <= edge)
  same_neighbors(points, edge, edge, a, i, b, j)
}

proof fn same_game_time(points: [ClockPoint], sample: Time, a: SensorClock, b: SensorClock) {
  require a.surrounds(points, a.game_time(sample), a.game_time(sample) + 1)
  require b.surrounds(points, a.game_time(sample), a.game_time(sample) + 1)

  claim a.game_time(sample) == b.game_time(sample)

  time = a.game_time(sample)
  i = a.points.partition_point(point => point.sensor <= sample)
  j = b.points.partition_point(point => point.game <= time)
  same_neighbors(points, time, time + 1, a, i, b, j)
}

// `next` is where the clock's points pass this game time.
spec fn SensorClock.passes_at(self, next: Int, time: Int) -> Bool {
  0 <= next <= @points.size
    and (next == 0 or @points[next - 1].game <= time)
    and (next == @points.size or time < @points[next].game)
}

proof fn same_neighbors(
  points: [ClockPoint],
  time: Int,
  to: Int,
  a: SensorClock,
  i: Int,
  b: SensorClock,
  j: Int,
) {
  require time <= to and a.surrounds(points, time, to) and b.surrounds(points, time, to)
  require a.passes_at(i, time) and b.passes_at(j, time)

  claim (i == 0) == (j == 0)
  claim if i > 0 and j > 0 { a.points[i - 1] == b.points[j - 1] }
  claim if i == 0 or a.points[i - 1].game < to { a.points.get(i) == b.points.get(j) }
}
