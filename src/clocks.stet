// Turns a sensor's times into the game's. Between two clock markers it interpolates, which takes
// out drift. Before the first and after the last, it keeps that marker's offset.
import ./markers { ClockPoint }
import ./units { Time }

// Where a trial or a lead-in begins or ends. A lead-in can begin before any marker's game time.
pub type Edge = Int where -3 * units.max_time <= it <= units.max_time

// Part of a sensor's clock, for one trial and its lead-in. Both of the points' times rise.
pub type SensorClock { points: List<ClockPoint> }
  claim @points.size > 0
  claim every i in 0..@points.size {
    every j in i + 1..@points.size { is_before(@points[i], @points[j]) }
  }

fn is_before(a: ClockPoint, b: ClockPoint) -> Bool { a.game < b.game and a.sensor < b.sensor }

pub type Alignment = aligned(SensorClock) | unknown | conflicting

// Only the points in a trial and the nearest on each side count, so that a wrong marker holds up
// just the trials next to it. `points` is sorted, and has no repeats.
pub fn align(points: [ClockPoint], start: Edge, stop: Time) -> Alignment {
  if points.is_empty() { return :unknown }
  low = points[max(points.partition_point(point => point.game <= start) - 1, 0)].game
  high = points[min(points.partition_point(point => point.game < stop), points.size - 1)].game
  first = points.partition_point(point => point.game < low)
  nearby = points[first..points.partition_point(point => point.game <= high)]
  if nearby.is_empty() { panic("the points are sorted") }
  for i in 1..nearby.size {
    if not is_before(nearby[i - 1], nearby[i]) { return :conflicting }
  }

  :aligned(SensorClock { points: nearby })
}

pub fn SensorClock.game_time(self, time: Time) -> Int {
  next = @points.partition_point(point => point.sensor <= time)
  if next == 0 { return @points[0].game + (time - @points[0].sensor) }
  a = @points[next - 1]
  b = @points.get(next) else return a.game + (time - a.sensor)
  a.game + Int(i128(time - a.sensor) * (b.game - a.game) / (b.sensor - a.sensor))
}

// Returns the earliest sensor time that's at or after this game time.
pub fn SensorClock.sensor_time(self, time: Edge) -> Int {
  next = @points.partition_point(point => point.game <= time)
  if next == 0 { return @points[0].sensor + (time - @points[0].game) }
  a = @points[next - 1]
  b = @points.get(next) else return a.sensor + (time - a.game)
  length = b.game - a.game
  a.sensor + Int((i128(time - a.game) * (b.sensor - a.sensor) + length - 1) / length)
}

// Whatever a sensor writes after it has passed a game time is no earlier than that time, and all
// that it wrote before is earlier. So rounding never moves a sample across a trial's edge.
pub proof fn edges_agree(clock: SensorClock, sample: Time, edge: Edge) {
  claim (clock.game_time(sample) >= edge) == (sample >= clock.sensor_time(edge))
}

// However a clock drifts, aligning never puts a later sample before an earlier one.
pub proof fn keeps_order(clock: SensorClock, earlier: Time, later: Time) {
  require earlier <= later

  claim clock.game_time(earlier) <= clock.game_time(later)
}
