// Judges how far each sensor has got with a trial. The rest of the program goes by the `Standing`
// that it's given here, and not by the times behind it.
import ./cuts { Note }
import ./logs { FurthestEnds }
import ./places { Places }
import ./plans { Plan }
import ./recipes { Recipe, Sensor, Wait }
import ./units { Name, Time }

// Where a sensor is, as far as one trial goes.
pub type Standing =
  | behind       // Nothing shows that it has reached the stop.
  | during       // It's still writing the trial, so any later time that it wrote was garbled.
  | passed(Int)  // It has passed the stop, which is this time on its own clock.

// What one round knows of the sensors.
pub type Progress { log_ends: FurthestEnds, earlier_places: Places, places: Places }

// `earlier_places` are from before the logs were read, and `places` from afterward.
pub fn Progress.new(
  take log_ends: FurthestEnds,
  take earlier_places: Places,
  take places: Places,
) -> Progress {
  Progress { log_ends, earlier_places, places }
}

// The sensor has got this far, and the logs have been read since. A place that's new in this round
// wouldn't do, since a rotation may have hidden the samples before it.
fn Progress.reached(self, sensor: Name) -> Time? {
  claim if @log_ends.has(sensor) {
    result == @log_ends.get(sensor)
  } else {
    result == @earlier_places.sensors.get(sensor)?.log.last
  }

  @log_ends.get(sensor) else @earlier_places.sensors.get(sensor)?.time()
}

// The time that the sensor wrote last, if that's sure.
fn Progress.sure_place(self, sensor: Name) -> Time? {
  claim if @places.sensors.get(sensor) is some(known) and known.is_sure {
    result == known.log.last
  } else {
    result is none
  }

  place = try @places.sensors.get(sensor)
  if place.is_sure { place.time() } else { none }
}

fn Progress.standing(self, sensor: Sensor, plan: Plan) -> Standing {
  claim @is_standing(result, sensor, plan)

  clock = sensor.clock else return :behind
  if sensor.is_during(plan, @sure_place(sensor.name)) { return :during }
  if not sensor.has_passed(plan.stop, @reached(sensor.name)) { return :behind }
  :passed(clock.sensor_time(plan.stop))
}

spec fn Progress.is_standing(self, standing: Standing, sensor: Sensor, plan: Plan) -> Bool {
  is_during = sensor.is_during(plan, @sure_place(sensor.name))
  reached = @reached(sensor.name)
  match standing {
    :behind => not is_during and not sensor.has_passed(plan.stop, reached)
    :during => is_during
    // The stop goes in the note, which a later cut trusts, so it mustn't be ahead of the sensor.
    :passed(stop) => not is_during
      and sensor.has_passed(plan.stop, reached)
      and sensor.has_passed(plan.stop, stop)
      and reached is some(time)
      and stop <= time
  }
}

// All that decides a trial's contents, apart from its samples. Each sensor has a standing.
pub type Inputs { pub readonly recipe: Recipe, pub readonly standings: List<Standing> }
  claim @standings.size == @recipe.sensors.size

pub fn Progress.judge(self, take recipe: Recipe) -> Inputs {
  claim result.recipe == old recipe
  claim every i, sensor in result.recipe.sensors {
    @is_standing(result.standings[i], sensor, result.recipe.plan)
  }

  standings = recipe.sensors.map(sensor => @standing(sensor, recipe.plan))
  Inputs { recipe, standings }
}

// A sensor that seems to be behind has still passed if the trial's last note says so.
pub fn Inputs.with_note(self, note: Note) -> Inputs {
  claim result.recipe == @recipe
  claim every i, sensor in @recipe.sensors {
    if @standings[i] == :behind
        and sensor.clock is some(clock)
        and note.shows_passed(sensor.name, clock.sensor_time(@recipe.plan.stop)) {
      result.standings[i] is :passed(time) and time == clock.sensor_time(@recipe.plan.stop)
    } else {
      result.standings[i] == @standings[i]
    }
  }

  standings = List.filled_by(@standings.size, at => {
    (sensor, standing) = (@recipe.sensors[at], @standings[at])
    stop = sensor.clock?.sensor_time(@recipe.plan.stop) else return standing
    if standing == :behind and note.has_passed(sensor.name, stop) {
      :passed(stop)
    } else {
      standing
    }
  })

  Inputs { recipe: @recipe, standings }
}

// Fails unless every sensor has passed the trial's end or been declared absent.
pub fn Inputs.check_ready(self) {
  claim succeeds
    == every i, sensor in @recipe.sensors { sensor.is_absent or @standings[i] is :passed(_) }

  var lagging = List<Name>()
  for at, sensor in @recipe.sensors {
    if not sensor.is_absent and @standings[at] is not :passed(_) { lagging.push(sensor.name) }
  }

  if not lagging.is_empty() { fail Wait.lagging(lagging) }
}

// Whether a trial that was cut from these inputs would be the same now. Its note keeps a sensor's
// passing, so it doesn't matter if the sensor then seems to be behind, as after a garbled time.
pub fn Inputs.still_hold(self, now: Inputs) -> Bool {
  if @recipe != now.recipe { return false }
  for at, standing in now.standings {
    if standing != @standings[at] and (@standings[at], standing) is not (:passed(_), :behind) {
      return false
    }
  }

  true
}
