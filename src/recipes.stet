// Works out from the markers what a trial is made from.
import ./clocks { Edge, SensorClock }
import ./lead_ins { LeadIn, LeadInLength }
import ./log_index { Extent }
import ./markers { Markers }
import ./plans { Plan, Unplanned }
import ./units { Name, Time }

// All that the markers say about one trial.
pub type Recipe {
  pub readonly plan: Plan,
  pub readonly lead_in: LeadIn?,
  pub readonly sensors: List<Sensor>,
  from: Edge,  // where the lead-in begins, or else the trial
}
  // Otherwise one sensor's file would replace another's.
  claim units.are_distinct(@sensors.map(each => each.name))

// Only an absent sensor can be without a clock, and then none of its samples can be placed.
pub data Sensor { name: Name, clock: SensorClock?, is_absent: Bool }

// What a trial is waiting for.
pub type Wait =
  | markers(Unplanned)
  | clock(Name)
  | agreeing_clock(Name)
  | lagging(List<Name>)
  | agreeing_samples(Name)

pub fn Wait.reason(self) -> Text {
  match self {
    :markers(unplanned) => unplanned.reason
    :clock(sensor) => "a clock marker for {sensor}"
    :agreeing_clock(sensor) => "the clock markers for {sensor} to agree"
    :lagging(sensors) => "{sensors.map(name => Text(name)).join(", ")} to pass its end"
    :agreeing_samples(sensor) => "the samples from {sensor} to agree"
  }
}

pub fn recipe(
  given: Markers,
  trial: Name,
  sensors: [Name],
  lead_in_length: LeadInLength? = none,
) -> Recipe {
  require given.trials.has(trial)
  proved require units.are_distinct(sensors)

  claim if succeeds { result.sensors.map(each => each.name) == sensors }
  claim if succeeds {
    every each in result.sensors {
      if each.is_absent { is_declared_absent(given, each.name, result.plan.stop) }
    }
  }

  claim if succeeds {
    if lead_in_length is some(length) {
      result.lead_in is some(lead_in)
        and lead_in.start == result.plan.start
        and lead_in.from == result.plan.start - length.micros()
    } else {
      result.lead_in is none
    }
  }

  plan = plans.plan(given.trials[trial]) catch e { fail Wait.markers(e) }
  lead_in = lead_in_length.map(length => LeadIn.new(plan.start, length))
  from = lead_in?.from else plan.start
  Recipe {
    plan,
    lead_in,
    from,
    sensors: sensors.map(sensor => sensor_for(given, sensor, from, plan.stop)),
  }
}

spec fn is_declared_absent(given: Markers, sensor: Name, time: Int) -> Bool {
  given.absences.get(sensor) is some(absences)
    and any absence in absences { absence.from <= time <= absence.through }
}

fn sensor_for(given: Markers, name: Name, from: Edge, stop: Time) -> Sensor {
  claim if succeeds { result.name == name }
  claim if succeeds and result.is_absent { is_declared_absent(given, name, stop) }

  // Only the stop matters. A sensor that's back by then is still expected to pass it.
  is_absent =
    given.absences.get(name) is some(absences) and absences.any(absence => absence.has(stop))
  match clocks.align(given.clocks.get(name) else [], from, stop) {
    :aligned(clock) => Sensor { name, clock, is_absent }
    :unknown if is_absent => Sensor { name, clock: none, is_absent }
    :unknown => fail Wait.clock(name)
    :conflicting => fail Wait.agreeing_clock(name)
  }
}

// Whether a sensor that has reached this time on its own clock has passed the stop.
pub fn Sensor.has_passed(self, stop: Time, reached: Int?) -> Bool {
  // Nothing that the sensor goes on to write can come before the stop.
  claim if result {
    @clock is some(clock) and reached is some(time) and every later: Time {
      if later >= time { clock.game_time(later) >= stop }
    }
  }

  // One sample at or after the stop is enough.
  claim every time: Time {
    if reached == time and @clock is some(clock) and clock.game_time(time) >= stop { result }
  }

  clock = @clock else return false

  // The claims are about game times, and the test below is on the sensor's clock.
  prove every time: Time {
    (clock.game_time(time) >= stop) == (time >= clock.sensor_time(stop))
  } by {
    // Rounding never moves a sample across the stop.
    clocks.edges_agree(clock, time, stop)
  }

  reached is some(time) and time >= clock.sensor_time(stop)
}

// Whether this time on the sensor's clock is between the trial's start and its stop.
pub fn Sensor.is_during(self, plan: Plan, time: Time?) -> Bool {
  @clock is some(clock) and time is some(own) and plan.start <= clock.game_time(own) < plan.stop
}

// Whether any of these ranges of the sensors' own times reaches into the trial or its lead-in.
pub fn Recipe.is_affected_by(self, changes: Map<Name, List<Extent>>) -> Bool {
  @sensors.any(sensor => {
    clock = sensor.clock else return false
    changed = changes.get(sensor.name) else return false
    (from, to) = (clock.sensor_time(@from), clock.sensor_time(@plan.stop))
    changed.any(times => times.overlaps(from, to))
  })
}

// Whether the trial or its lead-in has a place for a sample at this time on the sensor's clock.
pub fn Recipe.includes(self, sensor: Name, time: Time) -> Bool {
  @sensors.any(each => {
    each.name == sensor and each.clock is some(clock) and @has_place(clock.game_time(time))
  })
}

fn Recipe.has_place(self, game_time: Int) -> Bool {
  // These are the times that a cut saves, so every other saved sample has to be a spare or in a
  // log.
  claim result
    == (@plan.is_playing(game_time)
      or (@lead_in is some(before) and before.from <= game_time < before.start))

  @plan.includes(game_time) or (@lead_in is some(lead_in) and lead_in.includes(game_time))
}
