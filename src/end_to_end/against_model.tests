// The running watcher has to agree with the model, in generated sessions and in some chosen ones.
import random
import server/scenarios
import ../model { Sensor, Trial }
import ./model_driver { Few, OddValues, Step, compare_with_model, opening }

type Steps = List<Step> where it.size <= 25

test "after every step, the watcher's trials are the model's" (steps: Steps) with scenarios {
  set_time_limit(120s)
  compare_with_model(steps)
}

// The larger shifts make two markers disagree.
test "the watcher follows the model as one of several clock markers is corrected" with scenarios {
  set_time_limit(120s)
  original = each(opening.filter(step => step is :set_clock(:wrist, _, _, _)))
  :set_clock(sensor, slot, game, _) = original else panic("it's a clock marker")
  var steps = List.filled(each(0, 1), Step.set_lead_in(12))
  steps.append(List.filled(each(0, 2), Step.delete_oldest_log(sensor)))
  for ahead in -6..=6 { steps.push(:set_clock(sensor, slot, game, ahead)) }
  for moved in 0..=30 { steps.push(:set_clock(sensor, slot, moved, 1)) }
  steps.extend([:retract_clock(sensor, slot), original])
  compare_with_model(steps)
}

test "the watcher follows the model as an absence ends around a trial's stop" with scenarios {
  var steps = List<Step>()
  for from in 25..=28 {
    for length in 0..=2 { steps.push(:declare_absent(:wrist, 0, from, length)) }
  }

  compare_with_model([Step.declare_absent(:wrist, 1, 0, 20)] + steps)
}

// The wrist was last seen at 25, in game time.
test "the watcher follows the model as a stop is moved after the logs are gone" with scenarios {
  var steps = List.filled(2, Step.delete_oldest_log(:wrist))
  if each(false, true) { steps.push(:declare_absent(:wrist, 0, 0, none)) }
  for stop in [13, 12, 13, 14, 12, 11, 12, 25, 26, 12] {
    steps.extend([:mark(:walk, :stop, 0, stop), :kill])
  }

  compare_with_model(steps + [:write(:wrist, 1, 1)])
}

// Markers that are drawn freely soon leave every trial waiting. These stay near the opening's.
fn likely_step(edit rng: random.Rng) -> Step {
  sensor = Sensor.all[rng.below(2)]
  shift = rng.below(5) - 2
  match (rng.below(24), opening[rng.below(opening.size)]) {
    (0, _) => :copy_and_empty_log(sensor)
    (1, _) => :delete_oldest_log(sensor)
    (2 | 3, _) => :declare_absent(sensor, 0, rng.below(31), rng.below(20))
    (4, _) => :kill
    (5, :mark(trial, kind, slot, _)) => :retract(trial, kind, slot)
    (5..=8, :set_clock(owner, slot, _, _)) => :retract_clock(owner, slot)
    (_, :mark(trial, kind, slot, time)) => :mark(trial, kind, slot, max(time + shift, 0))
    (_, :set_clock(owner, slot, game, ahead)) => :set_clock(owner, slot, game, ahead + shift)
    (5..=16, _) => :rename_log(sensor)
    else => :write(sensor, 1, rng.below(3) + 1)
  }
}

test "the watcher follows the model through a long session of corrections" (seed: u64)
    with scenarios {
  set_time_limit(120s)
  var rng = random.new(seed)
  compare_with_model(List.filled_by(40, _ => likely_step(edit rng)))
}

test "the watcher follows the model through corrections after all the logs are gone" (seed: u64)
    with scenarios {
  set_time_limit(120s)
  var rng = random.new(seed)
  var steps = Sensor.all.flat_map(sensor => List.filled(2, Step.delete_oldest_log(sensor)))
  while steps.size < 25 {
    step = likely_step(edit rng)
    if step is not :write(_, _, _) { steps.push(step) }
  }

  compare_with_model(steps)
}

// The sensor logs the times of several trials again, and may get a new log first.
fn reboot(edit rng: random.Rng, sensor: Sensor) -> List<Step> {
  var steps: List<Step> = [:restart_clock(sensor, rng.below(12))]
  if rng.below(3) > 0 { steps.push(:rename_log(sensor)) }
  steps + List.filled(rng.below(4) + 1, Step.write(sensor, 4, rng.below(3) + 1))
}

fn steps_with_reboots(seed: u64) -> List<Step> {
  var rng = random.new(seed), steps = List<Step>()
  while steps.size < 30 {
    sensor = Sensor.all[rng.below(2)]
    match rng.below(10) {
      0 | 1 => steps.append(reboot(edit rng, sensor))
      2 | 3 => steps.push(:empty_log(sensor))
      4 => steps.push(:delete_oldest_log(sensor))
      5 => steps.push(:copy_log(sensor))
      6 => steps.push(:remove_outdated(Trial.all[rng.below(3)]))
      else => steps.push(likely_step(edit rng))
    }
  }

  steps
}

test "the watcher follows the model as sensors reboot, and their logs come and go" (seed: u64)
    with scenarios {
  set_time_limit(120s)
  compare_with_model(steps_with_reboots(seed))
}

test "the watcher follows the model when one write both frees a trial and holds it up"
    with scenarios {
  compare_with_model(steps_with_reboots(631165736))
}

test "the watcher's tables follow the model through corrections and new options" (seed: u64)
    with scenarios {
  set_time_limit(120s)
  var rng = random.new(seed), steps: List<Step> = [:set_join(1)]
  while steps.size < 30 {
    sensor = Sensor.all[rng.below(2)]
    match rng.below(12) {
      0 => steps.push(:set_join(Few.of(rng.below(5))))
      1 | 2 => steps.push(:set_max_gap(sensor, Few.of(rng.below(5))))
      3 => steps.push(:set_columns(sensor, rng.below(4)))
      // The sensors have passed most trials, so it takes a stray line to add to one.
      4..=6 => steps.extend([
        :restart_clock(sensor, rng.below(27)),
        :write_odd(sensor, 0, OddValues.all[rng.below(OddValues.all.size)]),
        :restart_clock(sensor, 30),
        :write(sensor, 1, 4),
      ])
      else => steps.push(likely_step(edit rng))
    }
  }

  compare_with_model(steps)
}

test "the watcher's lead-ins follow the model through corrections, reboots and new lengths" (
  seed: u64,
) with scenarios {
  set_time_limit(120s)
  var rng = random.new(~seed)

  // This lets the hop be cut. Its lead-in can reach back over the other trials and two clock
  // markers.
  var steps: List<Step> = [:write(:wrist, 4, 2), :set_join(2), :set_lead_in(rng.below(30) + 1)]
  for step in steps_with_reboots(seed) {
    steps.push(step)
    match rng.below(12) {
      0 => steps.push(:set_lead_in(0))
      1 | 2 => steps.push(:set_lead_in(rng.below(31)))
      3..=6 => steps.push(likely_step(edit rng))
      else => {}
    }
  }

  compare_with_model(steps)
}
