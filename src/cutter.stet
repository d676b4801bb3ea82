// Brings the output folder up to date with a session's markers and logs.
import error
import io
import tasks
import ./clashes
import ./cuts { Cut }
import ./gaps { Limits }
import ./joins { Layout, TooManyCells }
import ./lead_ins { LeadInLength }
import ./logs { Logs, Rotating }
import ./markers { Markers }
import ./output { Output }
import ./places { Places }
import ./progress { Inputs, Progress }
import ./recipes { Recipe, Sensor, Wait }
import ./reporter { Reporter }
import ./samples { Sample }
import ./session_memory { SessionMemory }
import ./shelves { Damaged, Shelves }
import ./units { Name, Time }
import ./verdicts { Verdict, Verdicts }
import ./warnings { warn }

// How many times to start again because logs rotated while a trial was being read.
const max_rounds = 20

// How a round went. When trials differ, the worst counts.
pub table Outcome | exit_code: u8 {
  all_cut         | 0
  waiting         | 3
  failed          | 1
}

fn worst(a: Outcome, b: Outcome) -> Outcome {
  if Int(a) >= Int(b) { a } else { b }
}

// The session's path no longer leads to the folder that it did at the start.
pub data SessionGone {}

pub SessionGone is Shown {
  fn text(self) -> LogLine { "the session's folder was removed or moved" }
}

pub type Cutter {
  session: Path,
  // It's kept open so that no other folder can be given its inode.
  session_folder: io.Folder,
  sensors: List<Name>,
  limits: Limits,
  join: Layout?,
  lead_in: LeadInLength?,
  logs: Logs,
  places: Places,
  out: Output,
  marker_bytes: List<u8> = [],
  given: Markers = Markers {},
  verdicts: Verdicts = Verdicts.new(),
  reporter: Reporter = Reporter.new(),
}
  claim units.are_distinct(@sensors)

pub fn Cutter.new(
  session: Path,
  take session_folder: io.Folder,
  take out: Output,
  sensors: [Name],
  limits: Limits,
  join: Layout?,
  lead_in: LeadInLength?,
) -> Cutter {
  proved require units.are_distinct(sensors)

  Cutter {
    session,
    session_folder,
    sensors,
    limits,
    join,
    lead_in,
    logs: Logs.new(session, sensors),
    places: out.memory.saved_places,
    out,
  }
}

pub fn Cutter.catch_up(edit self) -> Outcome {
  for _ in 0..max_rounds {
    return @round() catch Rotating {} { continue }
  }

  fail error.other("the logs are rotating faster than they can be read")
}

fn Cutter.round(edit self) -> Outcome {
  // Trials are judged by this round's look at the logs.
  claim before Cutter.gather(_, _, inputs) {
    last Progress.judge returned judged and identical(judged, inputs)
  }

  claim before Progress.judge(used, _) { last Progress.new returned now and identical(now, used) }

  // A place only counts as reached if it's from an earlier round, so the logs have been read since.
  claim before Progress.new(ends, earlier, _) {
    identical(earlier, old @places) and last Logs.refresh returned seen and identical(seen, ends)
  }

  // The places that hold up a trial are the ones that OUT has just been given to remember.
  claim before Progress.new(_, _, current) {
    last Output.accept(_, _, remembered) returned _ and identical(remembered, current)
  }

  // No trial or saved place is touched until this round's markers have been accepted.
  claim before Shelves.publish(_, _) { last Output.accept returned _ }
  claim before Shelves.withdraw(_, _) { last Output.accept returned _ }
  claim before SessionMemory.update(_, _, _, _) {
    last SessionMemory.check_markers returned _ and last Output.prepare returned _
  }

  log_ends = @logs.refresh() catch e {
    // A log that can't be read mustn't hide that the session has been replaced, or what the other
    // logs have shown.
    @check_session()
    @take_stock()
    fail e
  }

  earlier_places = copy @places
  @take_stock()
  progress = Progress.new(log_ends, earlier_places, @places)
  @verdicts.expire(
    @out.shelves().current_trials(),
    @out.shelves().outdated_trials(),
    @logs.take_changed_times(),
  )
  var outcome: Outcome = if @given.damaged_lines.is_empty() { :all_cut } else { :failed }
  for trial in @given.trials.keys() {
    // One trial's failure doesn't hold up the others.
    updated = @update(trial, progress) catch e {
      if e is Rotating(_) or tasks.is_canceled() { fail e }
      @reporter.failed(trial, "{e}")
      :failed
    }

    outcome = worst(outcome, updated)
  }

  // A trial that couldn't be saved has already said why.
  if outcome != :failed { @out.memory.check_saved() }
  outcome
}

// Brings the sensors' places and the markers up to date, and has OUT remember both.
fn Cutter.take_stock(edit self) {
  @places.update(@logs.by_sensor())
  contents = io.read("{@session}/{markers.file_name}") catch io.Error { reason: :missing, .. } {
    []
  }

  // This comes after the reads, since they go by the path.
  @check_session()
  @out.accept(contents, @places)
  if contents != @marker_bytes { @use_markers(contents) }
}

fn Cutter.check_session(self) {
  (some(opened), some(now)) = (@session_folder.stat(), io.stat(@session)) else fail SessionGone {}
  if not now.is_same_file(opened) { fail SessionGone {} }
}

fn Cutter.use_markers(edit self, take contents: List<u8>) {
  reported = Set.of(@given.damaged_lines)
  @given = markers.parse(contents)
  @marker_bytes = contents
  for line in @given.damaged_lines {
    if not reported.has(line) {
      warn("{markers.file_name}, line {line}: this isn't a marker, so it's skipped")
    }
  }
}

fn Cutter.update(edit self, trial: Name, progress: Progress) -> Outcome {
  // A trial that has to wait keeps no folder that could still say "complete".
  claim if succeeds and result == :waiting { Shelves.withdraw(_, trial) returned _ }

  if @given.trials[trial].is_empty() {
    @withdraw(trial, "retracted")
    return :all_cut
  }

  recipe = recipes.recipe(@given, trial, @sensors, @lead_in) catch wait {
    return @act_on(trial, :waiting(wait))
  }

  inputs = progress.judge(recipe)
  verdict = @verdicts.recall(trial, inputs) else @attempt(trial, inputs)
  @act_on(trial, verdict)
}

fn Cutter.act_on(edit self, trial: Name, verdict: Verdict) -> Outcome {
  match verdict {
    :saved => :all_cut
    :waiting(wait) => {
      @withdraw(trial, "waiting for {wait.reason()}")
      :waiting
    }
    :too_many_cells => {
      @reporter.failed(trial, "{TooManyCells {}}")
      :failed
    }
  }
}

fn Cutter.attempt(edit self, trial: Name, take inputs: Inputs) -> Verdict {
  // An attempt that fails may still have replaced the folder.
  @verdicts.forget(trial)
  var verdict = Verdict.saved
  @cut(trial, inputs) catch e {
    verdict = match e {
      Wait(wait) => :waiting(wait)
      TooManyCells(_) => :too_many_cells
      else => fail e
    }
  }

  @verdicts.record(trial, inputs, verdict)
  verdict
}

fn Cutter.cut(edit self, trial: Name, inputs: Inputs) {
  // What's saved is just what `gather` made, so its claims hold of the folder.
  claim before Shelves.publish(_, saved) {
    saved.note.trial == trial and last Cutter.gather returned made and identical(made, saved)
  }

  cut = @gather_past_damage(trial, inputs)
  is_new = @out.shelves().publish(cut)
  @reporter.saved(trial, cut.note.status, is_new)
}

// It may take several tries, since a trial can have both a current folder and an outdated one.
fn Cutter.gather_past_damage(edit self, trial: Name, inputs: Inputs) -> Cut {
  loop {
    return @gather(trial, inputs) catch Damaged(found) {
      path = @out.shelves().set_aside(trial, found)
      warn("{trial}: its files have been changed, so they were moved to {path}")
      continue
    }
  }
}

// The trial's last cut counts as one more log, so that deleting old logs takes nothing from it.
fn Cutter.gather(edit self, trial: Name, inputs: Inputs) -> Cut {
  claim if succeeds {
    last cuts.cut returned made and identical(result, Cut { ..made, spares: result.spares })
  }

  // A sensor that isn't absent has passed the stop, as have all of a complete trial's.
  claim if succeeds {
    every i, sensor in inputs.recipe.sensors {
      (sensor.is_absent and result.note.status == :incomplete)
        or inputs.standings[i] is :passed(_)
        or is_noted_past(sensor, trial, inputs.recipe.plan.stop)
    }
  }

  // Whatever else says so, a trial isn't complete while a sensor's place is during it.
  claim if succeeds and result.note.status == :complete { not inputs.standings.has(:during) }

  recipe = inputs.recipe
  last = @out.shelves().last_cut(trial)
  if last is some(earlier) {
    for noted in earlier.note.sensors {
      has_lead_in = earlier.note.lead_in_file(noted.sensor) is some(file) and file.samples > 0
      if noted.samples > 0 or has_lead_in or @out.shelves().has_spares(earlier, noted.sensor) {
        check_is_kept(noted.sensor, recipe)
      }
    }
  }

  known = if last is some(earlier) { inputs.with_note(earlier.note) } else { inputs }
  var spares = Map<Name, List<Sample>>()
  cut = cuts.cut(trial, known, copy @limits, copy @join, (sensor, from, to) => {
    logged = @logs.find(sensor, from, to)
    var saved = List<Sample>()
    if last is some(earlier) {
      saved = @out.shelves().saved_samples(earlier, sensor)
      spares[sensor] = @find_spares(saved, sensor, recipe)
    }

    // The trial and its lead-in are asked for apart, so each has its own sources.
    clashes.split(logged, saved, time => from <= time < to and recipe.includes(sensor, time))
  })

  Cut { ..cut, spares }
}

fn Cutter.find_spares(edit self, saved: [Sample], sensor: Name, recipe: Recipe) -> List<Sample> {
  // No sample's only copy is destroyed. It's still in the trial, or a spare, or in a log.
  claim if succeeds {
    every sample in saved {
      recipe.includes(sensor, sample.time)
        or result.has(sample)
        or any Logs.find(_, name, _, _) returned found {
          name == sensor and found.flatten().has(sample)
        }
    }
  }

  left_out = saved.filter(sample => not recipe.includes(sensor, sample.time)).sorted()
  if left_out.is_empty() { return [] }
  by_log = @logs.find(sensor, left_out[0].time, left_out[left_out.size - 1].time + 1)
  logged = Set.of(by_log.flatten())
  left_out.filter(sample => not logged.has(sample))
}

// The trial's last note shows that the sensor has passed the stop.
spec fn is_noted_past(sensor: Sensor, trial: Name, stop: Time) -> Bool {
  any Shelves.last_cut(_, name) returned saved {
    name == trial
      and saved is some(earlier)
      and sensor.clock is some(clock)
      and earlier.note.shows_passed(sensor.name, clock.sensor_time(stop))
  }
}

// Refuses a recipe that would drop all of a sensor's samples.
fn check_is_kept(name: Name, recipe: Recipe) {
  sensor = recipe.sensors.first_where(each => each.name == name)
    else fail error.other("it has samples from {name}, which no --sensor names")
  if sensor.clock is none { fail Wait.clock(name) }
}

fn Cutter.withdraw(edit self, trial: Name, state: Str) {
  @verdicts.forget_if_saved(trial)
  was_moved = @out.shelves().withdraw(trial)
  @reporter.withdrawn(trial, state, was_moved)
}
