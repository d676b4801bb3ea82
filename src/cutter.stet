// Brings the output folder up to date with a session's markers and logs.
import error
import io
import tasks
import ./cuts { Cut, SensorNote }
import ./logs { Logs, Rotating }
import ./markers { Markers }
import ./output { Output }
import ./recipes { Recipe, Wait }
import ./units { Name }
import ./warnings { warn }

const markers_file = "markers.txt"

// How many times to start again because logs rotated while a trial was being read.
const max_attempts = 20

// How a round went. When trials differ, the worst counts.
pub table Outcome | exit_code: u8 {
  all_cut         | 0
  waiting         | 3
  failed          | 1
}

fn worst(a: Outcome, b: Outcome) -> Outcome {
  if Int(a) >= Int(b) { a } else { b }
}

pub type Cutter {
  session: Path,
  sensors: List<Name>,
  max_gap: Size,
  logs: Logs,
  out: Output,
  // What was last said about each trial, so that only changes are reported.
  states: Map<Name, Text> = Map(),
  reported_lines: List<Int> = [],
}

pub fn Cutter.new(session: Path, take out: Output, sensors: [Name], max_gap: Size) -> Cutter {
  Cutter { session, sensors, max_gap, logs: Logs.new(session, sensors), out }
}

pub fn Cutter.catch_up(edit self) -> Outcome {
  for _ in 0..max_attempts {
    return @round() catch Rotating {} { continue }
  }

  fail error.other("the logs are rotating faster than they can be read")
}

fn Cutter.round(edit self) -> Outcome {
  reached = @logs.refresh()
  given = @read_markers()
  var outcome: Outcome = if given.damaged_lines.is_empty() { :all_cut } else { :failed }
  for trial, _ in given.trials {
    // One trial's failure doesn't hold up the others.
    updated = @update(trial, given, reached) catch e {
      if e is Rotating(_) or tasks.is_canceled() { fail e }
      state = "can't be cut: {e}"
      if @enter(trial, state) { warn("{trial}: {state}") }
      :failed
    }

    outcome = worst(outcome, updated)
  }

  outcome
}

fn Cutter.read_markers(edit self) -> Markers {
  contents = io.read("{@session}/{markers_file}") catch io.Error { reason: :missing, .. } { [] }
  given = markers.parse(contents)
  reported = Set.of(replace(edit @reported_lines, given.damaged_lines))
  for line in given.damaged_lines {
    if not reported.has(line) {
      warn("{markers_file}, line {line}: this isn't a marker, so it's skipped")
    }
  }

  given
}

fn Cutter.update(edit self, trial: Name, given: Markers, reached: Map<Name, Int>) -> Outcome {
  if given.trials[trial].is_empty() {
    @withdraw(trial, "retracted")
    return :all_cut
  }

  @cut(trial, recipes.recipe(given, trial, @sensors), reached) catch Wait(wait) {
    @withdraw(trial, "waiting for {wait.reason()}")
    return :waiting
  }

  :all_cut
}

fn Cutter.cut(edit self, trial: Name, recipe: Recipe, reached: Map<Name, Int>) {
  loop {
    cut = @gather(trial, recipe, reached) catch output.Damaged(found) {
      path = @out.set_aside(trial, found)
      warn("{trial}: its files have been changed, so they were moved to {path}")
      continue
    }

    is_new = @out.publish(cut)
    status = cut.note.status.name
    if @enter(trial, status) or is_new {
      Console.print("{trial}: {if is_new { "cut" } else { "unchanged" }}, {status}")
    }

    return
  }
}

// The trial's last cut counts as one more log, so that deleting old logs takes nothing from it.
fn Cutter.gather(edit self, trial: Name, recipe: Recipe, reached: Map<Name, Int>) -> Cut {
  last = @out.last_cut(trial)
  var known = reached
  for noted in last?.note.sensors else [] {
    check_is_kept(noted, recipe)
    if noted.end is :passed(time) {
      known[noted.sensor] = max(known.get(noted.sensor) else time, time)
    }
  }

  cuts.cut(trial, recipe, known, @max_gap, (sensor, from, to) => {
    var found = @logs.find(sensor, from, to)
    if last is some(saved) { found.append(@out.saved_samples(saved, sensor)) }
    found
  })
}

// Refuses a recipe that would drop all of a sensor's samples.
fn check_is_kept(noted: SensorNote, recipe: Recipe) {
  if noted.samples == 0 { return }
  source = recipe.sources.first_where(each => each.sensor == noted.sensor)
    else fail error.other("it has samples from {noted.sensor}, which no --sensor names")
  if source.clock is none { fail Wait.clock(noted.sensor) }
}

fn Cutter.withdraw(edit self, trial: Name, state: Str) {
  if @out.withdraw(trial) { Console.print("{trial}: moved to outdated/") }
  if @enter(trial, state) { Console.print("{trial}: {state}") }
}

// Returns false if the trial was already in this state.
fn Cutter.enter(edit self, trial: Name, state: Str) -> Bool {
  if @states.get(trial) == state { return false }
  @states[trial] = state
  true
}
