// Prints a line whenever a trial's state changes.
import ./cuts { Status }
import ./units { Name }
import ./warnings { warn }

// `states` has what was last said about each trial.
pub type Reporter { states: Map<Name, Text> }

pub fn Reporter.new() -> Reporter { Reporter { states: Map() } }

// `is_new` is false if the trial's folder already had this cut.
pub fn Reporter.saved(edit self, trial: Name, status: Status, is_new: Bool) {
  if @enter(trial, status.name) or is_new {
    Console.print("{trial}: {if is_new { "cut" } else { "unchanged" }}, {status.name}")
  }
}

// `was_moved` is false if the trial had no folder to withdraw.
pub fn Reporter.withdrawn(edit self, trial: Name, state: Str, was_moved: Bool) {
  if was_moved { Console.print("{trial}: moved to outdated/") }
  if @enter(trial, state) { Console.print("{trial}: {state}") }
}

pub fn Reporter.failed(edit self, trial: Name, reason: Str) {
  state = "can't be cut: {reason}"
  if @enter(trial, state) { warn("{trial}: {state}") }
}

// Returns false if the trial was already in this state.
fn Reporter.enter(edit self, trial: Name, state: Str) -> Bool {
  if @states.get(trial) == state { return false }
  @states[trial] = state
  true
}
