// Keeps each trial's last result, so that a round skips the trials that nothing has changed for.
import ./log_index { Extent }
import ./progress { Inputs }
import ./recipes { Wait }
import ./units { Name }

// How an attempt to cut a trial ended.
pub type Verdict = saved | waiting(Wait) | too_many_cells

type Attempt { inputs: Inputs, verdict: Verdict }

pub type Verdicts {
  attempts: Map<Name, Attempt>,
  // The trials that had a folder, current or outdated, at the last call of `expire`.
  with_folder: Set<Text>,
}

pub fn Verdicts.new() -> Verdicts { Verdicts { attempts: Map(), with_folder: Set() } }

// Returns the trial's last verdict, if it holds for these inputs too.
pub fn Verdicts.recall(self, trial: Name, inputs: Inputs) -> Verdict? {
  last = try @attempts.get(trial)
  holds = if last.verdict is :saved {
    last.inputs.still_hold(inputs)
  } else {
    last.inputs == inputs
  }

  if holds { last.verdict } else { none }
}

pub fn Verdicts.record(edit self, trial: Name, take inputs: Inputs, verdict: Verdict) {
  if verdict.is_costly() { @attempts[trial] = Attempt { inputs, verdict } }
}

// These take reading the trial's samples, and one reboot or a short step can hold up most trials.
fn Verdict.is_costly(self) -> Bool {
  self is :saved | :waiting(:agreeing_samples(_)) | :too_many_cells
}

pub fn Verdicts.forget(edit self, trial: Name) { @attempts.swap_remove(trial) }

// Withdrawing a trial's folder leaves any other verdict true.
pub fn Verdicts.forget_if_saved(edit self, trial: Name) {
  if @attempts.get(trial) is some(last) and last.verdict is :saved { @forget(trial) }
}

// A trial needs another look if its folder has come or gone, or if the logs have gained or lost
// samples for it. A loss can end a clash.
pub fn Verdicts.expire(
  edit self,
  current: Set<Text>,
  outdated: Set<Text>,
  changes: Map<Name, List<Extent>>,
) {
  had_folder = replace(edit @with_folder, outdated.union(current))
  @attempts.retain((trial, last) => {
    has_same_folder = if last.verdict is :saved {
      current.has(trial)
    } else {
      @with_folder.has(trial) == had_folder.has(trial)
    }

    has_same_folder and not last.inputs.recipe.is_affected_by(changes)
  })
}
