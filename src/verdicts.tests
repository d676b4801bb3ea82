import ./markers

const clash = Verdict.waiting(:agreeing_samples("w"))

// The trial t runs from 10 to 20, and its lead-in begins at 5.
fn inputs_at(reached: units.Time) -> Inputs {
  given = markers.parse("c clock w 0 0\na start t 10\nb stop t 20\n")
  progress.having_reached([("w", reached)]).judge(recipes.recipe(given, "t", ["w"], 5us))
}

// t has a current folder.
fn recorded(verdict: Verdict) -> Verdicts {
  var known = Verdicts.new()
  known.expire(Set.of(["t"]), Set(), Map())
  known.record("t", inputs_at(20), verdict)
  known
}

test "a verdict lasts until the logs change in the trial or its lead-in" {
  verdict = each(Verdict.saved, clash, Verdict.too_many_cells)
  time = each(4, 5, 19, 20)
  var known = recorded(verdict)
  known.expire(Set.of(["t"]), Set(), Map.of_pairs([("w", [Extent { low: time, high: time }])]))
  expect (known.recall("t", inputs_at(99)) == verdict) == (time is 4 | 20)
}

test "a clash outlasts the move to outdated/, and a saved verdict doesn't" {
  verdict = each(Verdict.saved, clash)
  var known = recorded(verdict)
  if each(false, true) {
    known.forget_if_saved("t")
  } else {
    known.expire(Set(), Set.of(["t"]), Map())
  }

  expect (known.recall("t", inputs_at(20)) is not none) == (verdict == clash)
  known.expire(Set(), Set(), Map())
  expect known.recall("t", inputs_at(20)) is none
}

test "only a saved trial is still skipped once its sensor seems to be behind" {
  expect recorded(:saved).recall("t", inputs_at(0)) == :saved
  expect recorded(each(clash, Verdict.too_many_cells)).recall("t", inputs_at(0)) is none
}

test "a trial that waits for a sensor is looked at in every round" {
  expect recorded(:waiting(:lagging(["w"]))).recall("t", inputs_at(20)) is none
}
