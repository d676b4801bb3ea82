import ./progress

const walk = "s start walk 10\ne stop walk 20\nw clock wrist 0 1000\n"
const ankle_clock = "a clock ankle 0 0\n"

// Returns what the trial is waiting for, or "nothing".
fn waits_for(contents: Str, reached: [(Name, Time)]) -> Text {
  progress.having_reached(reached)
      .judge(recipe(markers.parse(contents), "walk", ["ankle", "wrist"]))
      .check_ready() catch wait {
    return wait.reason()
  }

  "nothing"
}

test "a trial waits until every sensor has a sample at or after its stop" {
  contents = walk + ankle_clock
  expect waits_for(contents, []) == "ankle, wrist to pass its end"
  expect waits_for(contents, [("ankle", 20), ("wrist", 1019)]) == "wrist to pass its end"
  expect waits_for(contents, [("ankle", 20), ("wrist", 1020)]) == "nothing"
}

test "a trial waits for its markers" {
  reached: List<(Name, Time)> = [("ankle", 5000), ("wrist", 5000)]
  expect waits_for("s start walk 10\n", reached) == "a stop marker"
  expect waits_for(walk, reached) == "a clock marker for ankle"
  expect waits_for(walk + ankle_clock + "b clock ankle 15 0\n", reached)
    == "the clock markers for ankle to agree"
}

test "a trial doesn't wait for a sensor that's absent at its stop, or for that sensor's clock" {
  absence = each("0", "20", "10 20", "15 99")
  expect waits_for("{walk}{each("", ankle_clock)}x absent ankle {absence}\n", [("wrist", 1020)])
    == "nothing"
}

test "an absence at another time excuses nothing" {
  absence = each("21", "0 19")
  expect waits_for("{walk}{ankle_clock}x absent ankle {absence}\n", [("wrist", 1020)])
    == "ankle to pass its end"
}

test "clock markers may come in any order, and twice" {
  first = markers.parse("{walk}x clock wrist 30 1031\n")
  second = markers.parse("x clock wrist 30 1031\n{walk}y clock wrist 0 1000\n")
  expect recipe(first, "walk", ["wrist"]) == recipe(second, "walk", ["wrist"])
}

fn with_lead_in(contents: Str, length: LeadInLength) -> Recipe {
  recipe(markers.parse(contents), "walk", ["wrist"], length)
}

test "a lead-in is placed by the clock markers around it, and no pause takes from it" {
  made = with_lead_in("{walk}x clock wrist 10 1100\np pause walk 0\nr resume walk 15\n", 4us)
  time = each(1050..1120)
  expect made.includes("wrist", time) == (1060 <= time < 1100 or 1105 <= time < 1110)
}

test "clock markers that disagree hold up a trial just if its lead-in reaches between them" {
  contents = "{walk}x clock wrist 5 900\n"
  expect with_lead_in(contents, 5us).lead_in == LeadIn { from: 5, start: 10 }
  expect with_lead_in(contents, 6us) fails :agreeing_clock("wrist")
}
