import ./markers
import ./outlines { Outline }
import ./places { Place }

// These sensors' logs end at these times, and none has a place.
pub fn having_reached(ends: [(Name, Time)]) -> Progress {
  Progress.new(Map.of_pairs(ends), Places {}, Places {})
}

fn w_at(time: Time, is_sure: Bool = true) -> Places {
  log = Outline { first: time, next_to_last: none, last: time, lines: 1, goes_back: false }
  Places {
    sensors: Map.of_pairs([("w", Place { log, time_before: none, overtaken: Set(), is_sure })]),
  }
}

// On w's clock, the trial runs from 110 to 120.
fn standing_of(log_end: Time?, earlier: Places, now: Places) -> Standing {
  given = markers.parse("c clock w 0 100\na start t 10\nb stop t 20\n")
  var ends: FurthestEnds = Map()
  if log_end is some(time) { ends["w"] = time }
  Progress.new(ends, earlier, now).judge(recipes.recipe(given, "t", ["w"])).standings[0]
}

test "a sure place during a trial overrules a log that ends after it" {
  expect standing_of(999, Places {}, w_at(each(110, 119))) == :during
  expect standing_of(999, Places {}, w_at(each(109, 120))) == :passed(120)
  expect standing_of(999, Places {}, w_at(115, is_sure: false)) == :passed(120)
}

test "a place passes a stop only if it's from an earlier round, and no log has a sample" {
  expect standing_of(none, w_at(120), w_at(120)) == :passed(120)
  expect standing_of(none, Places {}, w_at(120)) == :behind
  expect standing_of(50, w_at(120), w_at(120)) == :behind
}
