// Makes the contents of a trial's folder. They depend only on the trial's recipe and its samples,
// so comparing them with the folder shows whether a change has affected the trial.
import crc
import json { Json }
import ./gaps
import ./recipes { Recipe, Source }
import ./samples { Sample }
import ./plans { Plan }
import ./units { Name, Span, Time }

pub const note_file = "note.json"

pub fn samples_file(sensor: Name) -> Text { "{sensor}.csv" }

pub type Status = complete | incomplete

// `passed` has the trial's stop, on the sensor's own clock.
pub type Ending = passed(Int) | absent

// `crc32` is the checksum of the sensor's file.
pub data SensorNote { sensor: Name, end: Ending, samples: Size, crc32: u32, gaps: List<Span> }

pub data Note {
  trial: Name,
  status: Status,
  start: Time,
  stop: Time,
  pauses: List<Span>,
  max_gap: Size,
  sensors: List<SensorNote>,
}

pub Note is Json { is_saved = true }

pub data Cut { note: Note, files: Map<Text, List<u8>> }

// `find` returns a sensor's samples from one of its own times up to another, in any order.
pub fn cut<E>(
  trial: Name,
  recipe: Recipe,
  reached: Map<Name, Int>,
  max_gap: Size,
  find: fn(Name, Int, Int) -> List<Sample> fails E | recipes.Wait,
) -> Cut fails E | recipes.Wait {
  claim if succeeds {
    every source in recipe.sources {
      source.is_absent or source.has_passed(recipe.plan.stop, reached.get(source.sensor))
    }
  }

  claim if succeeds { result.note.sensors.size == recipe.sources.size }
  claim if succeeds {
    (result.note.status == :complete) == every i, source in recipe.sources {
      source.has_passed(recipe.plan.stop, reached.get(source.sensor))
        and result.note.sensors[i].gaps.is_empty()
    }
  }

  recipe.check_ready(reached)
  plan = recipe.plan
  var files = Map<Text, List<u8>>(), sensors = List<SensorNote>()
  for at, source in recipe.sources {
    invariant sensors.size == at
    invariant every i, done in sensors {
      (done.end is :passed(_))
        == recipe.sources[i].has_passed(plan.stop, reached.get(recipe.sources[i].sensor))
    }

    var csv = List<u8>(), times = List<Int>(), end = Ending.absent
    if source.clock is some(clock) {
      stop = clock.sensor_time(plan.stop)
      selected =
        samples.select(find(source.sensor, clock.sensor_time(plan.start), stop), clock, plan)
      csv = samples.to_csv(selected, clock)
      times = samples.game_times(selected, clock)
      if source.has_passed(plan.stop, reached.get(source.sensor)) { end = :passed(stop) }
    }

    silences = gaps.in_trial(times, plan, max_gap)
    crc32 = crc.crc32(0, csv)
    sensors.push(SensorNote {
      sensor: source.sensor,
      end,
      samples: times.size,
      crc32,
      gaps: silences,
    })

    files.put(samples_file(source.sensor), csv)
  }

  note = write_note(trial, plan, max_gap, sensors)
  files.put(note_file, (json.pretty(json.encode(note)) + "\n").into_bytes())
  Cut { note, files }
}

fn write_note(trial: Name, plan: Plan, max_gap: Size, take sensors: List<SensorNote>) -> Note {
  is_complete = sensors.all(each => each.end is :passed(_) and each.gaps.is_empty())
  status: Status = if is_complete { :complete } else { :incomplete }
  Note { trial, status, start: plan.start, stop: plan.stop, pauses: plan.pauses, max_gap, sensors }
}
