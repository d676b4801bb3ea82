// Makes the contents of a trial's folder. They depend only on the trial's recipe and its samples,
// so comparing them with the folder shows whether a change has affected the trial.
import json { Json }
import ./clashes { Source }
import ./gaps { Limits }
import ./joins { Layout, Table }
import ./lead_ins { LeadInNote }
import ./progress { Inputs }
import ./recipes { Sensor }
import ./samples { Sample }
import ./plans { Plan }
import ./tracks { SensorNote, Track }
import ./units { Name, Span, Time }

pub const note_file = "note.json"

pub fn samples_file(sensor: Name) -> Text { "{sensor}.csv" }

pub type Status = complete | incomplete

pub data Note {
  trial: Name,
  status: Status,
  start: Time,
  stop: Time,
  pauses: List<Span>,
  max_gap: Size,
  sensors: List<SensorNote>,
  lead_in: Int? = none,
  lead_in_files: List<LeadInNote>? = none,
}

pub Note is Json { is_saved = true }

pub fn Note.lead_in_file(self, sensor: Name) -> LeadInNote? {
  (try @lead_in_files).first_where(each => each.sensor == sensor)
}

// The spares are saved with the files, but aren't part of the trial.
pub data Cut {
  note: Note,
  files: Map<Text, List<u8>>,
  joined: Table?,
  spares: Map<Name, List<Sample>> = Map(),
}

// `find` returns a sensor's samples from one of its own times up to another, in any order.
pub fn cut<E>(
  trial: Name,
  inputs: Inputs,
  limits: Limits,
  join: Layout?,
  find: fn(Name, Int, Int) -> List<Source> fails E | recipes.Wait,
) -> Cut fails E | recipes.Wait | joins.TooManyCells {
  spec recipe = inputs.recipe
  claim if succeeds {
    every i, sensor in recipe.sensors { sensor.is_absent or inputs.standings[i] is :passed(_) }
  }

  claim if succeeds { result.note.sensors.size == recipe.sensors.size }
  claim if succeeds {
    (result.note.status == :complete) == every i, noted in result.note.sensors {
      inputs.standings[i] is :passed(_)
        and noted.gaps.is_empty()
        and (noted.samples > 0 or not recipe.plan.has_play())
    }
  }

  // A later cut trusts these times, so none may be ahead of its sensor.
  claim if succeeds {
    every i, noted in result.note.sensors { tracks.is_ending(noted.end, inputs.standings[i]) }
  }

  claim if succeeds {
    result.note.trial == trial
      and result.note.start == recipe.plan.start
      and result.note.stop == recipe.plan.stop
      and result.note.pauses == recipe.plan.pauses
      and result.note.max_gap == limits.plain
  }

  claim if succeeds { result.files.get(note_file) == result.note.to_json() }

  // Each sensor's file, and its part of the note, are made from what `find` returned for it.
  claim if succeeds {
    every i, sensor in recipe.sensors {
      result.files.get(samples_file(sensor.name)) is some(csv)
        and tracks.is_track(result.note.sensors[i], csv, sensor, recipe.plan, limits)
    }
  }

  // The table is made from the same samples and gaps as those files and the note.
  claim if succeeds { (result.joined is none) == (join is none) }
  claim if succeeds and result.joined is some(joined) {
    joined.plan == recipe.plan
      and joined.joined_tracks().size == recipe.sensors.size
      and every i, track in joined.joined_tracks() {
        track.note == result.note.sensors[i] and is_in_files(track, recipe.sensors[i], result.files)
      }
  }

  // With a lead-in, every sensor has a file for it, and the note gives its length.
  claim if succeeds {
    if recipe.lead_in is some(lead_in) {
      result.note.lead_in is some(length)
        and length == lead_in.start - lead_in.from
        and result.note.lead_in_files is some(noted)
        and noted.size == recipe.sensors.size
        and every i, sensor in recipe.sensors {
          result.files.get(lead_ins.file_name(sensor.name)) is some(csv)
            and lead_in.is_file(noted[i], csv, sensor)
        }
    } else {
      result.note.lead_in is none and result.note.lead_in_files is none
    }
  }

  inputs.check_ready()
  plan = inputs.recipe.plan
  var files = Map<Text, List<u8>>(), sensors = List<SensorNote>(), to_join = List<Track>()
  var lead_in_files = List<LeadInNote>()
  for at, sensor in inputs.recipe.sensors {
    invariant sensors.size == at
    invariant every i, done in sensors { tracks.is_ending(done.end, inputs.standings[i]) }
    invariant every i, done in sensors {
      files.get(samples_file(recipe.sensors[i].name)) is some(saved)
        and tracks.is_track(done, saved, recipe.sensors[i], plan, limits)
    }

    invariant to_join.size == if join is none { 0 } else { at }
    invariant every i, done in to_join {
      done.note == sensors[i] and is_in_files(done, recipe.sensors[i], files)
    }

    invariant lead_in_files.size == if recipe.lead_in is none { 0 } else { at }
    invariant every i, done in lead_in_files {
      files.get(lead_ins.file_name(recipe.sensors[i].name)) is some(saved)
        and recipe.lead_in is some(lead_in)
        and lead_in.is_file(done, saved, recipe.sensors[i])
    }

    (track, csv) = tracks.cut(sensor, plan, inputs.standings[at], limits, find)
    sensors.push(track.note)
    if join is not none { to_join.push(track) }
    files.put(samples_file(sensor.name), csv)
    if inputs.recipe.lead_in is some(lead_in) {
      (noted, rows) = lead_in.cut(sensor, find)
      lead_in_files.push(noted)
      files.put(lead_ins.file_name(sensor.name), rows)
    }
  }

  var note = write_note(trial, plan, limits.plain, sensors)
  if inputs.recipe.lead_in is some(lead_in) {
    note.lead_in = lead_in.length()
    note.lead_in_files = lead_in_files
  }

  files.put(note_file, note.to_json())
  Cut {
    note,
    files,
    joined: if join is some(layout) { Table.new(plan, layout, to_join) } else { none },
  }
}

spec fn is_in_files(track: Track, sensor: Sensor, files: Map<Text, List<u8>>) -> Bool {
  files.get(samples_file(sensor.name)) is some(csv) and track.has_rows_of(csv, sensor)
}

pub spec fn Note.shows_passed(self, sensor: Name, time: Int) -> Bool {
  any noted in @sensors {
    noted.sensor == sensor and noted.end is :passed(end) and time <= end
  }
}

// Whether the sensor had passed this time on its own clock when the note was written.
pub fn Note.has_passed(self, sensor: Name, time: Int) -> Bool {
  claim result == @shows_passed(sensor, time)

  @sensors.any(noted => noted.sensor == sensor and noted.end is :passed(end) and end >= time)
}

fn Note.to_json(self) -> List<u8> { (json.pretty(json.encode(self)) + "\n").into_bytes() }

fn write_note(trial: Name, plan: Plan, max_gap: Size, take sensors: List<SensorNote>) -> Note {
  // A sensor can miss all of the play and have no gap, if each stretch of it is short.
  is_complete = sensors.all(each => {
    each.end is :passed(_) and each.gaps.is_empty() and (each.samples > 0 or not plan.has_play())
  })

  status: Status = if is_complete { :complete } else { :incomplete }
  Note { trial, status, start: plan.start, stop: plan.stop, pauses: plan.pauses, max_gap, sensors }
}
