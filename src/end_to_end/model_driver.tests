// Takes each step of a session both on the disk and in the model, and compares the watcher's output
// with the model's.
import io
import json
import server/scenarios { read_file, start_command, wait, write_file }
import ../model { Absence, Folder, Kind, Reading, Sensor, Session, Slot, Stream, Trial }
import ../main { on_machine }
import ./helpers { append }

pub type Instant = Int where 0 <= it <= 30

pub type Few = Int where 1 <= it <= 4

pub type Shift = Int where -6 <= it <= 6

pub type UpToThree = Int where 0 <= it <= 3

pub table OddValues | written: Str {
  pair              | "1,2"
  wide              | "1, 2,,4"
  empty             | ","
  quoted            | `"a,b"`
  carriage_return   | "a\rb"
}

pub type Step =
  | write(Sensor, count: Few, spacing: Few)
  | rename_log(Sensor)
  | copy_and_empty_log(Sensor)
  | delete_oldest_log(Sensor)
  | copy_log(Sensor)
  | empty_log(Sensor)
  | restart_clock(Sensor, Instant)
  | remove_outdated(Trial)
  | mark(Trial, Kind, Slot, Instant)
  | retract(Trial, Kind, Slot)
  | set_clock(Sensor, Slot, game: Instant, ahead: Shift)
  | retract_clock(Sensor, Slot)
  | declare_absent(Sensor, Slot, from: Instant, length: Instant?)
  | retract_absence(Sensor, Slot)
  | kill
  | write_odd(Sensor, spacing: UpToThree, values: OddValues)
  | set_join(Few?)
  | set_max_gap(Sensor, Few?)
  | set_columns(Sensor, count: UpToThree)
  | set_lead_in(Instant)  // 0 drops the option

// Renumbers a sensor's rotated logs as logrotate does, and returns the name that this frees.
fn make_room(edit session: Session, sensor: Sensor) -> Path {
  edit logs = session.streams[sensor].logs
  for number in reverse 1..logs.size {
    io.rename("in/{sensor.name}.log.{number}", "in/{sensor.name}.log.{number + 1}")
  }

  logs.push([])
  "in/{sensor.name}.log.1"
}

fn write_sample(edit session: Session, sensor: Sensor, spacing: Int, values: Str) {
  edit stream = session.streams[sensor]
  stream.now += spacing
  stream.last_written = stream.now
  stream.logs[stream.logs.size - 1].push(model.Sample { time: stream.now, values })
  append("{sensor.name}.log", "{stream.now},{values}\n")
}

// Takes a step on the disk and in the model.
fn take_step(edit session: Session, step: Step) {
  match step {
    :write(sensor, count, spacing) => for _ in 0..count {
      values = "{sensor.name}{session.streams[sensor].restarts}"
      write_sample(edit session, sensor, spacing, values)
    }
    :write_odd(sensor, spacing, values) =>
      write_sample(edit session, sensor, spacing, values.written)
    :rename_log(sensor) => {
      io.rename("in/{sensor.name}.log", make_room(edit session, sensor))
      append("{sensor.name}.log", "")
    }
    :copy_and_empty_log(sensor) => {
      io.copy_file("in/{sensor.name}.log", make_room(edit session, sensor))
      io.open_to_write("in/{sensor.name}.log").resize(0)
    }
    :delete_oldest_log(sensor) => {
      if session.streams[sensor].logs.size == 1 { take_step(edit session, :rename_log(sensor)) }
      session.streams[sensor].logs.remove(0)
      io.remove("in/{sensor.name}.log.{session.streams[sensor].logs.size}")
    }
    :copy_log(sensor) => {
      io.copy_file("in/{sensor.name}.log", make_room(edit session, sensor))
      edit logs = session.streams[sensor].logs
      logs[logs.size - 1] = logs[logs.size - 2]
    }
    :empty_log(sensor) => {
      edit logs = session.streams[sensor].logs
      logs[logs.size - 1].clear()
      io.open_to_write("in/{sensor.name}.log").resize(0)
    }
    :restart_clock(sensor, time) => {
      session.streams[sensor].now = time
      session.streams[sensor].restarts += 1
    }
    :remove_outdated(trial) => if session.outdated.swap_remove(trial) is not none {
      session.only_copies.retain((id, _) => id.0 != trial)
      io.remove_tree("out/outdated/{trial.name}")
    }
    :mark(trial, kind, slot, time) => {
      session.marks[(trial, kind, slot)] = time
      append("markers.txt", "{trial.name}-{kind.name}{slot} {kind.name} {trial.name} {time}\n")
    }
    :retract(trial, kind, slot) => {
      session.marks.swap_remove((trial, kind, slot))
      append("markers.txt", "{trial.name}-{kind.name}{slot} retract\n")
    }
    :set_clock(sensor, slot, game, ahead) => {
      session.streams[sensor].readings[slot] = Reading { game, sensor: game + ahead }
      append("markers.txt", "{sensor.name}{slot} clock {sensor.name} {game} {game + ahead}\n")
    }
    :retract_clock(sensor, slot) => {
      session.streams[sensor].readings.swap_remove(slot)
      append("markers.txt", "{sensor.name}{slot} retract\n")
    }
    :declare_absent(sensor, slot, from, length) => {
      through = length.map(span => from + span)
      session.streams[sensor].absences[slot] = Absence { from, through }
      range = if through is some(last) { "{from} {last}" } else { "{from}" }
      append("markers.txt", "{sensor.name}-away{slot} absent {sensor.name} {range}\n")
    }
    :retract_absence(sensor, slot) => {
      session.streams[sensor].absences.swap_remove(slot)
      append("markers.txt", "{sensor.name}-away{slot} retract\n")
    }
    :kill => {}
    :set_lead_in(length) => session.lead_in = if length > 0 { length } else { none }
    :set_join(length) => session.join = length
    :set_max_gap(sensor, limit) => session.streams[sensor].own_max_gap = limit
    :set_columns(sensor, count) => {
      session.streams[sensor].columns = List.filled_by(count, at => "c{at}")
    }
  }
}

fn command_for(session: Session) -> Text {
  var command = "in out --sensor ankle --sensor wrist --max-gap {model.max_gap}us"
  if session.join is some(step) { command.add(" --join {step}us") }
  if session.lead_in is some(length) { command.add(" --lead-in {length}us") }
  for sensor, stream in session.streams {
    if stream.own_max_gap is some(limit) { command.add(" --max-gap {sensor.name}={limit}us") }
    if session.join is not none and not stream.columns.is_empty() {
      command.add(" --columns {sensor.name}={stream.columns.join(",")}")
    }
  }

  command
}

fn saved_folder(shelf: Str, trial: Trial) -> Folder? {
  note = json.decode<model.Note>(try read_file("out/{shelf}/{trial.name}/note.json"))
  files = Map<Sensor, Text>.of(Sensor.all, sensor => {
    (sensor, read_file("out/{shelf}/{trial.name}/{sensor.name}.csv") else "missing")
  })

  var lead_ins = Map<Sensor, Text>()
  for sensor in Sensor.all {
    lead_ins[sensor] = read_file("out/{shelf}/{trial.name}/{sensor.name}.lead-in.csv") else continue
  }

  Folder {
    note,
    files,
    lead_ins,
    joined: read_file("out/{shelf}/{trial.name}/{trial.name}.joined.csv"),
  }
}

fn version_of(trial: Trial) -> io.Stat? { io.stat("out/trials/{trial.name}/note.json") }

// The walk is complete and has two pauses, the run has a gap, and the hop waits for the wrist. The
// wrist's clock runs fast, then slow, then fast.
pub const opening: List<Step> = [
  :write(:ankle, 4, 2),
  :write(:ankle, 3, 2),
  :write(:ankle, 1, 3),
  :write(:ankle, 4, 2),
  :write(:ankle, 4, 2),
  :write(:wrist, 4, 2),
  :write(:wrist, 4, 2),
  :rename_log(:wrist),
  :write(:wrist, 4, 1),
  :write(:wrist, 3, 2),
  :set_clock(:ankle, 0, 0, 1),
  :set_clock(:wrist, 0, 1, 0),
  :set_clock(:wrist, 1, 12, 3),
  :set_clock(:wrist, 2, 20, 0),
  :set_clock(:wrist, 3, 26, 1),
  :mark(:walk, :start, 0, 0),
  :mark(:walk, :pause, 0, 3),
  :mark(:walk, :resume, 0, 4),
  :mark(:walk, :pause, 1, 8),
  :mark(:walk, :resume, 1, 9),
  :mark(:walk, :stop, 0, 12),
  :mark(:run, :start, 0, 11),
  :mark(:run, :stop, 0, 19),
  :mark(:hop, :start, 0, 21),
  :mark(:hop, :stop, 0, 27),
]

// After each step, the output has to be the model's, and a trial that's the same as before mustn't
// have been written again.
pub fn compare_with_model(steps: [Step]) {
  on_machine(() => {
    write_file("in/markers.txt", "")
    var session = Session { streams: Map.of(Sensor.all, sensor => (sensor, Stream {})) }
    for step in opening { take_step(edit session, step) }
    session.catch_up()
    expect session.trials.map((_, folder) => folder.note.status) == ["complete", "incomplete"]
    var watcher = start_command(command_for(session))
    wait(500ms)
    for step in steps {
      (earlier, versions) = (session.trials, Trial.all.map(trial => version_of(trial)))

      // Once a clock has restarted, a cut made halfway through a step can take in samples that
      // clash by its end. The model only sees whole steps, so the watcher mustn't see more.
      restarted = Sensor.all.filter(sensor => session.streams[sensor].restarts > 0)
      if not restarted.is_empty() { watcher.signal(:stop) }
      take_step(edit session, step)
      watcher.signal(:cont)
      if step is :kill | :set_join(_) | :set_max_gap(_, _) | :set_columns(_, _) | :set_lead_in(_) {
        watcher.signal(:kill)
        _ = watcher.wait_for_exit(1s)
        watcher = start_command(command_for(session))
      }

      wait(if step is :remove_outdated(_) { 3s } else { 1s })  // Only a poll sees OUT change.
      session.catch_up()
      for at, trial in Trial.all {
        expect saved_folder("trials", trial) == session.trials.get(trial)
        expect saved_folder("outdated", trial) == session.outdated.get(trial)
        is_unaffected = step is :mark(other, _, _, _) | :retract(other, _, _) and other != trial
        if is_unaffected or session.trials.get(trial) == earlier.get(trial) {
          expect version_of(trial) == versions[at]
        }
      }

      expect watcher.stderr().lines().all(line => {
        line.contains("the time goes back") and restarted.any(sensor => line.contains(sensor.name))
      })
    }
  })
}
