// trialcut SESSION OUT --sensor NAME... [--max-gap [NAME=]DURATION]...
//   [--join STEP [--columns NAME=A,B]...] [--lead-in DURATION] [--once]
import cli
import io
import sockets
import tasks
import ./cutter { Cutter }
import ./lead_ins { LeadInLength }
import ./output { Output }
import ./sensor_options { Columns, JoinStep, MaxGap }
import ./session_memory
import ./shelves { Shelves }
import ./units { Name }
import ./watch

// Nothing gets around the claims on how a trial is cut and saved.
claim never uses Shelves.publish except [Cutter.cut]
claim never uses Shelves.replace except [Shelves.publish]

// Cuts the sensors' logs in SESSION into trials, by SESSION/markers.txt, and saves them in OUT.
data Options {
  session: cli.File,
  out: cli.File,
  sensors: Sensors,  // a sensor that trials wait for, whose log is SESSION/NAME.log
  max_gaps: List<MaxGap>,  // the longest silence that isn't a gap (100ms by default), or NAME's own
  join: JoinStep?,  // add a table of all the sensors to each trial, with a row for every STEP
  columns: List<Columns>,  // what the table calls a sensor's first values
  // also keep the samples from this long before each trial. The last counts
  lead_ins: List<LeadInLength>,
  once: Bool,  // cut what's ready and exit, with 3 if a trial is still waiting
}

Options is cli.Cli {
  session as "SESSION"
  out as "OUT"
  sensors as "--sensor NAME"
  max_gaps as "--max-gap [NAME=]DURATION"
  join as "--join STEP"
  columns as "--columns NAME=A,B"
  lead_ins as "--lead-in DURATION"
}

type Sensors = List<Name> where it.size > 0

fn refuse(message: LogLine) -> u8 { cli.report(cli.invalid("trialcut", message)) }

fn run(options: Options) -> u8 {
  (session, out_path) = (options.session.path(), options.out.path())

  // Their order on the command line mustn't change a trial's note.
  var sensors: List<Name> = options.sensors.sorted()
  sensors.dedup()
  limits = sensor_options.gap_limits(options.max_gaps, sensors) catch e { return refuse(e.message) }
  join = sensor_options.table_layout(options.join, options.columns, sensors) catch e {
    return refuse(e.message)
  }

  // This comes first, so that a mistyped session leaves no output folder.
  session_folder = io.Folder.open_to_read(session)
  if io.exists(out_path) and io.is_within(session, out_path) {
    return refuse("SESSION can't be OUT, or inside it")
  }

  out = Output.open(out_path, io.real_path(session)) catch e {
    place = out_path.display()
    return match e {
      output.InUse(_) => io.report(1, "trialcut: another trialcut is using {place}")
      session_memory.OtherSession(_) => io.report(
        1,
        "trialcut: {place} is another session's. If this one has just moved, remove session.txt there",
      )
      else => fail e
    }
  }

  var trials =
    Cutter.new(session, session_folder, out, sensors, limits, join, options.lead_ins.last())
  if options.once { return trials.catch_up().exit_code }
  watch.run(session, edit trials)
  0
}

fn main() -> u8 {
  options = cli.read<Options>("trialcut") catch e { return cli.report(e) }

  // A signal cancels the work, which then removes the draft of any trial that it's saving.
  (exit_code, received) = sockets.until_signal([:int, :term, :hup], 5s, () => {
    run(options) catch e {
      if tasks.is_canceled() { 1 } else { io.report(1, "trialcut: {e}") }
    }
  })

  if received is some(signal) { Signals.exit_with_signal(signal) }
  exit_code
}
