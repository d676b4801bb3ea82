// Reads the options that can differ from sensor to sensor: the gap limits and the table's layout.
import cli
import ./gaps { Limits }
import ./joins { Layout }
import ./units { Name }

// What's wrong with a command line whose options are each well formed.
pub data Misuse { message: LogLine }

// `DURATION`, or `NAME=DURATION` for one sensor.
pub data GapLimit { sensor: Name?, length: Duration }

pub type MaxGap = GapLimit
  where it.length > 0s, "must be more than 0", it.length.micros() <= Size.largest(), "is too long"

pub GapLimit is Shown {
  fn text(self) -> Text {
    if @sensor is some(name) { "{name}={@length}" } else { "{@length}" }
  }
}

pub GapLimit is FromText {
  misfit = "has to be a length of time, such as 250ms, or a sensor's, such as heart=2s"

  fn read(text: Str) -> GapLimit? {
    (name, some(length)) = text.cut('=')
      else return GapLimit { sensor: none, length: try parse_duration(text) }

    GapLimit { sensor: try Name.of(name), length: try parse_duration(length) }
  }
}

data LoneDuration { length: Duration }
LoneDuration is cli.Cli

// This refuses a fraction of a microsecond, which time.parse_duration would round away.
fn parse_duration(text: Str) -> Duration? {
  parsed = cli.parse<LoneDuration>("trialcut", ["--length={text}"]) catch _ { return none }
  parsed.length
}

const default_max_gap = 100ms

pub fn gap_limits(given: [MaxGap], sensors: [Name]) -> Limits {
  check_sensors("--max-gap", given.filter_map(limit => limit.sensor), sensors)
  var limits = Limits { plain: default_max_gap.micros() }
  for limit in given {
    if limit.sensor is some(sensor) {
      limits.own[sensor] = limit.length.micros()
    } else {
      limits.plain = limit.length.micros()
    }
  }

  limits
}

pub type JoinStep = Duration where it > 0s, "must be more than 0"

// `NAME=A,B,...`
pub data Columns { sensor: Name, names: List<Name> }

pub Columns is Shown {
  fn text(self) -> Text { "{@sensor}={@names.map(name => Text(name)).join(",")}" }
}

pub Columns is FromText {
  misfit = "has to be like wrist=x,y, with names that begin with a letter, differ and aren't time"

  fn read(text: Str) -> Columns? {
    (sensor, list) = text.cut('=')
    var names = List<Name>()
    for word in (try list).split(',') {
      name = try Name.of(word)
      if not name[0].is_letter() or name == "time" or names.has(name) { return none }
      names.push(name)
    }

    Columns { sensor: try Name.of(sensor), names }
  }
}

pub fn table_layout(join: JoinStep?, given: [Columns], sensors: [Name]) -> Layout? {
  if join is none and not given.is_empty() { fail Misuse { message: "--columns needs --join" } }
  check_sensors("--columns", given.map(each => each.sensor), sensors)
  Layout { step: (try join).micros(), columns: Map.of(given, each => (each.sensor, each.names)) }
}

fn check_sensors(option: LogLine, named: [Name], sensors: [Name]) {
  for at, sensor in named {
    if not sensors.has(sensor) {
      fail Misuse { message: "{option} is given for {sensor}, which no --sensor names" }
    }

    if named[..at].has(sensor) {
      fail Misuse { message: "{option} is given twice for {sensor}" }
    }
  }
}
