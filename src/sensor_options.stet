// The values of the options that can be given for each sensor.
import cli
import ./gaps { Limits }
import ./units { Name }

// What's wrong with a command line whose options are each well formed.
pub data Misuse { message: LogLine }

// `DURATION`, or `NAME=DURATION` for one sensor.
pub data GapLimit { sensor: Name?, length: Duration }

pub type MaxGap = GapLimit
  where it.length > 0s, "must be more than 0", it.length.micros() <= Size.largest(), "is too long"

pub GapLimit is Shown {
  fn text(self) -> Text {
    if @sensor is some(name) { "{name}={@length}" } else { "{@length}" }
  }
}

pub GapLimit is FromText {
  misfit = "has to be a length of time, such as 250ms, or a sensor's, such as heart=2s"

  fn read(text: Str) -> GapLimit? {
    (name, some(length)) = text.cut('=')
      else return GapLimit { sensor: none, length: try parse_duration(text) }

    GapLimit { sensor: try Name.of(name), length: try parse_duration(length) }
  }
}

data LoneDuration { length: Duration }
LoneDuration is cli.Cli

// This refuses a fraction of a microsecond, which time.parse_duration would round away.
fn parse_duration(text: Str) -> Duration? {
  parsed = cli.parse<LoneDuration>("trialcut", ["--length={text}"]) catch _ { return none }
  parsed.length
}

const default_max_gap = 100ms

pub fn gap_limits(given: [MaxGap], sensors: [Name]) -> Limits {
  check_sensors("--max-gap", given.filter_map(limit => limit.sensor), sensors)
  var limits = Limits { plain: default_max_gap.micros() }
  for limit in given {
    if limit.sensor is some(sensor) {
      limits.own[sensor] = limit.length.micros()
    } else {
      limits.plain = limit.length.micros()
    }
  }

  limits
}

fn check_sensors(option: LogLine, named: [Name], sensors: [Name]) {
  for at, sensor in named {
    if not sensors.has(sensor) {
      fail Misuse { message: "{option} is given for {sensor}, which no --sensor names" }
    }

    if named[..at].has(sensor) {
      fail Misuse { message: "{option} is given twice for {sensor}" }
    }
  }
}
