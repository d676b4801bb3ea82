// A sensor's samples: how they're written, and which of them belong to a trial.
import ./clocks { SensorClock }
import ./lines
import ./units { Time }

// `time` is on the sensor's clock. The values are copied as they are, whatever they mean.
pub data Sample is Ordered { time: Time, values: List<u8> }

pub type Line = sample(Time, [u8]) | blank | damaged

// Reads a line of a log, without its LF.
pub fn parse_line(line: [u8]) -> Line {
  text = lines.content(line)
  if text.is_empty() or text.starts_with("#") { return :blank }
  (digits, some(values)) = text.cut(',') else return :damaged
  time = units.parse_time(digits) else return :damaged
  if values.is_empty() or values.has(0) { return :damaged }
  :sample(time, values)
}

pub fn game_times(selected: [Sample], clock: SensorClock) -> List<Int> {
  proved require every i in 1..selected.size { selected[i - 1] < selected[i] }
  claim result.is_sorted()

  selected.map(sample => clock.game_time(sample.time))
}

// Each row is a sample's game time, its sensor time and its values.
pub fn to_csv(selected: [Sample], clock: SensorClock) -> List<u8> {
  claim result == rows(selected, clock)

  var csv = List<u8>()
  for sample in selected {
    csv.extend("{clock.game_time(sample.time)},{sample.time},")
    csv.extend(sample.values)
    csv.push('\n')
  }

  csv
}

pub spec fn rows(selected: [Sample], clock: SensorClock) -> [u8] {
  sample = selected.last() else return []
  times = signed_decimal(clock.game_time(sample.time)) + [','] + signed_decimal(sample.time)
  rows(selected[..selected.size - 1], clock) + times + [','] + sample.values + ['\n']
}

// Reads what `to_csv` wrote. Returns none for anything else.
pub fn from_csv(csv: [u8]) -> List<Sample>? {
  var found = List<Sample>()
  for row in csv.split('\n') {
    if not row.is_empty() { found.push(try parse_saved(try row.cut(',').1)) }
  }

  found
}

// Reads a `TIME,VALUES` that this program wrote, so every byte of the values is kept.
pub fn parse_saved(text: [u8]) -> Sample? {
  (digits, values) = text.cut(',')
  Sample { time: try units.parse_time(digits), values: try values }
}
