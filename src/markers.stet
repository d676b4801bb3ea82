// Reads the game's markers. Each line begins with an id, and a later line with the same id corrects
// an earlier one.
import ./lines
import ./units { Name, Time }

pub const file_name = "markers.txt"

pub type Event = start | pause | resume | stop

pub data TrialMarker { event: Event, time: Time }

// One instant, as the game's clock and a sensor's each read it.
pub data ClockPoint is Ordered { game: Time, sensor: Time }

// The game times at which a sensor is declared absent, including both of these.
pub data Absence { from: Time, through: Time }

pub fn Absence.has(self, time: Time) -> Bool { @from <= time <= @through }

// The markers that are in force.
pub data Markers {
  // This also has each trial whose markers were all retracted or corrected away, with an empty
  // list.
  trials: Map<Name, List<TrialMarker>> = Map(),
  clocks: Map<Name, List<ClockPoint>> = Map(),  // sorted, with no repeats
  absences: Map<Name, List<Absence>> = Map(),
  // The numbers of the lines that couldn't be read, and haven't been corrected since.
  damaged_lines: List<Int> = [],
}

type Marker = trial(Name, TrialMarker) | clock(Name, ClockPoint) | absent(Name, Absence) | retracted

// Ids are compared as bytes, since the game needn't write UTF-8.
type Id = List<u8>

// A last line with no newline is still being written, and its time may be missing some digits.
pub fn whole_lines(contents: [u8]) -> [u8] {
  claim contents.starts_with(result) and not contents[result.size..].has('\n')
  claim result.is_empty() or result.last() == '\n'

  newline = contents.find_last('\n') else return []
  contents[..newline + 1]
}

pub fn parse(contents: [u8]) -> Markers {
  var markers = Markers {}, latest = Map<Id, Marker>(), damaged = Map<Id, Int>()
  for index, line in whole_lines(contents).split('\n').list() {
    text = lines.content(line).cut('#').0
    id = text.words().first() else continue
    if not id.has(0) and parse_marker(text.utf8_lossy().words().list()[1..]) is some(marker) {
      if marker is :trial(name, _) { markers.trials.put(name, []) }
      latest.put(id, marker)
      damaged.swap_remove(id)
    } else {
      damaged.put(id.cut(0).0, index + 1)  // A correction couldn't name an id with zeros.
    }
  }

  for _, marker in latest { markers.add(marker) }
  for _, edit points in markers.clocks {
    points.sort()
    points.dedup()
  }

  markers.damaged_lines = damaged.values().sorted()
  markers
}

fn Markers.add(edit self, marker: Marker) {
  match marker {
    :trial(name, event) => @trials.get_or_insert(name, []).push(event)
    :clock(sensor, point) => @clocks.get_or_insert(sensor, []).push(point)
    :absent(sensor, span) => @absences.get_or_insert(sensor, []).push(span)
    :retracted => {}
  }
}

fn parse_marker(words: [Str]) -> Marker? {
  match words {
    ["retract"] => :retracted
    ["clock", name, game, sensor] => {
      point = ClockPoint { game: try units.parse_time(game), sensor: try units.parse_time(sensor) }
      :clock(try Name.of(name), point)
    }
    ["absent", name, from] => absence(name, try units.parse_time(from), units.max_time)
    ["absent", name, from, through] =>
      absence(name, try units.parse_time(from), try units.parse_time(through))
    [event, name, time] => {
      marker = TrialMarker { event: try Event.from_name(event), time: try units.parse_time(time) }
      :trial(try Name.of(name), marker)
    }
    else => none
  }
}

fn absence(sensor: Str, from: Time, through: Time) -> Marker? {
  if through < from { return none }
  :absent(try Name.of(sensor), Absence { from, through })
}
