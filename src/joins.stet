// Joins a trial's tracks in one table, with a row for every step of play.
import ./csv_lines { Cell }
import ./nearest
import ./plans { Plan }
import ./tracks { Track }
import ./units { Name, Span, Time }

const max_cells = 50_000_000  // below the header

// How much of a table is held in memory. All of it can be far larger than its samples.
const chunk_bytes = 64 * 1024

pub fn file_name(trial: Name) -> Text { "{trial}.joined.csv" }

// Microseconds from one row to the next.
pub type Step = Int where it > 0

// `columns` has the names that were given for each sensor's first values.
pub data Layout { step: Step, columns: Map<Name, List<Name>> = Map() }

pub type Table { pub readonly plan: Plan, step: Step, parts: List<Part> }

// One sensor's columns: its time, and then one for each name.
type Part { track: Track, names: List<Text> }
  claim every sample in @track.samples { sample.values.split(',').count() <= @names.size }

pub data TooManyCells {}

pub TooManyCells is Shown {
  fn text(self) -> LogLine {
    "its table would have over {max_cells} cells. Check its markers, or give --join a longer step"
  }
}

pub fn Table.new(plan: Plan, layout: Layout, take joined: List<Track>) -> Table {
  claim if succeeds { result.plan == plan and result.joined_tracks() == old joined }

  var parts = List<Part>()
  for track in take joined {
    given = layout.columns.get(track.note.sensor) else []
    parts.push(Part.new(track, given))
  }

  made = Table { plan, step: layout.step, parts }
  rows = plan.play().sum(play => made.steps_before(play.to) - made.steps_before(play.from))
  if rows > max_cells / made.header().size { fail TooManyCells {} }
  made
}

pub spec fn Table.joined_tracks(self) -> [Track] { @parts.map(part => part.track) }

fn Part.new(take track: Track, given: [Name]) -> Part {
  var names = given.map(name => Text(name))
  for sample in track.samples {
    width = sample.values.split(',').count()
    while names.size < width { names.push("{names.size + 1}") }
  }

  Part { track, names }
}

// Passes the table's file to `add`, a piece at a time.
pub fn Table.write<E>(self, add: fn([u8]) fails E) {
  claim before csv_lines.add_line(_, cells) { cells.size == @width() }

  var chunk = List<u8>()
  csv_lines.add_line(edit chunk, @header())
  for play in @plan.play() {
    for steps in @steps_before(play.from)..@steps_before(play.to) {
      if chunk.size >= chunk_bytes {
        add(chunk)
        chunk.clear()
      }

      csv_lines.add_line(edit chunk, @row(play, @plan.start + steps * @step))
    }
  }

  add(chunk)
}

// How many rows would come before this time, if there were no pauses.
fn Table.steps_before(self, time: Time) -> Int { (time - @plan.start).ceil_div(@step) }

spec fn Table.width(self) -> Int { 1 + @parts.sum(part => 1 + part.names.size) }

fn Table.header(self) -> List<Cell> {
  claim result.size == @width()

  var cells: List<Cell> = [copy "time".bytes]
  for part in @parts {
    sensor = part.track.note.sensor
    cells.push("{sensor}.time".into_bytes())
    for name in part.names { cells.push("{sensor}.{name}".into_bytes()) }
  }

  cells
}

fn Table.row(self, play: Span, time: Time) -> List<Cell> {
  proved require play.has(time) and @plan.is_stretch(play)
  proved require (time - @plan.start) % @step == 0
  claim result.size == @width()
  claim result == [signed_decimal(time)] + @parts.flat_map(part => part.cells(play, time))

  var cells: List<Cell> = [time_cell(time)]
  for part in @parts { cells.append(part.cells(play, time)) }
  cells
}

fn Part.cells(self, play: Span, time: Time) -> List<Cell> {
  proved require play.has(time)
  claim result.size == 1 + @names.size
  claim @are_cells_for(result, play, time)

  var cells = List<Cell>()
  if nearest.choose(@track.times, @track.note.gaps, play, time) is some(chosen) {
    cells.push(time_cell(@track.times[chosen]))
    values = @track.samples[chosen].values
    for value in values.split(',') {
      invariant cells + _rest.remaining()
        == [signed_decimal(@track.times[chosen])] + values.parts(',')

      cells.push(value)
    }
  }

  cells.grow_to(1 + @names.size, [])
  cells
}

// The cells are all empty, or else have the nearest sample's time and values, and then empty ones.
spec fn Part.are_cells_for(self, cells: [Cell], play: Span, time: Time) -> Bool {
  if nearest.is_uncovered(@track.times, @track.note.gaps, play, time) {
    return every cell in cells { cell.is_empty() }
  }

  any chosen, sample in @track.samples {
    values = sample.values.parts(',')
    nearest.is_nearest(chosen, @track.times, play, time)
      and cells.size > values.size
      and cells[0] == signed_decimal(@track.times[chosen])
      and every i in 1..cells.size { cells[i] == (values.get(i - 1) else []) }
  }
}

fn time_cell(time: Int) -> Cell { "{time}".into_bytes() }
