import ./clashes
import ./gaps { Limits }
import ./markers
import ./recipes
import ./samples { Sample }

const longest = "a start t -{units.max_time}\nb stop t {units.max_time}\n"

// The table of the trial t, in which the sensor w has one sample, at 0.
fn table_of(trial: Str, step: Step, values: [u8]) -> Table {
  recipe = recipes.recipe(markers.parse("c clock w 0 0\n{trial}"), "t", ["w"])
  limits = Limits { plain: Size.largest() }
  (track, _) = tracks.cut(recipe.sensors[0], recipe.plan, :behind, limits, (_, _, _) => {
    clashes.split([], [Sample { time: 0, values }], _ => true)
  })

  Table.new(recipe.plan, Layout { step }, [track])
}

fn Table.chunks(self) -> List<List<u8>> {
  var chunks = List<List<u8>>()
  @write(chunk => chunks.push(chunk))
  chunks
}

fn Table.csv(self) -> Text { @chunks().flatten().utf8_lossy() }

test "values are split at every comma, even between quotes" {
  expect table_of("a start t 0\nb stop t 1\n", 1, "\"a,b\",c\r,").csv()
    == "time,w.time,w.1,w.2,w.3,w.4\n0,0,\"\"\"a\",\"b\"\"\",\"c\r\",\n"
}

test "a long table comes in small pieces" {
  made = table_of("a start t 0\nb stop t 30000\n", 1, "v")
  expect made.chunks().all(chunk => chunk.size < 2 * chunk_bytes)
  expect made.csv() == "time,w.time,w.1\n" + List.filled_by(30000, time => "{time},0,v\n").join("")
}

test "a table can have exactly 50,000,000 cells, and its header and pauses don't count" {
  paused = "a start t 0\np pause t 1\nr resume t 11\n"  // This leaves out five rows.
  _ = table_of("{paused}b stop t 20000010\n", 2, "x,y,z")
  expect table_of("{paused}b stop t 20000011\n", 2, "x,y,z") fails TooManyCells {}
  expect table_of("{paused}b stop t 20000010\n", 2, "x,y,z,") fails TooManyCells {}
  expect table_of(longest, 1, "x,y,z") fails TooManyCells {}
}

test "the longest trial has a small table, if it's paused or its step is long" {
  paused = "{longest}p pause t -{units.max_time}\n"
  expect table_of(paused, 1, "v").csv() == "time,w.time\n"
  expect table_of("{paused}r resume t {units.max_time - 3}\n", 2, "v").csv()
    == "time,w.time\n{units.max_time - 2},\n"
  expect table_of(longest, units.max_time, "v").csv()
    == "time,w.time,w.1\n-{units.max_time},,\n0,0,v\n"
}
