import system { FakeDisk }

with Fs, Disk, FileInfo, FileControl = FakeDisk.new()

fn append(bytes: [u8]) { io.open_to_write("log").add(bytes) }

fn times_in(index: LogIndex, from: Int, to: Int) -> List<Int> {
  var found = List<Sample>()
  index.find(io.open("log"), from, to, edit found)
  found.map(sample => Int(sample.time))
}

test "half a line waits for the rest" {
  var index = LogIndex.new()
  append("1,a\n2,b\n3,")
  expect index.read_on(io.open("log")) == News { times: [Extent { low: 1, high: 2 }] }
  expect index.last_time == 2 and times_in(index, 0, 9) == [1, 2]
  append("c\n")
  expect index.read_on(io.open("log")) == News { times: [Extent { low: 3, high: 3 }] }
  expect index.last_time == 3 and times_in(index, 2, 4) == [2, 3] and index.blocks.size == 1
}

test "a search finds just its samples, at the edges of blocks too" {
  var index = LogIndex.new()
  append(List.filled_by(300, time => "{time},{"v".repeat(1000)}\n").join(""))
  _ = index.read_on(io.open("log"))
  expect index.blocks.size == 5
  for from in 60..70 {
    expect times_in(index, from, from + 66) == List.filled_by(66, i => from + i)
  }
}

test "a line may be longer than a block, or follow a hole" {
  var index = LogIndex.new()
  append(concat([List.filled(3 * block_bytes + 5, u8(0)), "1,a\n"]))
  append("2,{"v".repeat(2 * block_bytes)}\n3,c\n")
  expect index.read_on(io.open("log")).damaged_count == 0
  expect times_in(index, 0, 9) == [1, 2, 3]
}

test "damaged lines and times that go back are reported" {
  var index = LogIndex.new()
  append("1,a\noops\n900,b\n3,c\n4\n")
  expect index.read_on(io.open("log")) == News {
    times: [Extent { low: 1, high: 900 }],
    damaged_count: 2,
    first_damaged_line: 2,
    first_backward_line: 4,
  }

  expect index.last_time == 3 and times_in(index, 0, 9) == [1, 3]
}

test "a log that's rewritten is noticed, whatever its new size" {
  var index = LogIndex.new()
  append("1,a\n2,b\n")
  _ = index.read_on(io.open("log"))
  io.save("log", each("", "3,c\n4,d\n", "3,c\n4,d\n5,e\n"))
  expect times_in(index, 0, 9) fails Rewritten {}
  expect index.read_on(io.open("log")) fails Rewritten {}
}

// Five blocks of samples, from this time on.
fn long_log(from: Int) -> Text {
  List.filled_by(300, i => "{from + i},{"v".repeat(1000)}\n").join("")
}

test "a change at either end of a long log is noticed" {
  var index = LogIndex.new()
  append(long_log(100))
  _ = index.read_on(io.open("log"))
  io.open_to_write("log").write_at(each(4, long_log(100).size - 2), "w")
  expect index.read_on(io.open("log")) fails Rewritten {}
}

test "a search goes on past a hole, and past blocks of later times" {
  var index = LogIndex.new()
  append("1,a\n")
  _ = index.read_on(io.open("log"))
  append(concat([List.filled(2 * block_bytes, u8(0)), "2,b\n"]))
  _ = index.read_on(io.open("log"))
  append("{long_log(100)}3,c\n")
  _ = index.read_on(io.open("log"))
  expect times_in(index, 0, 9) == [1, 2, 3]
}

type Row = Int where 0 <= it < 300

// The other blocks are spoiled, so reading one would fail the search.
test "whatever times are garbled, a search reads only blocks with a sample within a second of it" (
  garbled: List<(Row, Time)>,
  wanted: Row,
) {
  var times = List.filled_by(300, row => 1_800_000_000_000_000 + row * 100_000)
  (from, to) = (times[wanted], times[wanted] + 500_000)
  for (row, time) in garbled { times[row] = time }
  lines = times.map(time => "{time},{"v".repeat(1000)}\n")
  append(lines.join(""))
  var index = LogIndex.new()
  _ = index.read_on(io.open("log"))

  var far_blocks = copy index.blocks, at = 0
  for row, line in lines {
    if from - 1_000_000 < times[row] < to + 1_000_000 {
      far_blocks.retain(block => not (block.at <= at < block.at + block.size))
    }

    at += line.size
  }

  for block in far_blocks { io.open_to_write("log").write_at(block.at, "#") }
  expect times_in(index, from, to) == times.filter(time => from <= time < to)
}
