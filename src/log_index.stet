// An index by time of one growing log. It keeps a few numbers for each block of lines, and reads
// the samples again when a trial needs them.
import crc
import io
import sorted { SortedMap }
import tasks
import ./outlines { Outline }
import ./samples { Sample }
import ./units { Time }

const block_bytes = 64 * 1024

// The earliest and the latest of some sensor times.
pub data Extent { low: Time, high: Time }

pub fn Extent.overlaps(self, from: Int, to: Int) -> Bool { @low < to and from <= @high }

fn widen(extent: Extent?, more: Extent) -> Extent {
  before = extent else return more
  Extent { low: min(before.low, more.low), high: max(before.high, more.high) }
}

// Whole lines. The checksum shows whether the file still has them.
type Block { at: Int, size: Int = 0, checksum: u32 = 0 }

fn second_of(time: Int) -> Int { time.floor_div(1_000_000) }

pub type LogIndex {
  blocks: List<Block> = [],
  // For a second and a block's position, the times that the block has in that second. One extent
  // for a whole block would span the session as soon as one of its times was garbled.
  extents: SortedMap<(Int, Int), Extent> = SortedMap.new(),
  line_count: Int = 0,
  pub readonly first_sample: Sample? = none,
  // The last sample's time, and not the greatest, so that the next line makes up for a wild one.
  pub readonly last_time: Time? = none,
  next_to_last_time: Time? = none,
  goes_back: Bool = false,
}
  claim @extents.is_valid()

// The file no longer has what was indexed. It was emptied or edited, or it's a new file that was
// given a deleted one's inode.
pub data Rewritten {}

// What was in the new lines.
pub data News {
  times: List<Extent> = [],
  damaged_count: Int = 0,
  first_damaged_line: Int? = none,
  first_backward_line: Int? = none,
}

pub fn LogIndex.new() -> LogIndex { LogIndex {} }

// Indexes the whole lines that have been added. After a failure, start again with a new index.
pub fn LogIndex.read_on(edit self, file: io.File) -> News {
  @check_ends(file)
  size = file.size()
  var news = News {}, pending = List<u8>()
  var at = if @blocks.last() is some(block) { block.at + block.size } else { 0 }
  while at < size {
    if not tasks.yield_now() { fail file.error(:canceled) }
    chunk = file.read_exact(at, min(block_bytes, size - at)) else fail Rewritten {}
    start = at - pending.size
    at += chunk.size
    if chunk.find_last('\n') is some(newline) {
      pending.extend(chunk[..newline + 1])
      @add_lines(start, pending, edit news)
      pending = copy chunk[newline + 1..]
    } else if not pending.is_empty() or chunk.any(byte => byte != 0) {
      // A hole before a line isn't kept, since it can be as long as the log ever was.
      pending.extend(chunk)
    }
  }

  @check_ends(file)
  news
}

fn LogIndex.check_ends(self, file: io.File) {
  if @blocks.first() is some(block) { _ = block.read(file) }
  if @blocks.last() is some(block) { _ = block.read(file) }
}

fn Block.read(self, file: io.File) -> List<u8> {
  lines = file.read_exact(@at, @size) else fail Rewritten {}
  if crc.crc32(0, lines) != @checksum { fail Rewritten {} }
  lines
}

// `lines` starts at the offset `at`.
fn LogIndex.add_lines(edit self, at: Int, lines: [u8], edit news: News) {
  proved require lines.last() == '\n'

  // Only a whole line that's a sample moves the time on.
  claim @last_time == old @last_time or any line in lines[..lines.size - 1].parts('\n') {
    samples.parse_line(line) is :sample(time, _) and @last_time == time
  }

  // No search skips a sample's block, and no finished trial misses the news of it.
  claim every line in lines[..lines.size - 1].parts('\n') {
    if samples.parse_line(line) is :sample(time, _) {
      covers(@extents.get((second_of(time), @blocks.size - 1)), time)
        and any times in news.times { covers(times, time) }
    }
  }

  var runs = List<Extent>()
  spec all_lines = lines[..lines.size - 1].parts('\n')
  for line in lines[..lines.size - 1].split('\n') {
    invariant _rest.remaining() == all_lines[all_lines.size - _rest.remaining().size..]
    invariant every i in 0..all_lines.size - _rest.remaining().size {
      if samples.parse_line(all_lines[i]) is :sample(time, _) { is_in_run(runs, time) }
    }

    @line_count += 1
    match samples.parse_line(line) {
      :sample(time, values) => {
        if @first_sample is none { @first_sample = Sample { time, values } }
        if @last_time is some(last) and time < last {
          news.first_backward_line = news.first_backward_line else @line_count
          @goes_back = true
        }

        if @last_time != time { @next_to_last_time = @last_time }
        @last_time = time
        add_to_runs(edit runs, time)
      }
      :damaged => {
        news.damaged_count += 1
        news.first_damaged_line = news.first_damaged_line else @line_count
      }
      :blank => {}
    }
  }

  has_room = @blocks.last() is some(last)
    and last.at + last.size == at
    and last.size + lines.size <= block_bytes
  if not has_room { @blocks.push(Block { at }) }
  edit block = @blocks[@blocks.size - 1]
  block.size += lines.size
  block.checksum = crc.crc32(block.checksum, lines)
  @add_runs(runs)
  news.times.extend(runs)
}

// A run is the extent of some samples in a row that are all in one second.
fn add_to_runs(edit runs: List<Extent>, time: Time) {
  claim is_in_run(runs, time)
  claim every other: Int {
    if is_in_run(old runs, other) { is_in_run(runs, other) }
  }

  added = Extent { low: time, high: time }
  if runs.last() is some(run) and second_of(run.low) == second_of(time) {
    runs[runs.size - 1] = widen(run, added)
  } else {
    runs.push(added)
  }
}

spec fn is_in_run(runs: [Extent], time: Int) -> Bool {
  any run in runs { covers(run, time) and second_of(run.low) == second_of(time) }
}

// Files the runs under the last block.
fn LogIndex.add_runs(edit self, runs: [Extent]) {
  claim every time: Int {
    if is_in_run(runs, time) {
      covers(@extents.get((second_of(time), @blocks.size - 1)), time)
    }
  }

  for run in runs {
    key = (second_of(run.low), @blocks.size - 1)
    _ = @extents.put(key, widen(@extents.get(key), run))
  }
}

spec fn covers(extent: Extent?, time: Int) -> Bool {
  extent is some(times) and times.low <= time <= times.high
}

// Returns none if the log has no sample.
pub fn LogIndex.outline(self) -> Outline? {
  Outline {
    first: try @first_sample?.time,
    next_to_last: @next_to_last_time,
    last: try @last_time,
    lines: @line_count,
    goes_back: @goes_back,
  }
}

pub fn LogIndex.times(self) -> List<Extent> { @extents.values() }

pub fn LogIndex.overlaps(self, from: Int, to: Int) -> Bool { not @blocks_in(from, to).is_empty() }

// Returns the positions, in order, of the blocks that may have a sample from one time up to
// another.
fn LogIndex.blocks_in(self, from: Int, to: Int) -> List<Int> {
  var positions = List<Int>()
  for entry in @extents.iter().at_least((second_of(from), 0)).less_than((second_of(to) + 1, 0)) {
    if entry.value.overlaps(from, to) { positions.push(entry.key.1) }
  }

  positions.sort()
  positions.dedup()
  positions
}

// Adds to `found` the indexed samples from one sensor time up to another.
pub fn LogIndex.find(self, file: io.File, from: Int, to: Int, edit found: List<Sample>) {
  for position in @blocks_in(from, to) {
    for line in @blocks[position].read(file).split('\n') {
      if samples.parse_line(line) is :sample(time, values) and from <= time < to {
        found.push(Sample { time, values })
      }
    }
  }
}
