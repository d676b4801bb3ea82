// Keeps two recordings out of one trial, as when a sensor restarts its clock and logs the same
// times again.
import ./log_index { Extent }
import ./samples { Sample }
import ./units { Time }

// Samples that are taken to be from one recording.
pub type Source { pub readonly samples: List<Sample>, origin: Origin }
  claim @samples.size > 0 and @samples.is_sorted()

type Origin =
  | log            // part of a log, with a sample that the trial hasn't saved
  | log_and_saved  // part of a log, all of which the trial has saved
  | saved          // the saved samples that no log has

fn Source.first(self) -> Time { @samples[0].time }
fn Source.last(self) -> Time { @samples[@samples.size - 1].time }

// Only the samples between a source's ends can clash. A source with none sorts before the others.
fn Source.inner_times(self) -> Extent {
  claim every sample in @samples {
    if @first() < sample.time < @last() { result.low <= sample.time <= result.high }
  }

  inner = @between(@first(), @last())
  if inner.is_empty() {
    return Extent { low: -units.max_time, high: -units.max_time }
  }

  Extent { low: inner[0].time, high: inner[inner.size - 1].time }
}

// Makes a source of each stretch of a log in which time doesn't go back, and one more of the saved
// samples that no log has. A sample that the trial doesn't include is as if it weren't there.
pub fn split(
  take logs: List<List<Sample>>,
  take saved: List<Sample>,
  includes: fn(Time) -> Bool,
) -> List<Source> {
  // It has a key for each saved sample.
  var is_logged = Map<Sample, Bool>(), all = List<Source>()
  for sample in take saved {
    if includes(sample.time) { is_logged.put(sample, false) }
  }

  for log in take logs {
    var stretch = List<Sample>(), origin = Origin.log_and_saved
    for sample in take log {
      if not includes(sample.time) { continue }
      if stretch.last() is some(last) and sample.time < last.time {
        add_source(edit all, replace(edit stretch, []), replace(edit origin, :log_and_saved))
      }

      if edit is_logged.get(sample) is some(logged) { logged = true } else { origin = :log }
      stretch.push(sample)
    }

    add_source(edit all, stretch, origin)
  }

  var unlogged = List<Sample>()
  for (sample, logged) in is_logged.into_list() {
    if not logged { unlogged.push(sample) }
  }

  add_source(edit all, unlogged, :saved)
  all
}

fn add_source(edit all: List<Source>, take samples: List<Sample>, origin: Origin) {
  samples.sort()
  if not samples.is_empty() { all.push(Source { samples, origin }) }
}

// Returns all of their samples, or none if two of them clash.
pub fn merge(take all: List<Source>) -> List<Sample>? {
  claim (result is not none) == all_agree(old all)
  claim if result is some(merged) {
    every sample: Sample {
      merged.has(sample) == any source in old all { source.samples.has(sample) }
    }
  }

  all.sort_by(source => (source.inner_times().low, source.first(), source.last()))
  all.dedup()

  // Only the repeats have gone, so the same pairs clash.
  prove every source in all { (old all).has(source) }
  prove every source in old all { all.has(source) }
  if has_clash(all) { return none }
  var merged = List<Sample>()
  spec sorted = all
  for at, source in take all {
    invariant every sample: Sample {
      merged.has(sample) == any i in 0..at { sorted[i].samples.has(sample) }
    }

    merged.append(take source.samples)
  }

  merged
}

// Each stray line makes one more source, which may overlap all the others with its stray end. So
// two are only compared if each may have inner samples between the other's ends.
fn has_clash(all: [Source]) -> Bool {
  proved require every i in 0..all.size {
    every j in i..all.size { all[i].inner_times().low <= all[j].inner_times().low }
  }

  claim result == not all_agree(all)

  prove every a in all {
    every b in all { may_clash(a, b) or not are_clashing(a.samples, b.samples) }
  } by {
    clash_needs_overlap(a, b)
  }

  earliest = earliest_times(all)
  for i, source in all {
    invariant every j in 0..i {
      every other in all { agree(all[j], other) }
    }

    latest = source.inner_times().high
    for j in i + 1..all.size {
      if all[j].inner_times().low >= source.last() or earliest[j] >= latest { break }
      if not are_both_saved(source, all[j]) and clash(source, all[j]) { return true }
    }
  }

  false
}

// A log that only repeats saved samples is no second recording, though it leaves holes in the rest.
fn are_both_saved(a: Source, b: Source) -> Bool {
  (a.origin, b.origin) is (:saved, :log_and_saved) | (:log_and_saved, :saved)
}

spec fn may_clash(a: Source, b: Source) -> Bool {
  a != b and b.inner_times().low < a.last() and b.first() < a.inner_times().high
}

proof fn clash_needs_overlap(a: Source, b: Source) {
  claim may_clash(a, b) or not are_clashing(a.samples, b.samples)

  prove every time: Int { surrounds(a.samples, time) == (a.first() < time < a.last()) }
  prove every time: Int { surrounds(b.samples, time) == (b.first() < time < b.last()) }
}

// For each source, returns the earliest time in it or in any that follows it.
fn earliest_times(all: [Source]) -> List<Time> {
  claim result.size == all.size
  claim every i in 0..all.size {
    every j in i..all.size { result[i] <= all[j].first() }
  }

  var times = all.map(source => source.first())
  for i in reverse 1..all.size { times[i - 1] = min(times[i - 1], times[i]) }
  times
}

pub spec fn samples_in(all: [Source]) -> [Sample] { all.flat_map(source => source.samples) }

pub spec fn all_agree(all: [Source]) -> Bool {
  every a in all {
    every b in all { agree(a, b) }
  }
}

spec fn agree(a: Source, b: Source) -> Bool {
  repeats(a, b) or repeats(b, a) or not are_clashing(a.samples, b.samples)
}

spec fn repeats(log: Source, saved: Source) -> Bool {
  log.origin == :log_and_saved and saved.origin == :saved
}

spec fn are_clashing(a: [Sample], b: [Sample]) -> Bool { intrudes(a, b) and intrudes(b, a) }

spec fn intrudes(a: [Sample], b: [Sample]) -> Bool {
  any sample in a {
    not b.has(sample) and surrounds(a, sample.time) and surrounds(b, sample.time)
  }
}

spec fn surrounds(source: [Sample], time: Int) -> Bool {
  (any sample in source { sample.time < time }) and any sample in source { sample.time > time }
}

// However a sensor's logs are rotated, copied or deleted, each has an unbroken part of what it
// wrote. If that's in time order, no log clashes with another, or with what was saved from them.
pub proof fn in_order_never_clashes(
  written: [Sample],
  from: Int,
  to: Int,
  log: [Sample],
  other: [Sample],
) {
  require every i in 0..written.size {
    every j in i..written.size { written[i].time <= written[j].time }
  }

  require 0 <= from <= to <= written.size
  require every sample in log {
    any i in from..to { written[i] == sample }
  }

  require every sample in other { written.has(sample) }

  // The log's source only leaves out samples that the trial does.
  require every i in from..to { log.has(written[i]) or not other.has(written[i]) }

  claim not are_clashing(log, other)
}

fn clash(a: Source, b: Source) -> Bool {
  claim result == are_clashing(a.samples, b.samples)

  (from, to) = (max(a.first(), b.first()), min(a.last(), b.last()))
  prove every time: Int {
    (surrounds(a.samples, time) and surrounds(b.samples, time)) == (from < time < to)
  }

  (ours, theirs) = (a.between(from, to), b.between(from, to))
  prove intrudes(a.samples, b.samples) == any sample in ours { not b.samples.has(sample) }
  prove intrudes(b.samples, a.samples) == any sample in theirs { not a.samples.has(sample) }
  ours.any(sample => not b.has(sample)) and theirs.any(sample => not a.has(sample))
}

// Returns the samples strictly between two times.
fn Source.between(self, from: Time, to: Time) -> [Sample] {
  claim result.is_sorted()
  claim every sample: Sample {
    result.has(sample) == (@samples.has(sample) and from < sample.time < to)
  }

  later = @samples[@samples.partition_point(sample => sample.time <= from)..]
  later[..later.partition_point(sample => sample.time < to)]
}

fn Source.has(self, sample: Sample) -> Bool {
  claim result == @samples.has(sample)

  @samples.get(@samples.partition_point(each => each < sample)) == sample
}
