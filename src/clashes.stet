// Keeps two recordings out of one trial, as when a sensor restarts its clock and logs the same
// times again.
import ./samples { Sample }
import ./units { Time }

// Samples that are taken to be from one recording. README.md calls this one of a sensor's sources.
pub type Series { pub readonly samples: List<Sample> }
  claim @samples.size > 0 and @samples.is_sorted()

fn Series.first(self) -> Time { @samples[0].time }
fn Series.last(self) -> Time { @samples[@samples.size - 1].time }

// Makes a series of each stretch of a log in which time doesn't go back, and one more of the saved
// samples that no log has. A sample that the trial doesn't include is as if it weren't there.
pub fn split(
  take logs: List<List<Sample>>,
  take saved: List<Sample>,
  includes: fn(Time) -> Bool,
) -> List<Series> {
  var unlogged = Set<Sample>(), all = List<Series>()
  for sample in take saved {
    if includes(sample.time) { unlogged.put(sample) }
  }

  for log in take logs {
    var stretch = List<Sample>()
    for sample in take log {
      if not includes(sample.time) { continue }
      if stretch.last() is some(last) and sample.time < last.time {
        add_series(edit all, replace(edit stretch, []))
      }

      unlogged.swap_remove(sample)
      stretch.push(sample)
    }

    add_series(edit all, stretch)
  }

  add_series(edit all, unlogged.into_list())
  all
}

fn add_series(edit all: List<Series>, take samples: List<Sample>) {
  samples.sort()
  if not samples.is_empty() { all.push(Series { samples }) }
}

// Returns all of their samples, or none if two of them clash.
pub fn merge(take all: List<Series>) -> List<Sample>? {
  all.sort_by(series => (series.first(), series.last()))
  all.dedup()
  if has_clash(all) { return none }
  var merged = List<Sample>()
  for series in take all { merged.append(take series.samples) }
  merged
}

// A log whose time often goes back has many series, so only those that overlap are compared.
fn has_clash(all: [Series]) -> Bool {
  for i, series in all {
    if series.samples.size < 3 { continue }  // It has no sample between its ends.
    for other in all[i + 1..] {
      if other.first() >= series.last() { break }
      if clash(series, other) { return true }
    }
  }

  false
}

fn clash(a: Series, b: Series) -> Bool {
  (from, to) = (max(a.first(), b.first()), min(a.last(), b.last()))
  (ours, theirs) = (a.between(from, to), b.between(from, to))
  ours.any(sample => not b.has(sample)) and theirs.any(sample => not a.has(sample))
}

// Returns the samples strictly between two times.
fn Series.between(self, from: Time, to: Time) -> [Sample] {
  later = @samples[@samples.partition_point(sample => sample.time <= from)..]
  later[..later.partition_point(sample => sample.time < to)]
}

fn Series.has(self, sample: Sample) -> Bool {
  @samples.get(@samples.partition_point(each => each < sample)) == sample
}
