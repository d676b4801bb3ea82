import ./model

type Instant = Int where 0 <= it <= 7
type Run = a | b

fn sample(time: Time, run: Run) -> Sample { Sample { time, values: run.name.bytes } }

fn log(run: Run, times: [Time]) -> List<Sample> { times.map(time => sample(time, run)) }

fn clashes(logs: [List<Sample>], saved: [Sample] = []) -> Bool {
  merge(split(logs, saved, _ => true)) is none
}

test "a clash needs a sample on each side that's strictly inside both" {
  expect clashes([log(:a, [1, 2, 3]), log(:b, [1, 2, 3])])
  expect not clashes([
    log(:a, [1, 2, 3]),
    log(:b, each([1, 1, 3], [1, 3, 3], [2, 3, 4], [0, 1, 2])),
  ])
  expect not clashes([log(:a, [1, 2, 3, 4]), log(:a, [1, 3, 4])])
}

test "only the saved samples that no log has are a source" {
  expect clashes([log(:a, [1, 2, 3])], log(:b, [3, 1, 2]))
  expect not clashes([log(:a, [1, 2, 4])], log(:a, [1, 4]) + log(:b, [3]))
}

test "a sample that the trial leaves out is in no source, and ends none" {
  all = split([log(:a, [1, 2, 0, 3, 9, 4])], log(:b, [0, 5, 9]), time => 0 < time < 9)
  expect all.map(source => source.samples) == [log(:a, [1, 2, 3, 4]), log(:b, [5])]
}

test "any two sources clash just when the model's do" (drawn: List<List<(Instant, Run)>>) {
  logs =
    drawn.map(lines => lines.map(((time, run)) => sample(time, run)).sorted_by(each => each.time))
  plain = drawn.map(lines => lines.map(((time, run)) => model.Sample { time, values: run.name }))
  expect clashes(logs) == plain.any(one => plain.any(other => model.clash(one, other)))
}

// Each piece is a log that's left after rotations, copies and deletions.
fn pieces_of(written: [Sample], pieces: [(u8, u8)]) -> List<List<Sample>> {
  pieces.map(((from, size)) => written[Int(from) % (written.size + 1)..].first_items(size).list())
}

test "a sensor that writes in time order has no clash, whatever is saved and whatever logs are left" (
  lines: List<(Instant, Run, Bool)>,
  pieces: List<(u8, u8)>,
) {
  written = lines.map(((time, run, _)) => sample(time, run)).sorted_by(each => each.time)
  saved = lines.filter(line => line.2).map(((time, run, _)) => sample(time, run))
  expect not clashes(pieces_of(written, pieces), saved)
}

test "one stray line is no clash, wherever it comes and wherever the log is rotated" {
  var written = log(:a, [1, 2, 3, 4, 5, 6])
  written.insert(each(0..=6), sample(each(0..=7), :b))
  for at in 0..=7 {
    expect not clashes([written[..at], written[at..], written], written)
  }
}

test "a log of samples that are already saved never clashes with them" (
  lines: List<(Instant, Run, Bool)>,
) {
  saved = lines.map(((time, run, _)) => sample(time, run))
  copied = lines.filter(line => line.2).map(((time, run, _)) => sample(time, run))
  expect not clashes([copied.sorted_by(each => each.time)], saved)
}

test "such a log still clashes with another, or once it has one new sample" {
  saved = log(:a, [1, 2, 3, 4, 5, 6])
  expect clashes([log(:a, [1, 3, 5]), log(:a, [2, 4, 6])], saved)
  expect clashes([(log(:a, [1, 3, 5]) + [sample(each(0..=7), :b)]).sorted()], saved)
}

test "a new run clashes even if its first samples were saved as they came" {
  saved = log(:a, [0, 2, 4, 6]) + log(:b, [1, 3])
  expect clashes([log(:b, [1, 3, 5])], saved)
}
