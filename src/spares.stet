// A spare is a sample that a correction has left out of a trial, and that no log has any more. It
// stays in the trial's folder, since the next correction may want it back.
import crc
import ./samples { Sample }
import ./units { Name }

pub fn file_name(sensor: Name) -> Text { "{sensor}.spare" }

// The file is a log, whose first line is a comment with the checksum of the rest.
pub fn to_file(spares: [Sample]) -> List<u8> {
  lines = spares.flat_map(sample => concat(["{sample.time},", sample.values, "\n"]))
  concat([heading(lines), "\n", lines])
}

// Returns none if the file has been changed.
pub fn from_file(contents: [u8]) -> List<Sample>? {
  (first, some(lines)) = contents.cut('\n') else return none
  if first != heading(lines).bytes { return none }
  var spares = List<Sample>()
  for line in lines.split('\n') {
    if not line.is_empty() { spares.push(try samples.parse_saved(line)) }
  }

  spares
}

fn heading(lines: [u8]) -> Text { "# crc32 {crc.crc32(0, lines)}" }
