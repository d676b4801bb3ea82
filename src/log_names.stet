// The rule for which files in a session's folder are a sensor's logs.
import ./units { Name }

pub type Role =
  | log(sensor: Name)
  | not_plain  // It's named for a sensor, but is compressed, say, or a link.
  // A name such as wrist-2.log could be a rotated log, or another sensor's.
  | unclear(sensor: Name)
  | unrelated

// `is_file` is false for a folder, a link or a pipe.
pub fn role(name: Str, is_file: Bool, sensors: [Name]) -> Role {
  if name.cut('.') is (stem, some(ending))
      and (ending.contains("log") or ending.bytes.any(c => c.is_digit()))
      and sensors.first_where(each => each == stem) is some(sensor) {
    // A Z can end a date, but NAME.1.Z is compressed.
    is_compressed = name[stem.size..].contains(".Z") and not ending.contains("log")
    return if is_file and is_stamp(ending) and not is_compressed {
      :log(sensor)
    } else {
      :not_plain
    }
  }

  if not is_file { return :unrelated }
  for sensor in sensors {
    if name.cut_text(sensor) is (start, some(end)) and is_stamp(start + end) {
      return :unclear(sensor)
    }
  }

  :unrelated
}

const stamp_chars = ascii_set("0123456789.-_:+TZ")

// Whether the text is no more than "log" and the number or date that rotation adds. Other letters
// mean something like .gz.
fn is_stamp(text: Str) -> Bool { text.replace("log", "").bytes.all(c => stamp_chars.has(c)) }

// Whether this is the log that the sensor writes to, and not a rotated one.
pub fn is_live(name: Str, sensor: Name) -> Bool { name.strip_prefix(sensor) == ".log" }
