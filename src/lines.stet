// What a line of a log and a line of markers have in common.

// Returns what the writer meant a line to say, given its bytes without the LF.
pub fn content(line: [u8]) -> [u8] {
  // A power cut can leave zeros, and so can emptying a file under a writer that doesn't append.
  start = line.find_where(byte => byte != 0) else line.size
  text = line[start..].strip_prefix("\u{feff}") else line[start..]
  text.strip_suffix("\r") else text
}
