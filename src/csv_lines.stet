// Writes the lines of a CSV file. The csv library only takes UTF-8, and a sensor can write any
// bytes.

pub type Cell = List<u8>

pub fn add_line(edit out: List<u8>, cells: [Cell]) {
  // Whatever the cells hold, a reader sees one more line, with just that many.
  claim if not ends_in_quotes(old out) and cells.size > 0 {
    not ends_in_quotes(out)
      and unquoted(out, ',') == unquoted(old out, ',') + cells.size - 1
      and unquoted(out, '\n') == unquoted(old out, '\n') + 1
      and unquoted(out, '\r') == unquoted(old out, '\r')
  }

  for at, cell in cells {
    invariant if not ends_in_quotes(old out) {
      not ends_in_quotes(out)
        and unquoted(out, ',') == unquoted(old out, ',') + max(at - 1, 0)
        and unquoted(out, '\n') == unquoted(old out, '\n')
        and unquoted(out, '\r') == unquoted(old out, '\r')
    }

    if at > 0 { out.push(',') }
    add_cell(edit out, cell)
  }

  out.push('\n')
}

fn add_cell(edit out: List<u8>, cell: [u8]) {
  claim if not ends_in_quotes(old out) { not ends_in_quotes(out) and has_same_breaks(out, old out) }

  if not cell.any(byte => byte is '"' | '\r' | ',' | '\n') { return out.extend(cell) }

  out.push('"')
  for byte in cell {
    if byte == '"' { out.push('"') }
    out.push(byte)
  }

  out.push('"')
}

spec fn ends_in_quotes(text: [u8]) -> Bool {
  last = text.last() else return false
  ends_in_quotes(text[..text.size - 1]) != (last == '"')
}

// How many times this byte comes outside quotes.
spec fn unquoted(text: [u8], byte: u8) -> Int {
  last = text.last() else return 0
  rest = text[..text.size - 1]
  unquoted(rest, byte) + if last == byte and not ends_in_quotes(rest) { 1 } else { 0 }
}

spec fn has_same_breaks(a: [u8], b: [u8]) -> Bool {
  unquoted(a, ',') == unquoted(b, ',')
    and unquoted(a, '\n') == unquoted(b, '\n')
    and unquoted(a, '\r') == unquoted(b, '\r')
}
