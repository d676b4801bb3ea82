// Writes the lines of a CSV file. The csv library only takes UTF-8, and a sensor can write any
// bytes.

pub type Cell = List<u8>

pub fn add_line(edit out: List<u8>, cells: [Cell]) {
  for at, cell in cells {
    if at > 0 { out.push(',') }
    add_cell(edit out, cell)
  }

  out.push('\n')
}

fn add_cell(edit out: List<u8>, cell: [u8]) {
  if not cell.any(byte => byte is '"' | '\r' | ',' | '\n') { return out.extend(cell) }
  out.push('"')
  for byte in cell {
    if byte == '"' { out.push('"') }
    out.push(byte)
  }

  out.push('"')
}
