import csv

fn line(cells: [Cell]) -> List<u8> {
  var out = List<u8>()
  add_line(edit out, cells)
  out
}

fn text_line(cells: [Text]) -> Text { line(cells.map(cell => copy cell.bytes)).utf8_lossy() }

test "a cell with a quote or a CR is quoted" {
  expect text_line([`5"`, "a\rb", `""`]) == "\"5\"\"\",\"a\rb\",\"\"\"\"\"\"\n"
}

test "any other cell is copied" {
  expect text_line(["", " a\t", "\u{feff}b", "=1", ""]) == ", a\t,\u{feff}b,=1,\n"
  expect line([[0xff], [0xc3]]) == [0xff, ',', 0xc3, '\n']
}

test "a CSV reader gets the same cells back" (first: Text, second: Text, rest: List<Text>) {
  cells = [first, second] + rest
  expect csv.rows("header\n" + text_line(cells), ',') == [["header"], cells]
}
