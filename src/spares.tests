test "spares read back from their file" (lines: List<(units.Time, List<u8>)>) {
  spares = lines.map(((time, values)) => Sample { time, values: values.replace("\n", "") })
  expect from_file(to_file(spares)) == spares
}

test "a file that's cut short or changed is refused" {
  var file = to_file([Sample { time: 1, values: "a".bytes }, Sample { time: 2, values: "b".bytes }])
  at = each(0..file.size)
  expect from_file(file[..at]) is none
  file[at] = '?'
  expect from_file(file) is none
}
