import ./markers { ClockPoint }

test "a line is a time, a comma and some values" {
  expect parse_line("-12,0.5,up") == :sample(-12, "0.5,up")
  expect parse_line("12,0.5\r") == :sample(12, "0.5")
  expect parse_line(concat([[0, 0], "12,0.5"])) == :sample(12, "0.5")
  expect parse_line("\u{feff}12,0.5") == :sample(12, "0.5")
  expect parse_line(each("", "\r", "# time,x")) is :blank
}

test "anything else is damaged" {
  expect parse_line(each("12", "12,", ",1", "1.5,1", " 1,1", "1000000000000000000,1")) is :damaged

  // A power cut can leave zeros between parts of two lines.
  expect parse_line(concat(["12,0.", [0, 0], "3,0.5"])) is :damaged
}

test "a log's sample reads back from a trial's file" (time: Time, values: List<u8>) {
  :aligned(clock) = clocks.align([ClockPoint { game: 0, sensor: 100 }], 2, 9) else panic("aligned")
  :sample(_, logged) = parse_line(concat(["{time},", values.replace("\n", "")])) else return
  sample = Sample { time, values: logged }
  expect from_csv(to_csv([sample, sample], clock)) == [sample, sample]
}
