fn events(contents: Str, trial: Name) -> List<(Event, Int)> {
  parse(contents).trials[trial].map(marker => (marker.event, Int(marker.time)))
}

test "each kind of marker is read" {
  contents = """
    # A comment, and then a blank line.

    1 start walk 100
    2 pause  walk 150  # The player coughed.
    3 resume walk 160\r
    4 stop walk 200
    5 clock wrist 0 -7
    6 absent ankle 10 20
    7 absent ankle 90

    """
  expect events(contents, "walk") == [(:start, 100), (:pause, 150), (:resume, 160), (:stop, 200)]
  markers = parse(contents)
  expect markers.clocks["wrist"] == [ClockPoint { game: 0, sensor: -7 }]
  expect markers.absences["ankle"]
    == [Absence { from: 10, through: 20 }, Absence { from: 90, through: units.max_time }]
  expect markers.damaged_lines.is_empty()
}

test "the last line with an id wins" {
  expect events("a stop t 5\nb start t 1\na stop t 9\n", "t") == [(:stop, 9), (:start, 1)]
  expect events("a stop t 5\na retract\na stop t 6\n", "t") == [(:stop, 6)]
  expect parse("c clock s 1 2\nc retract\n").clocks.is_empty()
}

test "a trial that has lost all its markers is still known" {
  expect events("a start t 5\na retract\n", "t").is_empty()
  expect events("a start t 5\na start u 5\n", "t").is_empty()
}

test "a line isn't read until its newline arrives" {
  expect events("a start t 5\nb stop t 12", "t") == [(:start, 5)]
  expect parse("a start t 5") == Markers {}
}

test "a damaged line is reported until it's corrected, and corrects nothing" {
  damaged = each(
    "a",
    "a stop t",
    "a stop t 1.5",
    "a stop t 1 2",
    "a halt t 1",
    "a stop ../t 1",
    "a stop t 1000000000000000000",
    "a clock s 1",
    "a absent s 9 8",
  )
  contents = "a stop t 5\n{damaged}\n"
  expect parse(contents).damaged_lines == [2] and events(contents, "t") == [(:stop, 5)]
  expect parse("{contents}a stop t 6\n").damaged_lines.is_empty()
}

test "the first marker can be corrected in a file that begins with a byte-order mark" {
  expect events("\u{feff}a stop t 5\na stop t 9\n", "t") == [(:stop, 9)]
}

test "a correction counts after the zeros that a power cut left" {
  expect parse(concat(["a pause t 5\n", [0, 0], "a retract\n"])).trials["t"].is_empty()
}

test "two ids in Latin-1 aren't taken for one" {
  expect parse(concat([[0xe8], " pause t 5\n", [0xe9], " pause t 9\n"])).trials["t"].size == 2
}

fn id_from(bytes: [u8]) -> List<u8> {
  concat(["m", bytes.filter(byte => not byte.is_space() and byte is not 0 | '#')])
}

test "a line corrects another just when their ids have the same bytes" (a: List<u8>, b: List<u8>) {
  (first, second) = (id_from(a), id_from(each(a, b, a.map(byte => byte ^ 1))))
  unseen = ["", "\u{feff}", "\u{0}\u{0}", "\u{0}\u{feff}"]
  markers = parse(concat([each(unseen), first, " stop t 1\n", each(unseen), second, " retract\n"]))
  expect markers.damaged_lines.is_empty() and markers.trials["t"].is_empty() == (first == second)
}

test "zeros anywhere inside a line make it damaged" {
  line = "m1 stop t 12"
  at = each(1..=line.size)
  expect parse("{line[..at]}\u{0}{line[at..]}\n") == Markers { damaged_lines: [1] }
}

test "any bytes can be read" (contents: List<u8>) {
  expect parse(contents).damaged_lines.size <= contents.count(byte => byte == '\n')
}
