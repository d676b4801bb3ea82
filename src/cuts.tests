import crc
import ./markers

const walk = """
  1 start walk 10
  2 pause walk 14
  3 resume walk 24
  4 stop walk 30
  5 clock wrist 0 100

  """

fn cut_wrist(contents: Str, times: [Time], lead_in: lead_ins.LeadInLength? = none) -> Cut {
  recipe = recipes.recipe(markers.parse(contents), "walk", ["wrist"], lead_in)
  inputs = progress.having_reached(times.map(time => (Name("wrist"), time))).judge(recipe)
  cut("walk", inputs, Limits { plain: 4 }, none, (_, from, to) => {
    log = times.map(time => Sample { time, values: "v".bytes })
    clashes.split([log], [], time => from <= time < to)
  })
}

test "a trial with steady samples is complete, and silence in a pause is no gap" {
  made = cut_wrist(walk, [108, 110, 113, 114, 124, 128, 130])
  expect made.files["wrist.csv"] == "10,110,v\n13,113,v\n24,124,v\n28,128,v\n".bytes
  crc32 = crc.crc32(0, made.files["wrist.csv"])
  expect made.note == Note {
    trial: "walk",
    status: :complete,
    start: 10,
    stop: 30,
    pauses: [Span { from: 14, to: 24 }],
    max_gap: 4,
    sensors: [SensorNote { sensor: "wrist", end: :passed(130), samples: 4, crc32, gaps: [] }],
  }

  expect json.decode<Note>(made.files["note.json"]) == made.note
}

test "a gap makes a trial incomplete" {
  note = cut_wrist(walk, [110, 124, 129, 130]).note
  expect note.status == :incomplete and note.sensors[0].gaps == [Span { from: 24, to: 29 }]
}

test "a sensor that missed all of the play makes a trial incomplete, even with no gap" {
  note = cut_wrist("{walk}3 resume walk 26\n", [130]).note
  expect note.status == :incomplete and note.sensors[0].gaps.is_empty()
  expect cut_wrist("{walk}2 pause walk 10\n3 retract\n", [130]).note.status == :complete
}

test "a lagging sensor stops the cut, however near the end it is" {
  expect cut_wrist(walk, [110, 124, 128, 129]) fails :lagging(_)
}

test "an absent sensor makes a trial incomplete, even with no gap, until it passes the end" {
  excused = "{walk}6 absent wrist 29\n"
  note = cut_wrist(excused, [110, 124, 128]).note
  expect note.status == :incomplete
  crc32 = crc.crc32(0, "10,110,v\n24,124,v\n28,128,v\n")
  expect note.sensors == [SensorNote { sensor: "wrist", end: :absent, samples: 3, crc32, gaps: [] }]
  expect cut_wrist(excused, [110, 124, 128, 130]) == cut_wrist(walk, [110, 124, 128, 130])
}

test "an absent sensor with no clock has an empty file" {
  made = cut_wrist("{walk}5 absent wrist 0\n", [10, 110])
  expect made.files["wrist.csv"].is_empty()
  expect made.note.sensors[0].gaps == [Span { from: 24, to: 30 }]
}

test "a lead-in has the samples up to the start, in order and once each" {
  made = cut_wrist(walk, [104, 109, 105, 105, 110, 130], 5us)
  rows = "5,105,v\n9,109,v\n"
  expect made.files["wrist.lead-in.csv"] == rows.bytes and made.note.lead_in == 5
  expect made.note.lead_in_files
    == [LeadInNote { sensor: "wrist", samples: 2, crc32: crc.crc32(0, rows) }]
}

test "a lead-in is empty with no samples or no clock, and its silence is no gap" {
  (contents, length) = each((walk, 1us), ("{walk}5 absent wrist 0\n", 1h))
  times: List<Time> = [8, 108, 110, 113, 124, 128, 130]
  made = cut_wrist(contents, times, length)
  expect made.files["wrist.lead-in.csv"].is_empty()
  expect Note { ..made.note, lead_in: none, lead_in_files: none } == cut_wrist(contents, times).note
}

test "without a lead-in, the files have no trace of one" {
  files = cut_wrist(walk, [108, 110, 130]).files
  expect files.keys() == ["wrist.csv", "note.json"] and not files["note.json"].contains("lead")
}
