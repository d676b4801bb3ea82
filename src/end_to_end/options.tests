// The command line, the choice of sensors and the gap limits.
import io
import json
import server/scenarios { CommandResult, read_file, run_command, write_file }
import ../cuts
import ../main { on_machine }
import ./helpers { append, cut, expect_once, note_of, printed, w_and_h, with_two_trials }

test "a wrong command line is refused" with scenarios {
  with_two_trials(() => {
    expect run_command("in out").exit_code == 2
    expect run_command("in out --sensor ../wrist").exit_code == 2
    expect run_command("in out --sensor wrist --max-gap 0s").exit_code == 2
    expect run_command("in out --sensor wrist --max-gap 99999999h").exit_code == 2
    expect run_command("in in --sensor wrist").exit_code == 2
    expect run_command("nowhere out --sensor wrist")
      == CommandResult { exit_code: 1, stderr: "trialcut: \"nowhere\": no such file or folder\n" }
  })
}

test "a sensor that's named later is added to the trials" with scenarios {
  with_two_trials(() => {
    expect cut("--sensor wrist", "--max-gap 10us").exit_code == 0
    expect_once(0, "walk: cut, complete\nrun: cut, complete\n")
    expect read_file("out/trials/walk/ankle.csv") == "10,10,v\n30,30,v\n"
  })
}

test "a --max-gap of any size is either refused or in the note" with scenarios {
  micros = (1 << each(1..=62)) + each(0, 1)
  with_two_trials(() => {
    result = cut("--sensor ankle", "--max-gap {micros}us")
    if micros <= 1 << 56 {
      expect result.exit_code == 0
      expect note_of("run") is some(note) and note.contains("\"max_gap\": {micros},")
    } else {
      expect result.exit_code == 2
    }
  })
}

fn own_limits(trial: Str) -> List<Size?> {
  note = json.decode_saved<cuts.Note>(note_of(trial) else panic("{trial} has no note"))
  note.sensors.map(noted => noted.max_gap)
}

test "a sensor can have its own gap limit, which is in the note if it differs" with scenarios {
  on_machine(() => {
    write_file("in/markers.txt", "c clock w 0 0\nd clock h 0 0\na start t 0\nb stop t 100\n")
    append("markers.txt", "e start u 100\nf stop u 200\n")
    write_file("in/w.log", "0,a\n20,a\n40,a\n60,a\n80,a\n100,a\n120,a\n180,a\n200,a\n")
    write_file("in/h.log", "0,60\n90,61\n180,62\n270,63\n")
    expect cut(w_and_h, "--max-gap 20us --max-gap h=90us")
      == printed("t: cut, complete\nu: cut, incomplete\n")
    expect own_limits("t") == [90, none]
    expect cut(w_and_h, "--max-gap 1s --max-gap h=0.09ms --max-gap w=20us --max-gap 20us")
      == printed("t: unchanged, complete\nu: unchanged, incomplete\n")
    expect cut(w_and_h, "--max-gap h=89us") == printed("t: cut, incomplete\nu: cut, complete\n")
    expect cut(w_and_h, "--max-gap h=100ms") == printed("t: cut, complete\nu: cut, complete\n")
    expect note_of("t")?.count("max_gap") == 1
  })
}

test "a bad gap limit is refused before OUT is made" with scenarios {
  (limits, complaint) = each(
    ("heart=1500ms", "--max-gap is given for heart, which no --sensor names"),
    ("h=1s --max-gap h=1s", "--max-gap is given twice for h"),
    ("h=0s", "must be more than 0"),
    ("h=99999999h", "is too long"),
    (
      each("h=", "=1s", "h", "h=5", "h=-1s", "h=1.5us", "1.5us", "h=w=1s", "h.x=1s"),
      "a length of time",
    ),
  )

  with_two_trials(() => {
    result = cut(w_and_h, "--max-gap {limits}")
    expect result.exit_code == 2 and result.stdout == "" and result.stderr.contains(complaint)
    expect not io.exists("out")
  })
}
