// These tests run the real main on a simulated machine. Those of each rule are in end_to_end/.
import file_details
import io
import json
import server/scenarios {
  CommandResult, read_file, remove_file, run_command, set_disk_fault, wait, write_file,
}
import ./cuts
import ./end_to_end/helpers {
  after_first_run, append, both_are_cut, cut, expect_after, expect_once, files_of, just_t_is_cut,
  just_w, lead_in_of, limbs, log, make_a_spare, neither_is_cut, note_of, one_trial, printed,
  resting_rows, start_watching, t_is_cut, t_is_unchanged, t_lags, table_file, table_path,
  two_trials, w_and_h, watch_two_trials, with_back_to_back, with_only_saved_lead_ins,
  with_two_rates, with_two_trials,
}

// Runs the scene on an empty machine that has the program.
pub fn on_machine(scene: fn()) { scenarios.run(main, autostart: false, scene) }

test "each trial gets a folder of aligned samples and a note" with scenarios {
  with_two_trials(() => {
    expect_once(0, "walk: cut, complete\nrun: cut, complete\n")
    expect read_file("out/trials/walk/ankle.csv") == "10,10,v\n30,30,v\n"
    expect read_file("out/trials/walk/wrist.csv") == "10,1010,v\n30,1030,v\n"
    expect read_file("out/trials/run/wrist.csv") == "50,1050,v\n60,1060,v\n"
    expect note_of("walk") is some(note) and note.contains(`"status": "complete"`)
  })
}

test "a damaged marker or a trial that can't be saved doesn't stop the others" with scenarios {
  with_two_trials(() => {
    append("markers.txt", "m7 pasue run 55\n")
    skipped = "trialcut: markers.txt, line 9: this isn't a marker, so it's skipped\n"
    expect_once(1, "walk: cut, complete\nrun: cut, complete\n", skipped)
    append("markers.txt", "m7 pause run 55\n")
    io.remove_tree("out/trials/walk") catch _ { panic("it's there") }
    write_file("out/trials/walk", "in the way")
    result = cut(limbs)
    expect result.exit_code == 1 and result.stdout == "run: cut, complete\n"
    expect result.stderr.starts_with("trialcut: walk: can't be cut: ")
  })
}

test "a sensor that's named later is added to the trials" with scenarios {
  with_two_trials(() => {
    expect cut("--sensor wrist", "--max-gap 10us").exit_code == 0
    expect_once(0, "walk: cut, complete\nrun: cut, complete\n")
    expect read_file("out/trials/walk/ankle.csv") == "10,10,v\n30,30,v\n"
  })
}

test "a wrong command line is refused" with scenarios {
  with_two_trials(() => {
    expect run_command("in out").exit_code == 2
    expect run_command("in out --sensor ../wrist").exit_code == 2
    expect run_command("in out --sensor wrist --max-gap 0s").exit_code == 2
    expect run_command("in out --sensor wrist --max-gap 99999999h").exit_code == 2
    expect run_command("in in --sensor wrist").exit_code == 2
    expect run_command("nowhere out --sensor wrist")
      == CommandResult { exit_code: 1, stderr: "trialcut: \"nowhere\": no such file or folder\n" }
  })
}

test "a --max-gap of any size is either refused or in the note" with scenarios {
  micros = (1 << each(1..=62)) + each(0, 1)
  with_two_trials(() => {
    result = cut("--sensor ankle", "--max-gap {micros}us")
    if micros <= 1 << 56 {
      expect result.exit_code == 0
      expect note_of("run") is some(note) and note.contains("\"max_gap\": {micros},")
    } else {
      expect result.exit_code == 2
    }
  })
}

fn own_limits(trial: Str) -> List<Size?> {
  note = json.decode_saved<cuts.Note>(note_of(trial) else panic("{trial} has no note"))
  note.sensors.map(noted => noted.max_gap)
}

test "a sensor can have its own gap limit, which is in the note if it differs" with scenarios {
  on_machine(() => {
    write_file("in/markers.txt", "c clock w 0 0\nd clock h 0 0\na start t 0\nb stop t 100\n")
    append("markers.txt", "e start u 100\nf stop u 200\n")
    write_file("in/w.log", "0,a\n20,a\n40,a\n60,a\n80,a\n100,a\n120,a\n180,a\n200,a\n")
    write_file("in/h.log", "0,60\n90,61\n180,62\n270,63\n")
    expect cut(w_and_h, "--max-gap 20us --max-gap h=90us")
      == printed("t: cut, complete\nu: cut, incomplete\n")
    expect own_limits("t") == [90, none]
    expect cut(w_and_h, "--max-gap 1s --max-gap h=0.09ms --max-gap w=20us --max-gap 20us")
      == printed("t: unchanged, complete\nu: unchanged, incomplete\n")
    expect cut(w_and_h, "--max-gap h=89us") == printed("t: cut, incomplete\nu: cut, complete\n")
    expect cut(w_and_h, "--max-gap h=100ms") == printed("t: cut, complete\nu: cut, complete\n")
    expect note_of("t")?.count("max_gap") == 1
  })
}

test "a bad gap limit is refused before OUT is made" with scenarios {
  (limits, complaint) = each(
    ("heart=1500ms", "--max-gap is given for heart, which no --sensor names"),
    ("h=1s --max-gap h=1s", "--max-gap is given twice for h"),
    ("h=0s", "must be more than 0"),
    ("h=99999999h", "is too long"),
    (
      each("h=", "=1s", "h", "h=5", "h=-1s", "h=1.5us", "1.5us", "h=w=1s", "h.x=1s"),
      "a length of time",
    ),
  )

  with_two_trials(() => {
    result = cut(w_and_h, "--max-gap {limits}")
    expect result.exit_code == 2 and result.stdout == "" and result.stderr.contains(complaint)
    expect not io.exists("out")
  })
}

const full_table = """
  time,h.time,h.1,w.time,w.1,w.2
  100,149,60,104,1,2
  120,149,60,116,3,4
  140,149,60,124,5,6
  180,,,195,7,

  """

test "--join adds a table and changes no other file, even if the logs are gone" with scenarios {
  with_two_rates(() => {
    expect cut(w_and_h) == t_is_cut and read_file(table_path) is none
    original = files_of("t", apart_from: table_file)
    if each(false, true) {
      for name in ["w", "h"] { remove_file("in/{name}.log") }
    }

    expect cut(w_and_h, "--join 20us") == t_is_cut
    expect read_file(table_path) == full_table and files_of("t", apart_from: table_file) == original
    expect cut(w_and_h, "--join 20us") == t_is_unchanged

    // Both of these have just the row for the start.
    expect cut(w_and_h, "--join 50us") == t_is_cut
    expect cut(w_and_h, "--join 99999999h") == t_is_unchanged

    expect cut(w_and_h) == t_is_cut
    expect read_file(table_path) is none and files_of("t", apart_from: table_file) == original
  })
}

test "a new table leaves the spares as they are, even once a log has them again" with scenarios {
  with_two_trials(() => {
    make_a_spare()
    spare = read_file("out/trials/run/ankle.spare")
    if each(false, true) { write_file("in/ankle.log.1", log(50, 50)) }
    for option in ["--join 5us", ""] {
      expect cut(limbs, option) == printed("walk: cut, complete\nrun: cut, complete\n")
      expect read_file("out/trials/run/ankle.spare") == spare
    }
  })
}

type TableEdit = overwrite | change_byte | add_row | cut_short | remove | make_folder

test "an edited or missing table is made again, and isn't damage" with scenarios {
  with_two_rates(() => {
    _ = cut(w_and_h, "--join 20us")
    remove_file(table_path)
    match each(TableEdit.all) {
      :overwrite => write_file(table_path, "edited\n")
      :change_byte => write_file(table_path, full_table.replace("7", "8"))
      :add_row => write_file(table_path, "{full_table}200,,,,,\n")
      :cut_short => write_file(table_path, full_table.trim_end())
      :remove => {}
      :make_folder => write_file("{table_path}/inside", "")
    }

    expect cut(w_and_h, "--join 20us") == t_is_cut
    expect read_file(table_path) == full_table and not io.exists("out/damaged")
  })
}

test "a step has to be a positive whole number of microseconds" with scenarios {
  step = each("0s", "-1ms", "1.5us", "999ns", "20", "soon", "", "9999999999h")
  with_two_rates(() => {
    expect cut(w_and_h, "--join={step}").exit_code == 2 and not io.exists("out")
  })
}

test "the table has named columns, leaves a gap empty, and follows the options" with scenarios {
  joined = "--max-gap h=60us --join 20us --columns w=x,y"
  named = full_table.replace("w.1,w.2", "w.x,w.y")
  with_two_rates(() => {
    expect cut(w_and_h, "--max-gap 25us {joined}") == printed("t: cut, incomplete\n")
    expect read_file(table_path) == """
      time,h.time,h.1,w.time,w.x,w.y
      100,149,60,104,1,2
      120,149,60,116,3,4
      140,149,60,,,
      180,,,195,7,

      """

    write_file("in/w.log", "220,8,8\n")
    write_file("in/h.log", "1270,62\n")
    reordered = "--columns w=x,y --join 20us --max-gap h=60us --max-gap w=25us --max-gap 25us"
    expect run_command("in out {reordered} --sensor h --sensor w --once")
      == printed("t: unchanged, incomplete\n")
    expect cut(w_and_h, "--max-gap 26us {joined}") == t_is_cut and read_file(table_path) == named
    write_file(table_path, "edited\n")
    expect cut(w_and_h, "--max-gap 26us {joined}") == t_is_cut and read_file(table_path) == named
    expect cut(w_and_h, "--max-gap 26us --max-gap h=60us") == t_is_cut
      and read_file(table_path) is none
  })
}

test "values past the named ones are numbered, and named columns need no samples" with scenarios {
  with_two_rates(() => {
    append("markers.txt", "x absent y 0\ny absent z 0\n")
    _ = cut(w_and_h, "--sensor y --sensor z --join 1s --columns w=x --columns z=a,A,Time,b-_1")
    expect read_file(table_path) == """
      time,h.time,h.1,w.time,w.x,w.2,y.time,z.time,z.a,z.A,z.Time,z.b-_1
      100,149,60,104,1,2,,,,,,

      """
  })
}

test "bad columns are refused before OUT is made" with scenarios {
  malformed = ["w", "w=", "=x", "w=x,", "w=x,y,x", "w=time", "w=1", "w=_x", "w=x.y", "w=x=y", "w=é"]
  (columns, complaint) = each(
    ("w=x", "--columns needs --join"),
    ("heart=x --join 1s", "--columns is given for heart, which no --sensor names"),
    ("w=x --columns w=x --join 1s", "--columns is given twice for w"),
    ("w={"x".repeat(101)} --join 1s", "--columns has to be like"),
    ("{each(malformed)} --join 1s", "--columns has to be like"),
  )

  with_two_rates(() => {
    result = cut(w_and_h, "--columns {columns}")
    expect result.exit_code == 2 and result.stderr.contains(complaint) and not io.exists("out")
  })
}

test "a table with too many cells fails its trial, and no other" with scenarios {
  on_machine(() => {
    write_file("in/markers.txt", "c clock w 0 0\na start t 100\nb stop t 900000000000000000\n")
    write_file("in/w.log", "0,a\n50,b\n100,c\n")
    expect cut(just_w, "--join 20us") == printed("t: waiting for w to pass its end\n", exit_code: 3)
    append("markers.txt", "x absent w 1000\ne start u 0\nf stop u 100\n")
    result = cut(just_w, "--join 20us")
    expect result.exit_code == 1 and result.stdout == "u: cut, complete\n"
    expect result.stderr.starts_with("trialcut: t: can't be cut")
      and result.stderr.contains("cells")
  })
}

test "a trial whose table grows too large keeps its old folder" with scenarios {
  with_two_rates(() => {
    _ = cut(w_and_h, "--join 20us")
    original = files_of("t", apart_from: table_file)
    append("markers.txt", "a start t -999999999999999999\n")
    expect cut(w_and_h, "--join 1us").exit_code == 1
    expect read_file(table_path) == full_table and files_of("t", apart_from: table_file) == original
  })
}

test "the watcher reports too many cells once, and waits for the trial to change" with scenarios {
  with_two_rates(() => {
    watcher = start_watching(w_and_h, "--join 20us")
    expect_after(watcher, t_is_cut.stdout, () => wait(1s))
    note = note_of("t") else panic("it was just cut")
    expect_after(watcher, "", () => append("markers.txt", "a start t -9000000000\n"))

    // It would notice this if it read the trial.
    write_file("out/trials/t/note.json", "edited")
    expect_after(watcher, "", () => wait(10s))
    write_file("out/trials/t/note.json", note)
    expect_after(watcher, t_is_unchanged.stdout, () => append("markers.txt", "a start t 100\n"))
    expect watcher.stderr().lines().size == 1 and watcher.stderr().contains("cells")
  })
}

test "the watcher still withdraws a trial after outdated/ has been tidied away" with scenarios {
  with_two_trials(() => {
    watcher = watch_two_trials()
    io.remove("out/outdated")
    withdrawn = "run: moved to outdated/\nrun: waiting for ankle, wrist to pass its end\n"
    expect_after(watcher, withdrawn, () => append("markers.txt", "m6 stop run 90\n"))
    expect note_of("run") is none
  })
}

fn output_paths() -> List<Text> { io.walk("out", _ => true).map(entry => entry.name) }

test "the watcher puts back whatever is removed from the top of its folder" with scenarios {
  is_removed = List.filled_by(4, _ => each(false, true))
  with_two_trials(() => {
    watcher = watch_two_trials()
    paths = output_paths()
    for at, name in io.list_names("out") {
      if is_removed[at] { io.remove_tree("out/{name}") }
    }

    wait(3s)
    expect output_paths() == paths and watcher.stderr() == ""
  })
}

test "the watcher stops if its whole output folder is removed" with scenarios {
  with_two_trials(() => {
    watcher = watch_two_trials()
    io.remove_tree("out")
    expect watcher.wait_for_exit(5s) == 1 and watcher.stderr().contains("output folder was removed")
  })
}

test "the watcher waits out a full disk, and says so once" with scenarios {
  with_two_trials(() => {
    watcher = watch_two_trials()
    watcher.signal(:stop)
    append("markers.txt", "m4 stop walk 45\n")
    set_disk_fault(:full)
    expect_after(watcher, "", () => {
      watcher.signal(:cont)
      wait(10s)
    })

    expect watcher.stderr().lines().size == 1 and watcher.stderr().contains("walk: can't be cut")
    expect read_file("out/trials/walk/ankle.csv") == "10,10,v\n30,30,v\n"
    expect_after(watcher, "walk: cut, complete\n", () => {
      set_disk_fault(:ok)
      wait(3s)
    })
  })
}

test "the watcher can start before the markers, and waits out a log that it can't read"
    with scenarios {
  with_two_trials(() => {
    remove_file("in/markers.txt")
    watcher = start_watching(limbs)
    expect_after(watcher, "", () => wait(1s))
    expect_after(watcher, "", () => {
      write_file("in/wrist.log.1", "1015,v\n")
      file_details.set_metadata(io.Folder.open_to_edit("in"), "wrist.log.1", mode: 0o200)
      write_file("in/markers.txt", two_trials)
      wait(10s)
    })

    expect watcher.stderr().lines().size == 1 and watcher.stderr().contains("(trying again)")
    expect_after(watcher, "walk: cut, complete\nrun: cut, complete\n", () => {
      file_details.set_metadata(io.Folder.open_to_edit("in"), "wrist.log.1", mode: 0o600)
    })

    expect read_file("out/trials/walk/wrist.csv") == "10,1010,v\n15,1015,v\n30,1030,v\n"
  })
}

test "a second watcher is refused, and the first stops if the session goes away" with scenarios {
  with_two_trials(() => {
    watcher = watch_two_trials()
    refused = cut(limbs)
    expect refused.exit_code == 1 and refused.stderr.contains("another trialcut is using")
    io.rename("in", "elsewhere") catch e { panic("can't move the session: {e}") }
    expect watcher.wait_for_exit(5s) == 1 and watcher.stderr().contains("removed or moved")
    expect note_of("walk") is not none
  })
}

test "a lead-in follows late samples and clock markers, and goes with its option" with scenarios {
  with_back_to_back(() => {
    expect cut(just_w, "--lead-in 60us") == printed(both_are_cut)
    expect lead_in_of("t") == resting_rows and lead_in_of("u") == "180,1180,d\n"
    expect note_of("t") is some(note) and note.contains(`"lead_in": 60,`)

    write_file("in/w.log.2", "1039,y\n")
    expect cut(just_w, "--lead-in 60us") == printed(neither_is_cut)
    write_file("in/w.log.1", "1040,z\n")
    expect cut(just_w, "--lead-in 60us") == printed(just_t_is_cut)
    expect lead_in_of("t") == "40,1040,z\n{resting_rows}"

    append("markers.txt", "k clock w 0 900\n")
    expect cut(just_w, "--lead-in 60us") == printed(just_t_is_cut)
    expect lead_in_of("t") == "69,1039,y\n70,1040,z\n80,1060,a\n90,1080,b\n"

    expect cut(just_w) == printed(both_are_cut)
    for trial in ["t", "u"] {
      expect io.list_names("out/trials/{trial}") == ["note.json", "w.csv"]
    }
  })
}

test "a long, silent lead-in is empty, and adds no gap and no row to the table" with scenarios {
  on_machine(() => {
    write_file("in/markers.txt", one_trial)
    write_file("in/w.log", "100,a\n150,b\n200,c\n")
    expect cut(just_w, "--max-gap 50us --lead-in 1h --join 50us") == t_is_cut
      and lead_in_of("t") == ""
    expect read_file(table_path) == "time,w.time,w.1\n100,100,a\n150,150,b\n"
  })
}

test "clock markers that disagree around a lead-in hold up its trial" with scenarios {
  with_back_to_back(() => {
    append("markers.txt", "k clock w 0 2000\n")
    stdout = "t: waiting for the clock markers for w to agree\nu: cut, complete\n"
    expect cut(just_w, "--lead-in 60us") == printed(stdout, exit_code: 3)
  })
}

test "a lead-in has to be a positive whole number of microseconds" with scenarios {
  length = each("0s", "-1ms", "1.5us", "999ns", "20", "w=1s", "", "9999999999h", "0s --lead-in 1s")
  with_back_to_back(() => {
    result = cut(just_w, "--lead-in={length}")
    expect result.exit_code == 2 and result.stdout == "" and result.stderr.contains("lead-in")
    expect not io.exists("out")
  })
}

test "the last --lead-in counts, and a new length rebuilds even with the same samples"
    with scenarios {
  with_back_to_back(() => {
    _ = cut(just_w, "--lead-in 60us")
    expect cut(just_w, "--lead-in 1s --lead-in 0.06ms") == printed(neither_is_cut)
    expect cut(just_w, "--lead-in 60us --lead-in 61us") == printed(both_are_cut)
  })
}

test "the longest lead-in is exact, even before the earliest time of a marker" with scenarios {
  (earliest, length) = (-999_999_999_999_999_999, 1 << 60)
  on_machine(() => {
    write_file("in/markers.txt", "a start t {earliest}\nb stop t 0\nx absent w 0\n")
    append("markers.txt", "c clock w {earliest} {-earliest}\n")
    first = -earliest - length
    write_file("in/w.log", "{first - 1},a\n{first},b\n")
    expect cut(just_w, "--lead-in {length}us") == printed("t: cut, incomplete\n")
    expect lead_in_of("t") == "{earliest - length},{first},b\n"
    expect note_of("t") is some(note) and note.contains("\"lead_in\": {length},")
    expect cut(just_w, "--lead-in {length}us") == printed("t: unchanged, incomplete\n")
  })
}

test "deleting the logs changes no lead-in, and a shorter or dropped one leaves spares"
    with scenarios {
  with_only_saved_lead_ins(() => {
    original = files_of("t")
    expect cut(just_w, "--lead-in 60us") == printed(neither_is_cut)
    expect cut(just_w, each("", "--lead-in 20us")) == printed(both_are_cut)
    expect read_file("out/trials/t/w.spare") is some(spares) and spares.contains("\n1060,a\n")
    expect cut(just_w, "--lead-in 60us") == printed(both_are_cut) and files_of("t") == original
  })
}

test "with the logs gone, a corrected start moves samples to and from the lead-in" with scenarios {
  with_only_saved_lead_ins(() => {
    append("markers.txt", "a start t 80\n")
    expect cut(just_w, "--lead-in 60us") == printed(just_t_is_cut)
      and lead_in_of("t") == "60,1060,a\n"
    expect read_file("out/trials/t/w.csv") == "80,1080,b\n100,1100,c\n180,1180,d\n"
    append("markers.txt", "a start t 101\n")
    expect cut(just_w, "--lead-in 60us") == printed(just_t_is_cut)
    expect lead_in_of("t") == "{resting_rows}100,1100,c\n"
  })
}

test "a trial whose lead-in is edited or missing is set aside" with scenarios {
  with_back_to_back(() => {
    _ = cut(just_w, "--lead-in 60us")
    remove_file("out/trials/t/w.lead-in.csv")
    if each(false, true) {
      write_file("out/trials/t/w.lead-in.csv", "70,1070,invented\n")
    }

    result = cut(just_w, "--lead-in 60us")
    expect result.stdout == just_t_is_cut and result.stderr.contains("moved to damaged/t.1")
    expect lead_in_of("t") == resting_rows
  })
}

test "a lead-in's samples aren't dropped for want of their sensor's name or clock" with scenarios {
  after_first_run(() => {
    append("markers.txt", "d clock h 0 0\nx absent h 0\n")
    write_file("in/h.log", "90,only\n")
    expect cut(w_and_h, "--lead-in 60us") == printed("t: cut, incomplete\n")
    remove_file("in/h.log")
    option = each("", "--lead-in 60us")
    refused = cut(just_w, option)
    expect refused.exit_code == 1 and refused.stderr.contains("h, which no --sensor names")
    append("markers.txt", "d retract\n")
    expect cut(w_and_h, option).stdout
      == "t: moved to outdated/\nt: waiting for a clock marker for h\n"
    expect read_file("out/outdated/t/h.lead-in.csv") == "90,90,only\n"
  })
}

test "a trial is cut, completed, mended, withdrawn and retracted" with scenarios {
  on_machine(() => {
    rows = "100,100,a\n150,150,b\n"
    absent = cut(just_w, files: [
      ("markers.txt", "{one_trial}x absent w 150\n"),
      ("w.log", "100,a\n150,b\n"),
      ("w.1.txt", "170,z\n"),
    ])

    stderr = "trialcut: w.1.txt isn't a plain log, so it's skipped\n"
    expect absent == CommandResult { exit_code: 0, stdout: "t: cut, incomplete\n", stderr }
    expect read_file("out/trials/t/w.csv") == rows

    append("markers.txt", "x retract\n")
    expect cut(just_w, files: [("w.log.1", "100,a\n150,b\n"), ("w.log", "200,c\n300,d\n")])
      == CommandResult { ..t_is_cut, stderr }
    expect read_file("out/trials/t/w.csv") == rows

    write_file("out/trials/t/w.csv", "100,100,edited\n")
    moved = "trialcut: t: its files have been changed, so they were moved to damaged/t.1\n"
    expect cut(just_w) == CommandResult { ..t_is_cut, stderr: stderr + moved }
    expect read_file("out/trials/t/w.csv") == rows

    // w was last seen at 300, but the only log that's left ends before the new stop.
    append("markers.txt", "b stop t 250\n")
    expect cut(just_w, files: [("w.log", "")])
      == CommandResult { exit_code: 3, stdout: "t: moved to outdated/\n{t_lags}", stderr }
    expect note_of("t") is none

    append("markers.txt", "a retract\nb retract\n")
    expect cut(just_w) == CommandResult { exit_code: 0, stdout: "t: retracted\n", stderr }
    expect note_of("t") is none and read_file("out/outdated/t/w.csv") == rows
    expect read_file("out/damaged/t.1/w.csv") == "100,100,edited\n"
  })
}

test "a damaged marker decides the exit code, even while a trial waits" with scenarios {
  on_machine(() => {
    result = cut(just_w, files: [
      ("markers.txt", "{one_trial}p pasue t 150\nd start u 0\ne start u 10\nf stop u 100\n"),
      ("w.log", "100,a\n150,b\n200,c\n"),
    ])

    expect result == CommandResult {
      exit_code: 1,
      stdout: "t: cut, complete\nu: waiting for all but one of its starts to be retracted\n",
      stderr: "trialcut: markers.txt, line 4: this isn't a marker, so it's skipped\n",
    }
  })
}
